// Compares the package with the plain version of its method.

import ../../parareal { NotFinite, Options, Plan, Star }
import ../support/answers { in_full }
import ../support/models { ring, usual_star }
import ./plain

fn expect_plain_outcome<n>(
  plan: Plan,
  start: [F64; n],
  rates: pure fn(F64, [F64; n]) -> [F64; n] uses nothing,
  options: Options,
  scales: [F64?] = [],
) {
  expected = in_full(plain.integrate(plan, start, rates, options, scales)) catch e { "{e}" }
  actual = in_full(parareal.integrate(plan, start, rates, options, scales)) catch e { "{e}" }
  expect actual == expected
}

fn expect_plain_ring<n>(plan: Plan, push: F64, options: Options, scales: [F64?] = []) {
  expect_plain_outcome(plan, [push; n], (time, state) => ring(time, state), options, scales)
}

type Slices = Int where 1 <= it <= 150
type FineSteps = Int where 1 <= it <= 40
type Few = Int where 1 <= it <= 4

test "generated runs give the plain outcome" (
  slices: Slices,
  fine: FineSteps,
  coarse: Few,
  span: i8,
  push: i8,
  round_limit: Few,
  digits: Few,
  may_group_slices: Bool,
) {
  plan = Plan.new(0.5, 0.5 + F64(span) / 2.0, slices, fine, coarse)
  tolerance = F64(1e-3).powi(digits)
  options = Options { tolerance, max_rounds: round_limit - 1, may_group_slices }
  expect_plain_ring<2>(plan, F64(push) / 32.0, options)
}

type Digits = Int where -9 <= it <= 9
type FewSlices = Int where 1 <= it <= 24

test "generated runs with scales give the plain outcome" (
  slices: FewSlices,
  fine: FineSteps,
  span: i8,
  push: i8,
  digits: [Digits?; 3],
) {
  plan = Plan.new(0.5, 0.5 + F64(span) / 8.0, slices, fine, 1)
  scales = digits.map(entry => entry.map(exponent => F64(10).powi(exponent)))
  expect_plain_ring<3>(plan, F64(push) / 64.0, Options { tolerance: 1e-6 }, scales)
}

test "a model of any size gives the plain outcome" {
  plan = Plan.new(0.5, 9.0, each(5, 37, 70), 19, 1)
  options = Options { max_rounds: 3 }
  expect_plain_ring<1>(plan, 0.5, options)
  expect_plain_ring<4>(plan, 0.5, options)
  expect_plain_ring<8>(plan, 0.5, options)
  expect_plain_ring<20>(plan, 0.5, options)
  expect_plain_ring<33>(plan, 0.5, options)
}

test "a star gives the plain outcome, whether or not its forecast collapses" {
  plan = Plan.new(0.0, 400.0, 70, 50, each(1, 2, 30))
  expect_plain_outcome(plan, Star.nudged(0.3), usual_star, Options {})
}

test "slices that the forecast can't cross give the plain outcome" {
  // With 240 coarse steps, the sweeps overlap the reruns. Only those steps land in the gaps.
  plan = Plan.new(0.0, 67.0, 67, 7, each(4, 240))
  expect_plain_outcome(
    plan,
    [0.5; 2],
    (time, state) => {
      if 0.12 < time % 25.0 < 0.13 { [F64.nan(); 2] } else { ring(time, state) }
    },
    Options { max_rounds: each(1, 4) },
  )
}

test "a run of every round gives the plain outcome" {
  plan = Plan.new(0.5, 9.0, each(1..=9), 3, 1)
  expect_plain_ring<2>(plan, each(0.5, 1.5, 9.0), Options { tolerance: 0.0 })
}

test "a plan whose sweeps overlap its reruns gives the plain outcome" {
  plan = Plan.new(0.5, 30.0, 67, each(2, 53), 240)
  expect_plain_ring<2>(plan, 0.5, Options { max_rounds: each(0, 1, 2) })
}
