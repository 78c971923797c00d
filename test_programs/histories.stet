// Prints several runs in full, with each float as its bits, for test/threads.sh to compare.

import parareal { Options, Outcome, Plan, Star }
import ../test/support/answers { in_full }
import ../test/support/models { pendulum, ring, usual_star }

fn main() {
  start = Star.nudged(0.3)

  long = Plan.new(0.0, 12_000.0, 403, 10_000, 300)
  print("converged", parareal.integrate(long, start, usual_star))

  two_rounds = Options { max_rounds: 2 }
  print("stopped", parareal.integrate(long, start, usual_star, two_rounds))

  reckless = Plan.new(0.0, 4000.0, 150, 2000, 20)
  print("collapsing forecast", parareal.integrate(reckless, start, usual_star))

  grouped = Plan.new(-3.0, 100.0, 259, 50, 2)
  every_round = Options { tolerance: 0.0 }
  print("every round, grouped", parareal.integrate(grouped, [1.0, 0.0], pendulum, every_round))

  short = Plan.new(-3.0, 100.0, 37, 2000, 10)
  print("every round", parareal.integrate(short, [1.0, 0.0], pendulum, every_round))

  print_ring<6>()
  print_ring<20>()
  print_ring<25>()

  // Tests don't use the processor's real vector instructions, so this is checked here.
  odd = Plan.new(0.0, 3000.0, 259, 500, 50)
  all_rounds = parareal.integrate(odd, start, usual_star, every_round)
  serial = parareal.integrate_serially(odd, start, usual_star)
  Console.print("matches serial: {all_rounds is :converged(history) and history.states == serial}")
}

// Models of different sizes have different code. This plan's sweeps overlap its reruns.
fn print_ring<n>() {
  plan = Plan.new(-3.0, 100.0, 83, 2000, 200)
  options = Options { tolerance: 0.0, max_rounds: 4 }
  outcome = parareal.integrate(plan, [0.5; n], (time, state) => ring(time, state), options)
  print("{n} components", outcome)
}

fn print<n>(name: Str, outcome: Outcome<n>) { Console.print("{name}: {in_full(outcome)}") }
