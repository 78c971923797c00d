#!/bin/sh
# The largest state that README.md allows for each kind of build fits on the stack, in each kind of
# run and in both readings.
. test/support/scripts.sh
enter_scratch_project

cat > template.txt <<'END'
import stars/parareal { Plan }

const size = SIZE

fn main() {
  plan = Plan.new(0.0, 1.0, 4, 10, 1)
  :converged(history) = parareal.integrate(plan, [1.0; size], MODEL) else return
  states = parareal.states_at(plan, history.states, MODEL, [0.93, 0.11, 0.51, 0.3])
  cycles = parareal.find_cycles(plan, history.states, MODEL, (t, y) => (30.0 * t).sin() * y[7], 0.0)
  Console.print("{states[0][size - 1].to_fixed(6)} {cycles.size}")

  serial = parareal.integrate_serially(plan, [1.0; size], MODEL)
  Console.print("{serial.size} serial states")

  // This has enough coarse steps for a sweep to overlap the reruns. It blows up so as to end soon.
  overlapped = Plan.new(0.0, 1e60, 400, 3, 40)
  _ = parareal.integrate(overlapped, [1.0; size], MODEL) catch failure {
    Console.print("{failure}")
  }
}

fn decay(_time: F64, state: [F64; size]) -> [F64; size] {
  var rates = state
  for edit rate in rates { rate = -rate }
  rates
}

fn diffusion(_time: F64, state: [F64; size]) -> [F64; size] {
  var rates = [0.0; size]
  for i in 0..size {
    left = if i > 0 { state[i - 1] } else { 0.0 }
    right = if i + 1 < size { state[i + 1] } else { 0.0 }
    rates[i] = left + right - 2.0 * state[i]
  }

  rates
}
END

# Takes a model, its last component at time 0.93, a size, and any flag for the build.
check() {
  echo "$*"
  sed "s/MODEL/$1/; s/SIZE/$3/" template.txt > src/main.stet
  stet build src/main.stet $4 -o tmp/large
  printf '%s\n' "$2 3" '5 serial states' "the state at boundary 1 isn't finite" > expected.txt
  expect_output_on_threads tmp/large expected.txt 1 4
}

# Prints the limit in README.md's row for a kind of build.
limit_for() {
  sed -n "s/^| $1[^|]* | \([0-9,]*\) |$/\1/p" "$package/README.md" | tr -d , | grep . ||
    { echo "README.md gives no limit for: $1" >&2; exit 1; }
}

development=$(limit_for 'A development build')
test "$development" -ge 400000
check decay 0.394554 "$development" --dev
check diffusion 0.539469 "$development" --dev

ordinary=$(limit_for 'An ordinary build')
test "$ordinary" -ge 750000
check decay 0.394554 "$ordinary"
check diffusion 0.539469 "$ordinary"

# The decay needs less stack, and its users may rely on this size.
check decay 0.394554 800000
