#!/bin/sh
# A caller's mistake is refused before a step is taken, and a good argument isn't. A refusal is a
# panic, so each takes a run of its own.
. test/support/scripts.sh
enter_scratch_project

# The model panics, which shows whether a step was taken. The package's claims are about models that
# return, so this program can't be one of its own.
cat > src/main.stet <<'END'
import stars/parareal { Options, Plan }

fn main() {
  plan = Plan.new(0.0, 4.0, 4, 2, 1)
  args = Env.args()
  match args {
    ["scales", ..] => {
      scales = args[1..].map(name => if name == "none" { none } else { some(number_named(name)) })
      _ = parareal.integrate(plan, [1.0, 1.0], untouchable, Options { max_rounds: 0 }, scales)
    }
    ["options", tolerance, rounds] => {
      options = Options { tolerance: number_named(tolerance), max_rounds: count_named(rounds) }
      _ = parareal.integrate(plan, [1.0, 1.0], untouchable, options)
    }
    ["boundary", boundary] => Console.print("{plan.boundary_time(count_named(boundary))}")
    ["states", count] => { _ = parareal.states_at(plan, states_of(count), untouchable, [0.7]) }
    ["cycles", count, level] => {
      states = states_of(count)
      _ = parareal.find_cycles(plan, states, untouchable, (time, _) => time, number_named(level))
    }
    else => panic("there's no such call")
  }
}

fn untouchable(_time: F64, _state: [F64; 2]) -> [F64; 2] { panic("a step was taken") }

fn states_of(count: Str) -> List<[F64; 2]> { List.filled(count_named(count), [1.0, 1.0]) }

fn count_named(name: Str) -> Int { name.to_int() else panic("that isn't a count") }

fn number_named(name: Str) -> F64 {
  name.to_float() else name.bytes.to_inf_or_nan() else panic("that isn't a number")
}
END

stet build src/main.stet -o tmp/refusals

# Expects a panic whose message matches the first argument, when the program is given the others.
stops_with() {
  message=$1
  shift
  status=0
  tmp/refusals "$@" 2> tmp/refusals.txt || status=$?
  echo "[$*] $(head -n 1 tmp/refusals.txt)"
  test "$status" = 101
  grep -q "$message" tmp/refusals.txt
}

# The message for a kind of panic, on the one line of the program that holds some text.
panic_at() {
  test "$(grep -cF "$2" src/main.stet)" = 1 || { echo "not on just one line: $2" >&2; exit 1; }
  printf '%s\n' "^stopped: $1 at src/main.stet:$(grep -nF "$2" src/main.stet | cut -d : -f 1)\b"
}

stepped='a step was taken'

# A scale has to be finite and above zero, even with no rounds allowed.
scales_refused=$(panic_at Requires '}, scales)')
for scale in 0 -0 -1 inf nan; do
  stops_with "$scales_refused" scales "$scale" none
  stops_with "$scales_refused" scales 1 "$scale"
done

# Too many entries, and too few.
stops_with "$scales_refused" scales 1 1 1
stops_with "$scales_refused" scales 1

stops_with "$stepped" scales
stops_with "$stepped" scales none none
stops_with "$stepped" scales 5e-324 1.7976931348623157e308

# A tolerance can't be negative or NaN, and a limit on rounds can't be negative.
options_refused=$(panic_at Where 'options = Options')
stops_with "$options_refused" options -1 0
stops_with "$options_refused" options nan 0
stops_with "$options_refused" options 0 -1
stops_with "$stepped" options -0 0

# The plan's boundaries are 0 to 4.
boundary_refused=$(panic_at Requires 'plan.boundary_time(')
stops_with "$boundary_refused" boundary -1
stops_with "$boundary_refused" boundary 5
test "$(tmp/refusals boundary 4)" = 4

# A reading needs at least one state, no more than the plan's five boundaries, and a finite level.
states_refused=$(panic_at Requires 'parareal.states_at(')
cycles_refused=$(panic_at Requires 'parareal.find_cycles(')
for count in 0 6; do
  stops_with "$states_refused" states "$count"
  stops_with "$cycles_refused" cycles "$count" 1
done

for level in inf -inf nan; do
  stops_with "$cycles_refused" cycles 5 "$level"
done

for count in 2 5; do
  stops_with "$stepped" states "$count"
  stops_with "$stepped" cycles "$count" -1.7976931348623157e308
done
