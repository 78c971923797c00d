#!/bin/sh
# Both readings refuse a history with no states or too many, and cycles refuse a level that isn't
# finite, before a step is taken. A refusal is a panic, so each takes a run of its own.
set -e
package=$PWD
folder=$(mktemp -d)
trap 'rm -rf "$folder"' EXIT
stet new "$folder/user" tool empty > /dev/null
cd "$folder/user"
stet add "$package" stars/parareal > /dev/null 2>&1

# As in test/refusals.sh, the model panics to show whether a step was taken.
cat > src/main.stet <<'END'
import stars/parareal { Plan }

fn main() {
  [reading, count, level] = Env.args() else panic("usage: refusals READING COUNT LEVEL")
  plan = Plan.new(0.0, 4.0, 4, 2, 1)
  states = List.filled(count.to_int() else panic("that isn't a count"), [1.0])
  if reading == "states" {
    _ = parareal.states_at(plan, states, untouchable, [0.7])
  } else {
    _ = parareal.find_cycles(plan, states, untouchable, (time, _) => time, number_named(level))
  }
}

fn untouchable(_time: F64, _state: [F64; 1]) -> [F64; 1] { panic("a step was taken") }

fn number_named(name: Str) -> F64 {
  name.to_float() else name.bytes.to_inf_or_nan() else panic("that isn't a number")
}
END

stet build src/main.stet -o tmp/refusals

# Expects a panic whose message matches the first argument, given the others.
stops_with() {
  message=$1
  shift
  status=0
  tmp/refusals "$@" 2> tmp/refusals.txt || status=$?
  echo "[$*] $(head -n 1 tmp/refusals.txt)"
  test "$status" = 101
  grep -q "$message" tmp/refusals.txt
}

for count in 0 6; do
  stops_with '^stopped: Requires at src/main.stet:8' states "$count" 1
  stops_with '^stopped: Requires at src/main.stet:10' cycles "$count" 1
done

for level in inf -inf nan; do
  stops_with '^stopped: Requires at src/main.stet:10' cycles 5 "$level"
done

for count in 2 5; do
  stops_with 'a step was taken' states "$count" 1
  stops_with 'a step was taken' cycles "$count" -1.7976931348623157e308
done
