#!/bin/sh
# A bad scale is refused before a step is taken, even with no rounds allowed, and a good one isn't.
# A refusal is a panic, so each takes a run of its own.
set -e
package=$PWD
folder=$(mktemp -d)
trap 'rm -rf "$folder"' EXIT
stet new "$folder/user" tool empty > /dev/null
cd "$folder/user"
stet add "$package" stars/parareal > /dev/null 2>&1

# The model panics, which shows whether a step was taken. The package's claims are about models that
# return, so this program can't be one of its own.
cat > src/main.stet <<'END'
import stars/parareal { Options, Plan }

fn main() {
  scales = Env.args().map(name => scale_named(name))
  plan = Plan.new(0.0, 4.0, 4, 2, 1)
  _ = parareal.integrate(plan, [1.0, 1.0], untouchable, Options { max_rounds: 0 }, scales)
}

fn untouchable(_time: F64, _state: [F64; 2]) -> [F64; 2] { panic("a step was taken") }

fn scale_named(name: Str) -> F64? {
  match name {
    "none" => none
    "infinity" => F64.infinity()
    "nan" => F64.nan()
    else => name.to_float() else panic("that isn't a number")
  }
}
END

stet build src/main.stet -o tmp/refusals

# Expects a panic whose message matches the first argument, given the others as scales.
stops_with() {
  message=$1
  shift
  status=0
  tmp/refusals "$@" 2> tmp/refusals.txt || status=$?
  echo "[$*] $(head -n 1 tmp/refusals.txt)"
  test "$status" = 101
  grep -q "$message" tmp/refusals.txt
}

refusal='^stopped: Requires at src/main.stet:6'
for scale in 0 -0 -1 infinity nan; do
  stops_with "$refusal" "$scale" none
  stops_with "$refusal" 1 "$scale"
done

# Too many entries, and too few.
stops_with "$refusal" 1 1 1
stops_with "$refusal" 1

stops_with 'a step was taken'
stops_with 'a step was taken' none none
stops_with 'a step was taken' 5e-324 1.7976931348623157e308
