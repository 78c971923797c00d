#!/bin/sh
# Each whole program in README.md runs as it's shown, in a project that has added the package.
. test/support/scripts.sh
enter_scratch_project

# Builds and runs the first example under a heading.
run_example() {
  awk -v heading="$1" '
    $0 == heading { found = 1 }
    inside && $0 == "```" { exit }
    inside { print }
    found && $0 == "```stet" { inside = 1 }
  ' "$package/README.md" > src/main.stet
  stet build src/main.stet -o tmp/example >&2
  timeout 60 tmp/example
}

run_example '## Using it' | grep -Ex 'radius [0-9.]+, after [0-9]+ rounds'
run_example '### Giving a scale' | grep -Fx 'converged in 2 rounds'
run_example '### When a run is stuck' | grep -Fx "the state at boundary 892 isn't finite"

run_example '### The light curve and its cycles' > light.txt
grep -Fx 'light 1.2948 at 31410.62' light.txt
tail -n 1 light.txt | grep -Fx 'period 6.2462, light 0.6808 to 1.2948'
