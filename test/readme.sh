#!/bin/sh
# Each whole program in README.md prints what's shown, in a project that has added the package.
. test/support/scripts.sh
enter_scratch_project

# Takes a heading and a language, and prints the first such block after that heading.
block_under() {
  awk -v heading="$1" -v fence='```'"$2" '
    $0 == heading { found = 1 }
    inside && $0 == "```" { exit }
    inside { print }
    found && $0 == fence { inside = 1 }
  ' "$package/README.md"
}

for heading in '## Following a star' '### Giving a scale' '### When a run is stuck'; do
  block_under "$heading" stet > src/main.stet
  stet build src/main.stet -o tmp/example
  timeout 60 tmp/example > printed.txt
  block_under "$heading" text | diff - printed.txt
done
