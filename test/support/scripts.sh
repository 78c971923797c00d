# What the scripts share. Each script starts in the package's folder, and reads this file first.
set -e
package=$PWD
mkdir -p tmp

# Builds test_programs/NAME.stet as tmp/NAME.
build_program() { stet build "test_programs/$1.stet" -o "tmp/$1"; }

# Moves into a new project that has added the package, and is removed when the script ends. What
# `stet add` said is left in added.txt.
enter_scratch_project() {
  scratch=$(mktemp -d)
  trap 'rm -rf "$scratch"' EXIT
  stet new "$scratch/user" tool empty > /dev/null
  cd "$scratch/user"
  stet add "$package" stars/parareal > added.txt 2>&1
}

# Takes a program, a file, and numbers of threads. On each, the program has to print just that file.
expect_output_on_threads() {
  program=$1
  expected=$2
  shift 2
  for threads in "$@"; do
    STET_CORES=$threads timeout 60 "$program" > "$program.on_$threads.txt"
    cmp "$expected" "$program.on_$threads.txt"
  done
}
