# Each script in test/ and slow/ that builds the programs begins by reading this file, from the
# package's folder. Scripts run side by side, so each gets a build of its own, in $out. For
# test/demo.sh, that's dist/test/demo.
set -e

out=dist/$(basename "$(dirname "$0")")/$(basename "$0" .sh)
hosts/c/build.sh "$out"

# Runs a command once for each line of arguments that it reads, on all the cores.
in_parallel() { xargs -L 1 -P "$(nproc)" "$@"; }

# Takes a program and a number of headings, and runs each of its tests from each of those.
run_every_test() {
  names=$("$1")
  for name in $names; do
    for run in $(seq 0 $(($2 - 1))); do echo "$name $run"; done
  done | in_parallel "$1"
}
