#!/bin/sh
# Adds the package to a new project, and runs the examples in README.md there. An import that starts
# at the project's root, for one, works in this folder and breaks in a user's.
set -e
package=$PWD
scratch=$(mktemp -d)
trap 'rm -rf "$scratch"' EXIT
stet new "$scratch/user" tool empty
cd "$scratch/user"
stet add "$package" local/retroqueue

# Runs the example at this position, and compares what it prints.
example() {
  awk -v wanted="$1" '/^```/ { inside = /stet/ && ++seen == wanted; next } inside' \
    "$package/README.md" > src/main.stet
  answer=$(stet run src/main.stet)
  echo "$answer"
  test "$answer" = "$2"
}

example 1 "$(printf '5 entered\n5 left')"
example 2 "that id is from queue 1"
example 3 "refused: a removal would face an empty queue
the send at time 2 is in the way
4 would be waiting
4 isn't waiting after all"
example 4 "2 operations dropped
the 5 still has its id
1 entered"

# A `proved require` on a pub function would have every user prove the package again.
rm -f src/main.tests
stet prove > ../proved 2>&1 || { cat ../proved; exit 1; }
if grep "^Proved" ../proved; then exit 1; fi
