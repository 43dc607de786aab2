#!/bin/sh
# Adds the package to a new project, and runs the example in README.md there. An import that starts
# at the project's root, for one, works in this folder and breaks in a user's.
set -e
package=$PWD
scratch=$(mktemp -d)
trap 'rm -rf "$scratch"' EXIT
stet new "$scratch/user" tool empty
cd "$scratch/user"
stet add "$package" local/retroqueue
sed -n '/^```stet/,/^```$/p' "$package/README.md" | grep -v '^```' > src/main.stet
answer=$(stet run src/main.stet)
echo "$answer"
test "$answer" = "$(printf '5 entered\n5 left')"
