#!/bin/sh
# A new program adds the package, and releases the README's example. The package's own proofs can
# pass while a user's release fails, since that checks the generic code again for the user's types.
set -eux
package=$PWD
scratch=$(mktemp -d)
trap 'rm -rf "$scratch"' EXIT

cd "$scratch"
stet new app tool empty
cd app
stet add "$package" local/sweeping >../added.txt 2>&1 || { cat ../added.txt; exit 1; }
if grep -E 'unproved guard|may not terminate' ../added.txt; then exit 1; fi

sed -n '/^```stet$/,/^```$/p' "$package/README.md" | grep -v '^```' >src/main.stet
stet release
test "$(out/main)" = water
