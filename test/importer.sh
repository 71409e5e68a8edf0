#!/bin/sh
# A new program adds the package, and releases the README's example. The package's own proofs can
# pass while a user's release fails, since that checks the generic code again for the user's types.
set -eux
package=$PWD
scratch=$(mktemp -d)
trap 'rm -rf "$scratch"' EXIT

cd "$scratch"
stet new app tool empty
cd app
stet add "$package" local/sweeping >../added.txt 2>&1 || { cat ../added.txt; exit 1; }
if grep -E 'unproved guard|may not terminate' ../added.txt; then exit 1; fi

sed -n '/^```stet$/,/^```$/p' "$package/README.md" | grep -v '^```' >src/main.stet
stet release >../released.txt 2>&1 || { cat ../released.txt; exit 1; }
test "$(out/main)" = water

# A user shouldn't have to wait for our proofs, or depend on them passing for their own types.
if grep -E '^Proved .* claims?' ../released.txt; then exit 1; fi
