#!/bin/sh
# A new program adds the package, and releases the README's examples. The package's own proofs can
# pass while a user's release fails, since that checks the generic code again for the user's types.
set -eux
package=$PWD
scratch=$(mktemp -d)
trap 'rm -rf "$scratch"' EXIT

cd "$scratch"
stet new app tool empty
cd app
stet add "$package" local/sweeping >../added.txt 2>&1 || { cat ../added.txt; exit 1; }
if grep -E 'unproved guard|may not terminate' ../added.txt; then exit 1; fi

example() {
  awk -v wanted="$1" '/^```/ { inside = $0 == "```stet" && ++seen == wanted; next } inside' \
    "$package/README.md"
}

release() {
  stet release >../released.txt 2>&1 || { cat ../released.txt; exit 1; }

  # A user shouldn't have to wait for our proofs, or depend on them passing for their own types.
  if grep -E '^Proved .* claims?' ../released.txt; then exit 1; fi
}

# This one never saves, and its types have no line for Bytes.
example 1 >src/main.stet
release
test "$(out/main)" = water

example 2 >src/main.stet
stet needs src/main.stet --fix
stet accept
release
test "$(out/main)" = "2 steps"
test "$(out/main)" = "4 steps"

# The program's next release has another action.
example 2 | sed 's/= harvest/= weed | harvest/' >src/main.stet
stet accept
release
test "$(out/main)" = "6 steps"

printf x >>garden.save
if out/main 2>../refused.txt; then exit 1; fi
grep damaged ../refused.txt

# The package adds nothing to a user's recorded types that would stop them widening their states.
rm -r saved
for state in u8 Int i128; do
  cat >src/main.stet <<END
import local/sweeping { Learner }

fn main() { _ = Learner<$state, Int>.restore(Learner<$state, Int>.new().save()) }
END
  stet accept
done
