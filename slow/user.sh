#!/bin/sh
# Adds the package to a new program, as a user would, and releases the README's examples and then
# a program that makes every call. A user's release proves the package's guards again, for the calls
# that it makes and its own `value_at`, so it can fail where the package's own proofs pass. It takes
# about eight minutes on four cores, and less once its proofs are cached.
set -eu
package=$(cd "$(dirname "$0")/.." && pwd)
program=$(mktemp -d)
trap 'rm -rf "$program"' EXIT
cd "$program"

stet new . tool empty >/dev/null
added=$(stet add "$package" grids/cellrules 2>&1)
if echo "$added" | grep -i -e panic -e 'not proved' -e terminate; then exit 1; fi

copy_example() {
  awk -v wanted="$1" '/^```/ { inside = /stet/ && ++seen == wanted; next } inside' \
    "$package/README.md" >src/main.stet
}

copy_example 1
stet release
test "$(out/main)" = "9 is filled by rising
7 is filled by rising"

copy_example 2
stet release
test "$(out/main)" = "Row 1 is locked by closed"

# A program that saves has to allow its file.
copy_example 3
stet needs src/main.stet --fix
stet release
test "$(out/main)" = "2 fragments"

for call in $(sed -n 's/^pub fn Sheet\.\([a-z_]*\).*/\1/p' "$package/cellrules.stet"); do
  if ! grep -q -F ".$call(" "$package/slow/every_call.stet"; then
    echo "slow/every_call.stet has to call $call"
    exit 1
  fi
done

sed 's|^import cellrules|import grids/cellrules|' "$package/slow/every_call.stet" >src/main.stet
stet release
test "$(out/main)" = "kept: 3 fragments, 4 matches"
echo "user.sh passed"
