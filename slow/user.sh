#!/bin/sh
# Adds the package to a new program, as a user would, and releases the README's example. A user's
# release proves the package's guards again, for that user's `value_at`, so it can fail where the
# package's own proofs pass. It takes about a minute.
set -eu
package=$(cd "$(dirname "$0")/.." && pwd)
program=$(mktemp -d)
trap 'rm -rf "$program"' EXIT
cd "$program"

stet new . tool empty >/dev/null
added=$(stet add "$package" grids/cellrules 2>&1)
if echo "$added" | grep -i -e panic -e 'not proved'; then exit 1; fi

sed -n '/^```stet/,/^```$/p' "$package/README.md" | grep -v '^```' >src/main.stet
stet release
test "$(out/main)" = "9 is filled by rising
7 is filled by rising"

cat >src/main.stet <<'END'
import grids/cellrules { Rule, Sheet }

fn main() {
  var sheet = Sheet(rows: 3, columns: 3)
  sheet.add_rule(Rule { name: "all", areas: [sheet.extent.area()] })
  Console.print("{sheet.fragments("all").size}")
}
END
stet release
test "$(out/main)" = 1
echo "user.sh passed"
