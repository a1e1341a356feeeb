#!/bin/sh
# Adds the package to a new program, as README.md says, and releases that under each `must` line.
# It runs in the package's folder.
set -eu

package=$(pwd)
work=$(mktemp -d)
trap 'rm -rf "$work"' EXIT
stet new "$work/app" tool empty
cd "$work/app"
stet add "$package" local/fieldpatterns

# Puts the first argument at the top of the program that's on standard input.
release() {
  { printf '%b\n\n' "$1"; cat; } > src/main.stet
  stet accept
  stet release
}

for strictness in 'must not panic'; do
  release "$strictness" <<'END'
import local/fieldpatterns { Catalog, Width }

fn main() {
  catalog = Catalog.new([`{month:short} {year:numeric}`])
  requested = Map<Text, Width>.of_pairs([("month", :long), ("year", :numeric)])
  Console.print(catalog.choose(requested, Set.of(requested.keys())).text())
}
END
  test "$(out/main)" = '{month:long} {year:numeric}'
done
