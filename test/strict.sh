#!/bin/sh
# Adds the package to a new program, as README.md says, and releases that under each `must` line.
# It runs in the package's folder.
set -eu

package=$(pwd)
work=$(mktemp -d)
trap 'rm -rf "$work"' EXIT
stet new "$work/app" tool empty
cd "$work/app"
stet add "$package" local/fieldpatterns

# Puts the first argument at the top of the program that's on standard input. Its release mustn't
# rest on the package's claims, which take a caller minutes to prove again, and may not be found.
release() {
  { printf '%b\n\n' "$1"; cat; } > src/main.stet
  stet check -v > "$work/log" 2>&1 || { cat "$work/log"; exit 1; }
  if grep 'counted:' "$work/log"; then exit 1; fi
  stet accept
  stet release > "$work/log" 2>&1 || { cat "$work/log"; exit 1; }
  if grep '^Proved .* claims\?,' "$work/log"; then exit 1; fi
}

for strictness in 'must not panic' 'must terminate' 'must not panic\nmust terminate'; do
  # This one makes every call that the package offers, on text that's only known as it runs.
  release "$strictness" <<'END'
import local/fieldpatterns { Catalog, Penalties, Width }

fn main() {
  words = Env.args().map(word => "{word}")
  [pattern, join, field] = words else return
  catalog = Catalog.new([pattern], [join], field, Penalties { locked: u32.wrap(join.size) }) catch e {
    Console.print("{e}")
    return
  }

  requested = Map.of(words, word => (word, Width.long))
  choice = catalog.choose(requested, Set.of([field]), Map.of_pairs([(field, Width.narrow)]))
  Console.print(choice.render((_, width) => width.name))
  Console.print(choice.text())
  for part in choice.parts { Console.print("{part}") }
  for reason in choice.reasons { Console.print("{reason}") }
}
END
  test "$(out/main '<{a:long}>' '{*}{*}' a | sed -n 1p)" = '<narrow>'

  release "$strictness" <<'END'
import local/fieldpatterns { Catalog, Width }

fn main() {
  catalog = Catalog.new([`{month:short} {year:numeric}`])
  requested = Map<Text, Width>.of_pairs([("month", :long), ("year", :numeric)])
  Console.print(catalog.choose(requested, Set.of(requested.keys())).text())
}
END
  test "$(out/main)" = '{month:long} {year:numeric}'
done
