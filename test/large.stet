// Chooses from catalogs far larger than any locale's, and checks that each field is shown once,
// within any limit, and in good time.
import fieldpatterns { Catalog, Width }

// This is over ten times what any case needs, so that a slow machine passes too.
const time_limit = 10s

data WrongFields { label: Text }
data TooWide { label: Text }
data TooSlow { label: Text }

// Every field is requested as long, and has the limit if there is one. The `missing` fields after
// those that are counted are requested too, but aren't available.
fn check(label: Str, catalog: Catalog, field_count: Size, limit: Width? = none, missing: Size = 0) {
  available = Set.of(List.filled_by(field_count, n => "f{n}"))
  requested = Map.of(List.filled_by(field_count + missing, n => n), n => ("f{n}", Width.long))
  var limits = Map<Text, Width>()
  if limit is some(widest) {
    for field, _ in requested { limits[field] = widest }
  }

  started = Clock.monotonic()
  choice = catalog.choose(requested, available, limits)
  elapsed = Clock.monotonic() - started
  Console.print("{label}: {elapsed}")
  if elapsed > time_limit { fail TooSlow { label } }

  shown = choice.parts.filter_map(part => if part is :slot(slot) { copy slot.field } else { none })
  if shown.sorted() != available.keys().sorted() { fail WrongFields { label } }
  if limit is some(widest)
      and choice.parts.any(part => part is :slot(slot) and Int(slot.width) > Int(widest)) {
    fail TooWide { label }
  }
}

fn slot(n: Int) -> Text { "\{f{n}:short}" }

// Lists the fields in reverse, so that the side's pieces have to be sorted.
fn side(from: Size, count: Size) -> Text {
  "\{{List.filled_by(count, n => "f{from + n}").reversed().join("|")}}"
}

// Each section holds one slot and the next section.
fn nested(depth: Size) -> Text {
  List.filled_by(depth, n => `{[}` + slot(n)).join("") + `{|}none{]}`.repeat(depth)
}

fn main() {
  pairs = List.filled_by(10_000, n => "{slot(n % 1000)} and {slot((n + 1 + n / 1000) % 1000)}")
  joins = List.filled_by(1000, n => "\{*} with \{f{n}}")
  check("10,000 patterns, 6 fields", Catalog.new(pairs, joins), 6)
  check("10,000 patterns, 1,000 fields", Catalog.new(pairs, joins), 1000)
  check(
    "one pattern of 10,000 fields",
    Catalog.new([List.filled_by(10_000, slot).join(" ")]),
    10_000,
  )
  check("30,000 fields joined one by one", Catalog.new([], [`{*}, {*}`]), 30_000)
  check(
    "100,000 fields gathered by one join",
    Catalog.new([], ["{side(0, 50_000)} at {side(50_000, 50_000)}"]),
    100_000,
  )
  check("100,000 bare fields", Catalog.new([]), 100_000)

  optional = List.filled_by(
    10_000,
    n => slot(n % 1000) + `{[} and ` + slot((n + 1 + n / 1000) % 1000) + `{|} alone{]}`,
  )
  check("10,000 patterns with a section, 500 fields", Catalog.new(optional, joins), 500)
  check("the same, with 500 missing fields", Catalog.new(optional, joins), 500, missing: 500)
  check(
    "one fallback for 200,000 fields",
    Catalog.new([slot(0) + nested(200_000).replace(slot(0), slot(200_000))]),
    1,
    missing: 200_000,
  )
  check("sections 200,000 deep, 5,000 kept", Catalog.new([nested(200_000)]), 5000)
  check(
    "200,000 sections side by side, 5,000 kept",
    Catalog.new([List.filled_by(200_000, n => `{[}` + slot(n) + `{|}none{]}`).join("")]),
    5000,
  )

  // Half of these patterns lock a field wider than its limit.
  locked =
    List.filled_by(10_000, n => if n % 2 == 0 { pairs[n].replace("}", "!}") } else { pairs[n] })
  check("10,000 patterns, 1,000 limited fields", Catalog.new(locked, joins), 1000, :narrow)
  check(
    "100,000 patterns passed over for a lock",
    Catalog.new(List.filled(100_000, `{f0:long!}{[} {f1:long}{|} alone{]}`)),
    1,
    :narrow,
    missing: 1,
  )
  check("100,000 limited bare fields", Catalog.new([]), 100_000, :narrow)
}
