// Shows dates, addresses and citations whose records have gaps.
import fieldpatterns { Catalog, Width }

// A record's values, by field.
type Record = Map<Text, Text>

fn show(catalog: Catalog, requested: Map<Text, Width>, record: Record) {
  choice = catalog.choose(requested, Set.of(record.keys()))
  Console.print(choice.render((field, width) => written(field, width, record[field])))
}

// The package chooses the widths, and writing a value in one is up to its caller.
fn written(field: Str, width: Width, value: Str) -> Text {
  match (field, width) {
    (_, :padded) => value.pad_start(2, '0')
    ("month" | "weekday", :short) => value.first_chars(3)
    ("given", :narrow) => "{value.first_chars(1)}."
    else => value
  }
}

fn without(record: Record, gaps: [Text]) -> Record {
  record.filter((field, _) => not gaps.has(field))
}

fn dates() -> Catalog {
  Catalog.new(
    [
      `{month:short} {day:numeric}, {year:numeric}`,
      `{month:long} {year:numeric}`,
      `{hour:numeric}:{minute:padded!}`,
    ],
    // The inner joins come first, or the later ones would gather their pieces with the separator.
    joins: [
      `{month} {day}`,
      `{day}, {year}`,
      `{weekday}, {month|day|year}`,
      `{weekday|month|day|year} at {hour|minute}`,
    ],
  )
}

fn show_dates() {
  catalog = dates()
  requested = Map<Text, Width>.of_pairs([
    ("weekday", :short),
    ("year", :numeric),
    ("month", :long),
    ("day", :numeric),
    ("hour", :numeric),
    ("minute", :numeric),
  ])

  launch: Record = Map.of_pairs([
    ("weekday", "Friday"),
    ("year", "2027"),
    ("month", "January"),
    ("day", "8"),
    ("hour", "9"),
    ("minute", "5"),
  ])

  show(catalog, requested, without(launch, ["weekday", "day", "hour", "minute"]))
  show(catalog, requested, without(launch, ["weekday", "hour", "minute"]))
  show(catalog, requested, launch)
  for reason in catalog.choose(requested, Set.of(launch.keys())).reasons {
    Console.print("  - {reason}")
  }
}

fn addresses() -> Catalog {
  Catalog.new(
    [
      `{number:numeric} {street:long}`,
      `{city:long}, {state:short!} {zip:numeric}`,
      `{city:long}, {state:short!}`,
      `Apt {unit:numeric}`,
    ],
    joins: [`{number|street} {unit}`, `{number|street|unit}, {city|state|zip}`],
    separator: ", ",
  )
}

fn show_addresses() {
  catalog = addresses()
  home: Record = Map.of_pairs([
    ("number", "12"),
    ("street", "Alder Way"),
    ("unit", "4"),
    ("city", "Salem"),
    ("state", "OR"),
    ("zip", "97301"),
  ])

  requested = Map<Text, Width>.of_pairs([
    ("number", :numeric),
    ("street", :long),
    ("unit", :numeric),
    ("city", :long),
    ("state", :long),
    ("zip", :numeric),
  ])

  show(catalog, requested, home)
  show(catalog, requested, without(home, ["number", "unit", "zip"]))
}

// A citation begins with the family name, or else the given name, or else the title.
fn citations() -> Catalog {
  year = `{[} ({year:numeric}){|} (n.d.){]}.`
  title = `{[} {title:long}.{]}`
  publisher = `{[} {publisher:long}.{]}`
  Catalog.new([
    `{family:long}{[}, {given:narrow!}{]}` + year + title + publisher,
    `{given:long}` + year + title + publisher,
    `{title:long}` + year + publisher,
  ])
}

fn show_citations() {
  catalog = citations()
  requested = Map<Text, Width>.of_pairs([
    ("family", :long),
    ("given", :long),
    ("year", :numeric),
    ("title", :long),
    ("publisher", :long),
  ])

  book: Record = Map.of_pairs([
    ("family", "Okafor"),
    ("given", "Ada"),
    ("year", "1998"),
    ("title", "Tide Tables"),
    ("publisher", "Gull Press"),
  ])

  show(catalog, requested, book)
  show(catalog, requested, without(book, ["given"]))
  show(catalog, requested, without(book, ["year", "publisher"]))
  show(catalog, requested, without(book, ["family", "given"]))
}

fn main() {
  show_dates()
  show_addresses()
  show_citations()
}
