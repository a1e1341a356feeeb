// What the tests by example share.
import fieldpatterns { Catalog, Choice, Penalties, Width }

// Each field's value, and the width that it's requested in unless a test gives another.
pub table example(field: Str) -> (Str, Width) {
  "year"      => ("1998", :numeric)
  "month"     => ("January", :long)
  "day"       => ("8", :numeric)
  "hour"      => ("9", :numeric)
  "minute"    => ("05", :padded)
  "second"    => ("07", :numeric)
  "zone"      => ("UTC", :short)
  "street"    => ("Alder Way", :long)
  "unit"      => ("4", :numeric)
  "city"      => ("Salem", :long)
  "state"     => ("OR", :short)
  "zip"       => ("97301", :numeric)
  "family"    => ("Okafor", :long)
  "given"     => ("A.", :narrow)
  "title"     => ("Tide Tables", :long)
  "medium"    => ("Map", :long)
  "place"     => ("Leith", :long)
  "publisher" => ("Gull Press", :long)
  "a"         => ("A", :long)
  "b"         => ("B", :long)
  "c"         => ("C", :long)
  else        => ("?", :long)
}

// Reads fields that are written as "month:short day". One with no width gets its example's.
pub fn widths(written: Str) -> Map<Text, Width> {
  Map.of(written.words().list(), word => {
    (field, after_colon) = word.cut_last(':')
    width_name = after_colon else example(field).1.name
    ("{field}", Width.from_name(width_name) else panic("the test has a bad width"))
  })
}

// The fields are requested in the order written, and all are available but for those `missing`.
pub fn choose(catalog: Catalog, fields: Str, missing: Str = "", limits: Str = "") -> Choice {
  requested = widths(fields)
  available = Set.of(requested.keys().filter(field => not missing.words().has(field)))
  catalog.choose(requested, available, widths(limits))
}

// Fills each slot with its field's example.
pub fn worded(choice: Choice) -> Text { choice.render((field, _) => example(field).0) }

pub fn reasons(choice: Choice) -> List<Text> { choice.reasons.map(reason => "{reason}") }

// Dates and times, with a lock, some joins and a pattern that has no slots.
pub fn dates(penalties: Penalties = Penalties {}) -> Catalog {
  Catalog.new(
    [
      `{month:short} {day:numeric}, {year:numeric}`,
      `{month:numeric}/{day:numeric}/{year:numeric}`,
      `{month:long} {year:numeric}`,
      `{hour:numeric}:{minute:padded!}`,
      `{hour:numeric} o'clock`,
      "undated",
    ],
    joins: [
      `{hour|minute} ({zone})`,
      `{weekday}, {year|month|day}`,
      `{weekday|year|month|day} at {hour|minute|zone}`,
    ],
    separator: "; ",
    penalties: penalties,
  )
}

// A citation in which everything but the family name is optional.
pub const cite = `{family:long}{[}, {given:narrow!}{]}{[} ({year:numeric}){|} (n.d.){]}.{[} {title:long}.{]}{[} {publisher:long}.{]}`
