fn long_fields(fields: Str) -> Map<Text, Width> {
  Map.of(fields.words().list(), field => ("{field}", Width.long))
}

// Every slot is long, so the source leaves that out. The `placed` fields are requested and
// available, like the `unplaced` ones. Those that are `missing` are only requested, and those that
// are `spare` are only available.
fn trim_for(
  source: Str,
  unplaced: Str,
  placed: Str = "",
  missing: Str = "",
  spare: Str = "",
) -> Trimmed {
  var written: Text = source
  for field in ["a", "b", "c", "d"] { written = written.replace("\{{field}}", "\{{field}:long}") }
  requested = long_fields("{unplaced} {placed} {missing}")
  available = Set.of(long_fields("{unplaced} {placed} {spare}").keys())
  limits = Map<Text, Width>()
  request = Request { requested, available, limits }
  trim(Pattern.parse(written), Round { request, unplaced: long_fields(unplaced) })
}

fn Trimmed.written(self) -> Text { parts.notation_of(@parts).replace(":long", "") }

test "a section is kept only with its own fields, and with the section around it" {
  source = `<{[}1{a}{[}2{b}{]}3{c}{]}{[}4{d}{]}>`
  expect trim_for(source, "a b c d").written() == `<1{a}2{b}3{c}4{d}>`
  expect trim_for(source, "a c d").written() == `<1{a}3{c}4{d}>`
  expect trim_for(source, "a b d").written() == `<4{d}>`
  expect trim_for(source, "b c").written() == `<>`
}

test "a slot outside any section stays, even if its field isn't to be placed" {
  expect trim_for(`{a}{[}{b}{]}`, "").written() == `{a}`
}

test "only outermost dropped sections are listed, with the own fields that they lack" {
  expect trim_for(`{[}{[}{a}{]}{c}{b}{]}{[}{d}{]}`, "").dropped == [
    DroppedSection { needs: ["c", "b"], used_fallback: false },
    DroppedSection { needs: ["d"], used_fallback: false },
  ]

  expect trim_for(`{[}{a}{[}{b}{c}{]}{]}`, "a b").dropped
    == [DroppedSection { needs: ["c"], used_fallback: false }]
}

test "a fallback needs a field that was requested, and none that is shown" {
  source = `<{[}{a}{b}{|}none{]}>`
  expect trim_for(source, "a b").written() == `<{a}{b}>`
  expect trim_for(source, "", missing: "b").written() == `<none>`
  expect trim_for(source, "", missing: "b", spare: "a").written() == `<none>`
  expect trim_for(source, "", spare: "a").written() == `<>`
  expect trim_for(source, "a", missing: "b").written() == `<>`
  expect trim_for(source, "", placed: "b", missing: "a").written() == `<>`
}

test "the fields of inner sections count for a fallback, and their fallbacks go with them" {
  source = `{[}{a}{[}{b}{|}inner{]}{|}outer{]}`
  expect trim_for(source, "", missing: "b").written() == "outer"
  expect trim_for(source, "", missing: "a b").written() == "outer"
  expect trim_for(source, "b", missing: "a").written() == ""
  expect trim_for(source, "a", missing: "b").written() == `{a}inner`
  expect trim_for(source, "", placed: "a", missing: "b").written() == ""
}
