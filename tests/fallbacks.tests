// When a fallback is shown, that it's shown once, and the ties that it breaks.
import fieldpatterns { Catalog, DroppedSection, Slot }
import ./helpers { choose, cite, reasons, worded }

const full = `{family:long}{[}, {given:narrow}{]}{[} ({year:numeric}){|} (n.d.){]}. {title:long}.`
const short = `{family:long}, {title:long}`
const family = `{family:long}{[} ({year:numeric}){|} (n.d.){]}.`
const title = `{title:long}{[} ({year:numeric}){|} (n.d.){]}.`

test "no fallback is shown for a field that wasn't requested" {
  choice = choose(Catalog.new([cite]), "family title")
  expect worded(choice) == "Okafor. Tide Tables."
  expect choice.text() == `{family:long}. {title:long}.`
  expect reasons(choice) == [
    "chose \"{cite}\" (exact)",
    "dropped a section that needs given",
    "dropped a section that needs year",
    "dropped a section that needs publisher",
  ]
}

test "a section of two fields falls back only if neither is shown" {
  dated = `{title:long}{[} ({month:long} {year:numeric}){|} (n.d.){]}`
  catalog = Catalog.new([dated])
  neither = choose(catalog, "title month year", missing: "month year")
  expect worded(neither) == "Tide Tables (n.d.)"
  expect reasons(neither)[3..]
    == ["dropped a section that needs month, year, and used its fallback"]
  expect neither.reasons.last()
    == :dropped(DroppedSection { needs: ["month", "year"], used_fallback: true })

  one = choose(catalog, "title month year", missing: "month")
  expect worded(one) == "Tide Tables 1998"
  expect reasons(one)[2..] == [
    "dropped a section that needs month",
    "no pattern could show year, so it's a bare slot",
    "used the separator where no join fitted",
  ]
}

test "no fallback is shown for a field that an earlier pattern placed" {
  first = `{title:long} ({year:numeric}).`
  second = `{family:long}{[} ({year:numeric}){|} (n.d.){]}.`
  choice = choose(Catalog.new([first, second]), "title year family")
  expect worded(choice) == "Tide Tables (1998). Okafor."
  expect reasons(choice) == [
    "chose \"{first}\" (1 field left over, penalty 100)",
    "the runner-up was \"{second}\" (1 field left over, penalty 100)",
    "chose \"{second}\" (exact)",
    "dropped a section that needs year",
    "used the separator where no join fitted",
  ]
}

test "a fallback isn't merged with the literal beside it" {
  expect choose(Catalog.new([family]), "family year", missing: "year").parts
    == [:slot(Slot { field: "family", width: :long }), :literal(" (n.d.)"), :literal(".")]
}

test "a missing year has one fallback, as a year would have one slot" {
  choice = choose(Catalog.new([family, title]), "family title year", missing: "year")
  expect choice.text() == `{family:long} (n.d.). {title:long}.`
  expect reasons(choice) == [
    "year was requested, but isn't available",
    "chose \"{family}\" (1 field left over, penalty 100)",
    "the runner-up was \"{title}\" (1 field left over, penalty 100)",
    "dropped a section that needs year, and used its fallback",
    "chose \"{title}\" (exact)",
    "dropped a section that needs year",
    "used the separator where no join fitted",
  ]
}

test "only the first chosen pattern shows a fallback for a field, whatever their words" {
  patterns: List<Text> = [
    `{title:long}{[} {year:numeric}{|} n.d.{]}`,
    `{family:long}{[} {year:numeric}{|} undated{]}`,
  ]
  catalog = Catalog.new(patterns)
  expect worded(choose(catalog, "title family year", missing: "year")) == "Tide Tables n.d. Okafor"
}

test "a fallback stays with the pattern that was chosen first, though a join puts that last" {
  catalog = Catalog.new([family, title], [`{title} by {family}`])
  expect choose(catalog, "family title year", missing: "year").text()
    == `{title:long}. by {family:long} (n.d.).`
}

test "fallbacks for different fields are both shown" {
  placed = `{title:long}{[}, {place:long}{|} (no place){]}.`
  catalog = Catalog.new([family, placed])
  expect choose(catalog, "family title year place", missing: "year place").text()
    == `{family:long} (n.d.). {title:long} (no place).`
}

test "a fallback stands for the requested fields of its section and its inner sections" {
  first = `{family:long}{[} {month:long}{[} {year:numeric}{]}{|} n.d.{]}`
  second = `{title:long}{[} {place:long}{[} {month:long} {year:numeric}{]}{|} n.p.{]}`
  fields = "family title year place"
  expect choose(Catalog.new([first, second]), fields, missing: "year place").text()
    == `{family:long} n.d. {title:long}`

  // The month wasn't requested, so nothing stands for it.
  monthly = second.replace(` {year:numeric}`, "")
  expect choose(Catalog.new([first, monthly]), fields, missing: "year place").text()
    == `{family:long} n.d. {title:long} n.p.`
}

test "a fallback that isn't shown stands for nothing" {
  unchosen = `{family:short}{[} {year:numeric}{|} undated{]}`
  beaten = Catalog.new([unchosen, `{family:long}:`, title])
  expect choose(beaten, "family title year", missing: "year").text()
    == `{title:long} (n.d.). {family:long}:`

  crowded_out = Catalog.new([`{family:long} {given:long}`, unchosen, title])
  expect choose(crowded_out, "family given:long title year", missing: "year").text()
    == `{family:long} {given:long} {title:long} (n.d.).`

  both = `{title:long}{[} {year:numeric} {place:long}{|} n.d., n.p.{]}`
  repeated = Catalog.new([family, both, `{given:short}{[} {place:long}{|} n.p.{]}`])
  expect choose(repeated, "family title given:long year place", missing: "year place").text()
    == `{family:long} (n.d.). {title:long} {given:long} n.p.`
}

test "a section with its own fields is kept, though a fallback stands for an inner one" {
  optional = `{[}{title:long}{[} ({year:numeric}){|} (n.d.){]}!{]}`
  expect choose(Catalog.new([family, optional]), "family title year", missing: "year").text()
    == `{family:long} (n.d.). {title:long}!`
}

test "a plainer pattern doesn't hide a fallback" {
  (first, second) = each((full, short), (short, full))
  choice = choose(Catalog.new([first, second]), "family title year", missing: "year")
  expect choice.text() == `{family:long} (n.d.). {title:long}.`
  expect reasons(choice) == [
    "year was requested, but isn't available",
    "chose \"{full}\" (exact)",
    "the runner-up was \"{short}\" (exact)",
    "dropped a section that needs given",
    "dropped a section that needs year, and used its fallback",
  ]
}

test "the plainer pattern wins when there's no fallback to show" {
  (first, second) = each((full, short), (short, full))
  choice = choose(Catalog.new([first, second]), "family title")
  expect choice.text() == short
  expect reasons(choice) == ["chose \"{short}\" (exact)", "the runner-up was \"{full}\" (exact)"]
}

test "a fallback only breaks a tie, and one is as good as two" {
  one = `{title:long}{[} {year:numeric}{|} n.d.{]}`
  two = one + `{[} {place:long}{|} n.p.{]}`
  near = one.replace("long", "short")
  (catalog, shown) = each(
    (Catalog.new([one, two]), `{title:long} n.d.`),
    (Catalog.new([two, one]), `{title:long} n.d. n.p.`),
    (Catalog.new([near, `<{title:long}>`]), `<{title:long}>`),
  )

  expect choose(catalog, "title year place", missing: "year place").text() == shown
}

test "a fallback breaks a tie for the runner-up too" {
  near = `{title:short}{[} {year:numeric}{|} n.d.{]}`
  catalog = Catalog.new([`{title:short}`, near, `{title:long}`])
  choice = choose(catalog, "title year", missing: "year")
  expect reasons(choice).last() == "the runner-up was \"{near}\" (near, penalty 1)"
}

test "a fallback that wouldn't be shown again wins no tie" {
  catalog = Catalog.new([family, title, `{title:long}!`])
  choice = choose(catalog, "family title year", missing: "year")
  expect choice.text() == `{family:long} (n.d.). {title:long}!`
  expect reasons(choice)[1..] == [
    "chose \"{family}\" (1 field left over, penalty 100)",
    "the runner-up was \"{title}\" (1 field left over, penalty 100)",
    "dropped a section that needs year, and used its fallback",
    `chose "{title:long}!" (exact)`,
    "the runner-up was \"{title}\" (exact)",
    "used the separator where no join fitted",
  ]
}
