// Which fallbacks are shown, when several patterns could be used.
import fieldpatterns { Catalog, Choice, Width }

const full = `{family:long}{[}, {given:narrow}{]}{[} ({year:numeric}){|} (n.d.){]}. {title:long}.`
const short = `{family:long}, {title:long}`
const family = `{family:long}{[} ({year:numeric}){|} (n.d.){]}.`
const title = `{title:long}{[} ({year:numeric}){|} (n.d.){]}.`

// Year is requested as numeric and the rest as long. All are available but for `missing`.
fn choose(patterns: [Text], fields: Str, missing: Str = "") -> Choice {
  requested = Map.of(
    fields.words().list(),
    field => ("{field}", if field == "year" { Width.numeric } else { Width.long }),
  )
  available = Set.of(requested.keys().filter(field => not missing.words().has(field)))
  Catalog.new(patterns).choose(requested, available)
}

fn reasons(choice: Choice) -> List<Text> { choice.reasons.map(reason => "{reason}") }

test "a plainer pattern doesn't hide a fallback" {
  (first, second) = each((full, short), (short, full))
  choice = choose([first, second], "family title year", missing: "year")
  expect choice.text() == `{family:long} (n.d.). {title:long}.`
  expect reasons(choice) == [
    "year was requested, but isn't available",
    "chose \"{full}\" (exact)",
    "the runner-up was \"{short}\" (exact)",
    "dropped a section that needs given",
    "dropped a section that needs year, and used its fallback",
  ]
}

test "the plainer pattern wins when there's no fallback to show" {
  (first, second) = each((full, short), (short, full))
  choice = choose([first, second], "family title")
  expect choice.text() == short
  expect reasons(choice) == ["chose \"{short}\" (exact)", "the runner-up was \"{full}\" (exact)"]
}

test "a fallback only breaks a tie, and one is as good as two" {
  one = `{title:long}{[} {year:numeric}{|} n.d.{]}`
  two = one + `{[} {place:long}{|} n.p.{]}`
  fields = "title year place"
  expect choose([one, two], fields, missing: "year place").text() == `{title:long} n.d.`
  expect choose([two, one], fields, missing: "year place").text() == `{title:long} n.d. n.p.`
  expect choose([one.replace("long", "short"), `<{title:long}>`], fields, missing: "year place")
      .text()
    == `<{title:long}>`
}

test "a fallback breaks a tie for the runner-up too" {
  near = `{title:short}{[} {year:numeric}{|} n.d.{]}`
  choice = choose([`{title:short}`, near, `{title:long}`], "title year", missing: "year")
  expect reasons(choice).last() == "the runner-up was \"{near}\" (near, penalty 1)"
}

test "a missing year has one fallback, as a year would have one slot" {
  choice = choose([family, title], "family title year", missing: "year")
  expect choice.text() == `{family:long} (n.d.). {title:long}.`
  expect reasons(choice) == [
    "year was requested, but isn't available",
    "chose \"{family}\" (1 field left over, penalty 100)",
    "the runner-up was \"{title}\" (1 field left over, penalty 100)",
    "dropped a section that needs year, and used its fallback",
    "chose \"{title}\" (exact)",
    "dropped a section that needs year",
    "used the separator where no join fitted",
  ]
}

test "a fallback that wouldn't be shown again wins no tie" {
  choice = choose([family, title, `{title:long}!`], "family title year", missing: "year")
  expect choice.text() == `{family:long} (n.d.). {title:long}!`
  expect reasons(choice)[1..] == [
    "chose \"{family}\" (1 field left over, penalty 100)",
    "the runner-up was \"{title}\" (1 field left over, penalty 100)",
    "dropped a section that needs year, and used its fallback",
    `chose "{title:long}!" (exact)`,
    "the runner-up was \"{title}\" (exact)",
    "used the separator where no join fitted",
  ]
}

test "fallbacks for different fields are both shown" {
  placed = `{title:long}{[}, {place:long}{|} (no place){]}.`
  expect choose([family, placed], "family title year place", missing: "year place").text()
    == `{family:long} (n.d.). {title:long} (no place).`
}

test "a fallback stands for the requested fields of its section and its inner sections" {
  first = `{family:long}{[} {month:long}{[} {year:numeric}{]}{|} n.d.{]}`
  second = `{title:long}{[} {place:long}{[} {month:long} {year:numeric}{]}{|} n.p.{]}`
  expect choose([first, second], "family title year place", missing: "year place").text()
    == `{family:long} n.d. {title:long}`

  // The month wasn't requested, so nothing stands for it.
  monthly = second.replace(` {year:numeric}`, "")
  expect choose([first, monthly], "family title year place", missing: "year place").text()
    == `{family:long} n.d. {title:long} n.p.`
}

test "a fallback that isn't shown stands for nothing" {
  unchosen = `{family:short}{[} {year:numeric}{|} undated{]}`
  expect choose([unchosen, `{family:long}:`, title], "family title year", missing: "year").text()
    == `{title:long} (n.d.). {family:long}:`
  expect choose(
    [`{family:long} {given:long}`, unchosen, title],
    "family given title year",
    missing: "year",
  ).text() == `{family:long} {given:long} {title:long} (n.d.).`

  both = `{title:long}{[} {year:numeric} {place:long}{|} n.d., n.p.{]}`
  placed = `{given:short}{[} {place:long}{|} n.p.{]}`
  expect choose([family, both, placed], "family title given year place", missing: "year place")
      .text()
    == `{family:long} (n.d.). {title:long} {given:long} n.p.`
}

test "a section with its own fields is kept, though a fallback stands for an inner one" {
  optional = `{[}{title:long}{[} ({year:numeric}){|} (n.d.){]}!{]}`
  expect choose([family, optional], "family title year", missing: "year").text()
    == `{family:long} (n.d.). {title:long}!`
}
