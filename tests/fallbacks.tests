// Which fallbacks are shown, when several patterns could be used.
import fieldpatterns { Catalog, Choice, Width }

const full = `{family:long}{[}, {given:narrow}{]}{[} ({year:numeric}){|} (n.d.){]}. {title:long}.`
const short = `{family:long}, {title:long}`

// Year is requested as numeric and the rest as long. All are available but for `missing`.
fn choose(patterns: [Text], fields: Str, missing: Str = "") -> Choice {
  requested = Map.of(
    fields.words().list(),
    field => ("{field}", if field == "year" { Width.numeric } else { Width.long }),
  )
  available = Set.of(requested.keys().filter(field => not missing.words().has(field)))
  Catalog.new(patterns).choose(requested, available)
}

fn reasons(choice: Choice) -> List<Text> { choice.reasons.map(reason => "{reason}") }

test "a plainer pattern doesn't hide a fallback" {
  (first, second) = each((full, short), (short, full))
  choice = choose([first, second], "family title year", missing: "year")
  expect choice.text() == `{family:long} (n.d.). {title:long}.`
  expect reasons(choice) == [
    "year was requested, but isn't available",
    "chose \"{full}\" (exact)",
    "the runner-up was \"{short}\" (exact)",
    "dropped a section that needs given",
    "dropped a section that needs year, and used its fallback",
  ]
}

test "the plainer pattern wins when there's no fallback to show" {
  (first, second) = each((full, short), (short, full))
  choice = choose([first, second], "family title")
  expect choice.text() == short
  expect reasons(choice) == ["chose \"{short}\" (exact)", "the runner-up was \"{full}\" (exact)"]
}
