// Which of a pattern's optional sections are kept.
import fieldpatterns { Catalog }
import ./helpers { choose, cite, example, reasons, worded }

const time = `{hour:numeric}{[}:{minute:padded!}{[}:{second:padded!}{]}{]}`

test "one citation pattern is exact whichever field is missing" {
  (missing, wording, dropped) = each(
    ("", "Okafor, A. (1998). Tide Tables. Gull Press.", ""),
    ("given", "Okafor (1998). Tide Tables. Gull Press.", "given"),
    ("title", "Okafor, A. (1998). Gull Press.", "title"),
    ("year", "Okafor, A. (n.d.). Tide Tables. Gull Press.", "year, and used its fallback"),
  )

  choice = choose(Catalog.new([cite]), "family given year title publisher", missing)
  var expected: List<Text> = ["chose \"{cite}\" (exact)"]
  if not missing.is_empty() {
    expected.insert(0, "{missing} was requested, but isn't available")
    expected.push("dropped a section that needs {dropped}")
  }

  expect worded(choice) == wording
  expect reasons(choice) == expected
}

test "a kept section's lock holds, and is charged for" {
  choice = choose(Catalog.new([time]), "hour minute second")
  expect worded(choice) == "9:05:07"
  expect reasons(choice)
    == ["chose \"{time}\" (near, penalty 11)", "second is locked as padded, so isn't numeric"]
}

test "a dropped slot's width and lock have no effect" {
  choice = choose(Catalog.new([time]), "hour minute second", missing: "second")
  expect worded(choice) == "9:05"
  expect reasons(choice) == [
    "second was requested, but isn't available",
    "chose \"{time}\" (exact)",
    "dropped a section that needs second",
  ]
}

test "an inner section goes with the one around it, and its field is left over" {
  choice = choose(Catalog.new([time]), "hour minute second", missing: "minute")
  expect choice.text() == `{hour:numeric} {second:numeric}`
  expect reasons(choice) == [
    "minute was requested, but isn't available",
    "chose \"{time}\" (1 field left over, penalty 100)",
    "dropped a section that needs minute",
    "no pattern could show second, so it's a bare slot",
    "used the separator where no join fitted",
  ]
}

test "the citation in README.md reads as it says" {
  pattern = cite.trim_suffix(`{[} {publisher:long}.{]}`)
  fields = "family given year title"
  catalog = Catalog.new([pattern])
  expect worded(choose(catalog, fields)) == "Okafor, A. (1998). Tide Tables."
  expect worded(choose(catalog, fields, missing: "given")) == "Okafor (1998). Tide Tables."
  expect worded(choose(catalog, fields, missing: "year")) == "Okafor, A. (n.d.). Tide Tables."
  expect worded(choose(catalog, "family title")) == "Okafor. Tide Tables."
  expect worded(choose(catalog, "family given title")) == "Okafor, A.. Tide Tables."
}

test "punctuation dangles only if it's placed against the advice in README.md" {
  (field, good, bad, dangling) = each(
    (
      "family",
      `{family:long}{[}, {given:narrow}{]}`,
      `{family:long}, {[}{given:narrow}{]}`,
      "Okafor, ",
    ),
    (
      "family",
      `{[}{given:narrow} {]}{family:long}`,
      `{[}{given:narrow}{]} {family:long}`,
      " Okafor",
    ),
    (
      "title",
      `{title:long}{[} ({year:numeric}){]}`,
      `{title:long} ({[}{year:numeric}{]})`,
      "Tide Tables ()",
    ),
    (
      "year",
      `{[}{title:long}{[}, {year:numeric}{]}{]}`,
      `{[}{title:long}{]}{[}, {year:numeric}{]}`,
      ", 1998",
    ),
  )

  expect worded(choose(Catalog.new([good]), field)) == example(field).0
  expect worded(choose(Catalog.new([bad]), field)) == dangling
}
