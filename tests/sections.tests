// Patterns with optional sections.
import fieldpatterns { Catalog, DroppedSection, NotationError }
import ./helpers { choose, example, reasons, worded }

const cite = `{family:long}{[}, {given:narrow!}{]}{[} ({year:numeric}){|} (n.d.){]}.{[} {title:long}.{]}{[} {publisher:long}.{]}`
const time = `{hour:numeric}{[}:{minute:padded!}{[}:{second:padded!}{]}{]}`

test "one citation pattern is exact whichever field is missing" {
  (missing, wording, dropped) = each(
    ("", "Okafor, A. (1998). Tide Tables. Gull Press.", ""),
    ("given", "Okafor (1998). Tide Tables. Gull Press.", "given"),
    ("title", "Okafor, A. (1998). Gull Press.", "title"),
    ("year", "Okafor, A. (n.d.). Tide Tables. Gull Press.", "year, and used its fallback"),
  )

  choice = choose(Catalog.new([cite]), "family given year title publisher", missing)
  var expected: List<Text> = ["chose \"{cite}\" (exact)"]
  if not missing.is_empty() {
    expected.insert(0, "{missing} was requested, but isn't available")
    expected.push("dropped a section that needs {dropped}")
  }

  expect worded(choice) == wording
  expect reasons(choice) == expected
}

test "no fallback is shown for a field that wasn't requested" {
  choice = choose(Catalog.new([cite]), "family title")
  expect worded(choice) == "Okafor. Tide Tables."
  expect choice.text() == `{family:long}. {title:long}.`
  expect reasons(choice) == [
    "chose \"{cite}\" (exact)",
    "dropped a section that needs given",
    "dropped a section that needs year",
    "dropped a section that needs publisher",
  ]
}

test "a kept section's lock holds, and is charged for" {
  choice = choose(Catalog.new([time]), "hour minute second")
  expect worded(choice) == "9:05:07"
  expect reasons(choice)
    == ["chose \"{time}\" (near, penalty 11)", "second is locked as padded, so isn't numeric"]
}

test "a dropped slot's width and lock have no effect" {
  choice = choose(Catalog.new([time]), "hour minute second", missing: "second")
  expect worded(choice) == "9:05"
  expect reasons(choice) == [
    "second was requested, but isn't available",
    "chose \"{time}\" (exact)",
    "dropped a section that needs second",
  ]
}

test "an inner section goes with the one around it, and its field is left over" {
  choice = choose(Catalog.new([time]), "hour minute second", missing: "minute")
  expect choice.text() == `{hour:numeric} {second:numeric}`
  expect reasons(choice) == [
    "minute was requested, but isn't available",
    "chose \"{time}\" (1 field left over, penalty 100)",
    "dropped a section that needs minute",
    "no pattern could show second, so it's a bare slot",
    "used the separator where no join fitted",
  ]
}

test "a section of two fields falls back only if neither is shown" {
  dated = `{title:long}{[} ({month:long} {year:numeric}){|} (n.d.){]}`
  catalog = Catalog.new([dated])
  neither = choose(catalog, "title month year", missing: "month year")
  expect worded(neither) == "Tide Tables (n.d.)"
  expect reasons(neither)[3..]
    == ["dropped a section that needs month, year, and used its fallback"]
  expect neither.reasons.last()
    == :dropped(DroppedSection { needs: ["month", "year"], used_fallback: true })

  one = choose(catalog, "title month year", missing: "month")
  expect worded(one) == "Tide Tables 1998"
  expect reasons(one)[2..] == [
    "dropped a section that needs month",
    "no pattern could show year, so it's a bare slot",
    "used the separator where no join fitted",
  ]
}

test "no fallback is shown for a field that an earlier pattern placed" {
  first = `{title:long} ({year:numeric}).`
  second = `{family:long}{[} ({year:numeric}){|} (n.d.){]}.`
  choice = choose(Catalog.new([first, second]), "title year family")
  expect worded(choice) == "Tide Tables (1998). Okafor."
  expect reasons(choice) == [
    "chose \"{first}\" (1 field left over, penalty 100)",
    "the runner-up was \"{second}\" (1 field left over, penalty 100)",
    "chose \"{second}\" (exact)",
    "dropped a section that needs year",
    "used the separator where no join fitted",
  ]
}

test "a pattern that dropped no section wins a tie, but only a tie" {
  first = `{family:long}{[}, {given:long}{]}`
  choice = choose(Catalog.new([first, `by {family:long}`]), "family")
  expect worded(choice) == "by Okafor"
  expect reasons(choice)
    == [`chose "by {family:long}" (exact)`, "the runner-up was \"{first}\" (exact)"]
  expect worded(choose(Catalog.new([first, `by {family:short}`]), "family")) == "Okafor"
}

test "a pattern with no slots left is used only when there's nothing to show" {
  year = `{[}{year:numeric}{|}n.d.{]}`
  alone = choose(Catalog.new([year]), "year", missing: "year")
  expect alone.parts == [:literal("n.d.")]
  expect reasons(alone) == [
    "year was requested, but isn't available",
    "chose \"{year}\" (exact)",
    "dropped a section that needs year, and used its fallback",
  ]

  titled = choose(Catalog.new([year]), "year title", missing: "year")
  expect worded(titled) == "Tide Tables"
  expect titled.reasons == [:unavailable("year"), :no_pattern("title")]

  expect choose(Catalog.new([year]), "").parts.is_empty()
  expect choose(Catalog.new([year]), "").reasons is [:chose(_), :dropped(_)]
  expect worded(choose(Catalog.new([year, "undated"]), "year", missing: "year")) == "n.d."
  expect worded(choose(Catalog.new([year, "undated"]), "")) == "undated"
}

test "a mistake with a section refuses the catalog" {
  expect Catalog.new([cite, `{[}{a:long}`]) fails NotationError {
    source: `{[}{a:long}`,
    mistake: :unclosed_section,
  }
}

test "plain brackets are text" {
  catalog = Catalog.new([`{title:long} [{medium:long}]`])
  expect worded(choose(catalog, "title medium")) == "Tide Tables [Map]"
  expect choose(catalog, "title medium", missing: "medium").reasons
    == [:unavailable("medium"), :no_pattern("title")]
}

test "dropped sections come after the runner-up, and before the widths" {
  choice = choose(Catalog.new([`{title:short}{[} {year:numeric}{]}`, `{title:narrow}`]), "title")
  expect choice.reasons is [:chose(_), :runner_up(_), :dropped(_), :adjusted(_)]
}

test "a join takes a trimmed pattern as one piece, by the fields that it kept" {
  joins: List<Text> = [`{month} at {hour|minute}`]
  catalog = Catalog.new([time], joins)
  expect worded(choose(catalog, "month hour minute")) == "January at 9:05"
  expect worded(choose(catalog, "month hour minute second")) == "9:05:07 January"
}

test "a join has no marks" {
  expect choose(Catalog.new([], [`{[} and {]}`]), "] [").text() == `{[:long} and {]:long}`
  expect Catalog.new([], [`{a}{|}{b}`]) fails NotationError { mistake: :bad_field_name(""), .. }
}

test "only the first chosen pattern shows a fallback for a field, whatever their words" {
  patterns: List<Text> = [
    `{title:long}{[} {year:numeric}{|} n.d.{]}`,
    `{family:long}{[} {year:numeric}{|} undated{]}`,
  ]
  catalog = Catalog.new(patterns)
  expect worded(choose(catalog, "title family year", missing: "year")) == "Tide Tables n.d. Okafor"
}

test "the citation in README.md reads as it says" {
  pattern = cite.trim_suffix(`{[} {publisher:long}.{]}`)
  fields = "family given year title"
  catalog = Catalog.new([pattern])
  expect worded(choose(catalog, fields)) == "Okafor, A. (1998). Tide Tables."
  expect worded(choose(catalog, fields, missing: "given")) == "Okafor (1998). Tide Tables."
  expect worded(choose(catalog, fields, missing: "year")) == "Okafor, A. (n.d.). Tide Tables."
  expect worded(choose(catalog, "family title")) == "Okafor. Tide Tables."
  expect worded(choose(catalog, "family given title")) == "Okafor, A.. Tide Tables."
}

test "punctuation dangles only if it's placed against the advice in README.md" {
  (field, good, bad, dangling) = each(
    (
      "family",
      `{family:long}{[}, {given:narrow}{]}`,
      `{family:long}, {[}{given:narrow}{]}`,
      "Okafor, ",
    ),
    (
      "family",
      `{[}{given:narrow} {]}{family:long}`,
      `{[}{given:narrow}{]} {family:long}`,
      " Okafor",
    ),
    (
      "title",
      `{title:long}{[} ({year:numeric}){]}`,
      `{title:long} ({[}{year:numeric}{]})`,
      "Tide Tables ()",
    ),
    (
      "year",
      `{[}{title:long}{[}, {year:numeric}{]}{]}`,
      `{[}{title:long}{]}{[}, {year:numeric}{]}`,
      ", 1998",
    ),
  )

  expect worded(choose(Catalog.new([good]), field)) == example(field).0
  expect worded(choose(Catalog.new([bad]), field)) == dangling
}
