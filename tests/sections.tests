// Patterns with optional sections.
import fieldpatterns { Catalog, Choice, DroppedSection, NotationError, Width }

const cite = `{family:long}{[}, {given:narrow!}{]}{[} ({year:numeric}){|} (n.d.){]}.{[} {title:long}.{]}{[} {publisher:long}.{]}`
const time = `{hour:numeric}{[}:{minute:padded!}{[}:{second:padded!}{]}{]}`

// Each field's value, and the width that it's requested in.
table example(field: Str) -> (Str, Width) {
  "family"    => ("Okafor", :long)
  "given"     => ("A.", :narrow)
  "year"      => ("1998", :numeric)
  "title"     => ("Tide Tables", :long)
  "publisher" => ("Gull Press", :long)
  "month"     => ("May", :long)
  "medium"    => ("Map", :long)
  "hour"      => ("9", :numeric)
  "minute"    => ("05", :padded)
  "second"    => ("07", :numeric)
  else        => ("?", :long)
}

// The fields are requested in the order written, and all are available but for `absent`.
fn choose(patterns: [Text], fields: Str, absent: Str = "", joins: [Text] = []) -> Choice {
  requested = Map.of(fields.words().list(), field => ("{field}", example(field).1))
  available = Set.of(requested.keys().filter(field => not absent.words().has(field)))
  Catalog.new(patterns, joins).choose(requested, available)
}

fn worded(choice: Choice) -> Text { choice.render((field, _) => example(field).0) }

// Leaves out the reasons about unavailable fields.
fn reasons(choice: Choice) -> List<Text> {
  choice.reasons.filter(reason => reason is not :unavailable(_)).map(reason => "{reason}")
}

test "one citation pattern is exact whichever field is missing" {
  (absent, wording, dropped) = each(
    ("", "Okafor, A. (1998). Tide Tables. Gull Press.", ""),
    ("given", "Okafor (1998). Tide Tables. Gull Press.", "given"),
    ("title", "Okafor, A. (1998). Gull Press.", "title"),
    ("year", "Okafor, A. (n.d.). Tide Tables. Gull Press.", "year, and used its fallback"),
  )

  choice = choose([cite], "family given year title publisher", absent)
  var expected: List<Text> = ["chose \"{cite}\" (exact)"]
  if not dropped.is_empty() { expected.push("dropped a section that needs {dropped}") }
  expect worded(choice) == wording
  expect reasons(choice) == expected
}

test "no fallback is shown for a field that wasn't requested" {
  choice = choose([cite], "family title")
  expect worded(choice) == "Okafor. Tide Tables."
  expect choice.text() == `{family:long}. {title:long}.`
  expect reasons(choice) == [
    "chose \"{cite}\" (exact)",
    "dropped a section that needs given",
    "dropped a section that needs year",
    "dropped a section that needs publisher",
  ]
}

test "a kept section's lock holds, and is charged for" {
  choice = choose([time], "hour minute second")
  expect worded(choice) == "9:05:07"
  expect reasons(choice)
    == ["chose \"{time}\" (near, penalty 11)", "second is locked as padded, so isn't numeric"]
}

test "a dropped slot's width and lock have no effect" {
  choice = choose([time], "hour minute second", absent: "second")
  expect worded(choice) == "9:05"
  expect reasons(choice) == ["chose \"{time}\" (exact)", "dropped a section that needs second"]
}

test "an inner section goes with the one around it, and its field is left over" {
  choice = choose([time], "hour minute second", absent: "minute")
  expect choice.text() == `{hour:numeric} {second:numeric}`
  expect reasons(choice) == [
    "chose \"{time}\" (1 field left over, penalty 100)",
    "dropped a section that needs minute",
    "no pattern could show second, so it's a bare slot",
    "used the separator where no join fitted",
  ]
}

test "a section of two fields falls back only if neither is shown" {
  dated = `{title:long}{[} ({month:long} {year:numeric}){|} (n.d.){]}`
  neither = choose([dated], "title month year", absent: "month year")
  expect worded(neither) == "Tide Tables (n.d.)"
  expect reasons(neither)[1..]
    == ["dropped a section that needs month, year, and used its fallback"]
  expect neither.reasons.last()
    == :dropped(DroppedSection { needs: ["month", "year"], used_fallback: true })

  one = choose([dated], "title month year", absent: "month")
  expect worded(one) == "Tide Tables 1998"
  expect reasons(one)[1..] == [
    "dropped a section that needs month",
    "no pattern could show year, so it's a bare slot",
    "used the separator where no join fitted",
  ]
}

test "no fallback is shown for a field that an earlier pattern placed" {
  first = `{title:long} ({year:numeric}).`
  second = `{family:long}{[} ({year:numeric}){|} (n.d.){]}.`
  choice = choose([first, second], "title year family")
  expect worded(choice) == "Tide Tables (1998). Okafor."
  expect reasons(choice) == [
    "chose \"{first}\" (1 field left over, penalty 100)",
    "the runner-up was \"{second}\" (1 field left over, penalty 100)",
    "chose \"{second}\" (exact)",
    "dropped a section that needs year",
    "used the separator where no join fitted",
  ]
}

test "a pattern that dropped no section wins a tie, but only a tie" {
  first = `{family:long}{[}, {given:long}{]}`
  choice = choose([first, `by {family:long}`], "family")
  expect worded(choice) == "by Okafor"
  expect reasons(choice)
    == [`chose "by {family:long}" (exact)`, "the runner-up was \"{first}\" (exact)"]
  expect worded(choose([first, `by {family:short}`], "family")) == "Okafor"
}

test "a pattern with no slots left is used only when there's nothing to show" {
  year = `{[}{year:numeric}{|}n.d.{]}`
  alone = choose([year], "year", absent: "year")
  expect alone.parts == [:literal("n.d.")]
  expect reasons(alone)
    == ["chose \"{year}\" (exact)", "dropped a section that needs year, and used its fallback"]

  titled = choose([year], "year title", absent: "year")
  expect worded(titled) == "Tide Tables"
  expect titled.reasons == [:unavailable("year"), :no_pattern("title")]

  expect choose([year], "").parts.is_empty()
  expect choose([year], "").reasons is [:chose(_), :dropped(_)]
  expect worded(choose([year, "undated"], "year", absent: "year")) == "n.d."
  expect worded(choose([year, "undated"], "")) == "undated"
}

test "a mistake with a section refuses the catalog" {
  expect Catalog.new([cite, `{[}{a:long}`]) fails NotationError {
    source: `{[}{a:long}`,
    mistake: :unclosed_section,
  }
}

test "plain brackets are text" {
  expect worded(choose([`{title:long} [{medium:long}]`], "title medium")) == "Tide Tables [Map]"
  expect choose([`{title:long} [{medium:long}]`], "title medium", absent: "medium").reasons
    == [:unavailable("medium"), :no_pattern("title")]
}

test "dropped sections come after the runner-up, and before the widths" {
  choice = choose([`{title:short}{[} {year:numeric}{]}`, `{title:narrow}`], "title")
  expect choice.reasons is [:chose(_), :runner_up(_), :dropped(_), :adjusted(_)]
}

test "a join takes a trimmed pattern as one piece, by the fields that it kept" {
  joins: List<Text> = [`{month} at {hour|minute}`]
  expect worded(choose([time], "month hour minute", joins: joins)) == "May at 9:05"
  expect worded(choose([time], "month hour minute second", joins: joins)) == "9:05:07 May"
}

test "a join has no marks" {
  expect choose([], "] [", joins: [`{[} and {]}`]).text() == `{[:long} and {]:long}`
  expect Catalog.new([], [`{a}{|}{b}`]) fails NotationError { mistake: :bad_field_name(""), .. }
}

test "only the first chosen pattern shows a fallback for a field, whatever their words" {
  patterns: List<Text> = [
    `{title:long}{[} {year:numeric}{|} n.d.{]}`,
    `{family:long}{[} {year:numeric}{|} undated{]}`,
  ]
  expect worded(choose(patterns, "title family year", absent: "year")) == "Tide Tables n.d. Okafor"
}

test "the citation in README.md reads as it says" {
  pattern = cite.trim_suffix(`{[} {publisher:long}.{]}`)
  fields = "family given year title"
  expect worded(choose([pattern], fields)) == "Okafor, A. (1998). Tide Tables."
  expect worded(choose([pattern], fields, absent: "given")) == "Okafor (1998). Tide Tables."
  expect worded(choose([pattern], fields, absent: "year")) == "Okafor, A. (n.d.). Tide Tables."
  expect worded(choose([pattern], "family title")) == "Okafor. Tide Tables."
  expect worded(choose([pattern], "family given title")) == "Okafor, A.. Tide Tables."
}

test "punctuation dangles only if it's placed against the advice in README.md" {
  (field, good, bad, dangling) = each(
    (
      "family",
      `{family:long}{[}, {given:narrow}{]}`,
      `{family:long}, {[}{given:narrow}{]}`,
      "Okafor, ",
    ),
    (
      "family",
      `{[}{given:narrow} {]}{family:long}`,
      `{[}{given:narrow}{]} {family:long}`,
      " Okafor",
    ),
    (
      "title",
      `{title:long}{[} ({year:numeric}){]}`,
      `{title:long} ({[}{year:numeric}{]})`,
      "Tide Tables ()",
    ),
    (
      "year",
      `{[}{title:long}{[}, {year:numeric}{]}{]}`,
      `{[}{title:long}{]}{[}, {year:numeric}{]}`,
      ", 1998",
    ),
  )

  expect worded(choose([good], field)) == example(field).0
  expect worded(choose([bad], field)) == dangling
}
