import system { FakeLog, FakeStdout }

test "each record is worded for the fields that it has" {
  var stdout = FakeStdout.new()
  code = with Console = edit stdout, Log = FakeLog.new() { main() }
  printed = stdout.out.utf8_lossy()
  expect code == 0
  expect printed.lines().filter(line => not line.starts_with("  - ")) == [
    "January 2027",
    "January 8, 2027",
    "Fri, January 8, 2027 at 9:05",
    "12 Alder Way Apt 4, Salem, OR 97301",
    "Alder Way, Salem, OR",
    "Okafor, A. (1998). Tide Tables. Gull Press.",
    "Okafor (1998). Tide Tables. Gull Press.",
    "Okafor, A. (n.d.). Tide Tables.",
    "Tide Tables (1998). Gull Press.",
  ]
}

fn choice_for(catalog: Catalog, fields: [Text]) -> fieldpatterns.Choice {
  catalog.choose(Map.of(fields, field => (copy field, Width.long)), Set.of(fields))
}

// Shows each of the fields by its name.
fn worded(catalog: Catalog, fields: [Text]) -> Text {
  choice_for(catalog, fields).render((field, _) => field)
}

test "a date without a year isn't split by the time" {
  expect worded(dates(), ["weekday", "month", "day", "hour", "minute"])
    == "weekday, month day at hour:minute"
}

test "a publisher doesn't come between the author and the title" {
  expect worded(citations(), ["family", "title", "publisher"]) == "family. title. publisher."
}

// A test that calls this runs once for each subset.
fn each_subset(fields: [Text]) -> List<Text> { fields.filter(_ => each(true, false)) }

fn shown_in_order(catalog: Catalog, fields: [Text]) -> List<Text> {
  choice_for(catalog, fields).parts
    .filter_map(part => if part is :slot(slot) { copy slot.field } else { none })
}

test "a date stays in order, whatever is missing" {
  fields = each_subset(["weekday", "month", "day", "year", "hour", "minute"])
  expect shown_in_order(dates(), fields) == fields
}

test "an address stays in order, whatever is missing" {
  fields = each_subset(["number", "street", "unit", "city", "state", "zip"])
  expect shown_in_order(addresses(), fields) == fields
}

test "a publisher comes last, whatever is missing" {
  fields = each_subset(["family", "given", "year", "title"]) + ["publisher"]
  expect shown_in_order(citations(), fields).last() == "publisher"
}

test "a citation with a name or a title is one pattern, in order, whatever else is missing" {
  fields = each_subset(["family", "given", "year", "title", "publisher"])
  if not fields.any(field => ["family", "given", "title"].has(field)) { return }
  expect not choice_for(citations(), fields).reasons.has(:separated)
  is_title_first = not fields.has("family") and not fields.has("given")
  expect shown_in_order(citations(), fields)
    == fields.sorted_by(field => not (is_title_first and field == "title"))
}
