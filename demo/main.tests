import system { FakeLog, FakeStdout }

test "each record is worded for the fields that it has" {
  var stdout = FakeStdout.new()
  code = with Console = edit stdout, Log = FakeLog.new() { main() }
  printed = stdout.out.utf8_lossy()
  expect code == 0
  expect printed.lines().filter(line => not line.starts_with("  - ")) == [
    "January 2027",
    "January 8, 2027",
    "Fri, January 8, 2027 at 9:05",
    "12 Alder Way Apt 4, Salem, OR 97301",
    "Alder Way, Salem, OR",
    "Okafor, A. (1998). Tide Tables. Gull Press.",
    "Okafor, A. (n.d.). Tide Tables.",
    "Tide Tables (1998). Gull Press.",
  ]
}

// Shows each of the fields by its name.
fn worded(catalog: Catalog, fields: [Text]) -> Text {
  requested = Map.of(fields, field => (copy field, Width.long))
  catalog.choose(requested, Set.of(fields)).render((field, _) => field)
}

test "a date without a year isn't split by the time" {
  expect worded(dates(), ["weekday", "month", "day", "hour", "minute"])
    == "weekday, month day at hour:minute"
}

test "a publisher doesn't come between the author and the title" {
  expect worded(citations(), ["family", "title", "publisher"]) == "family. title publisher."
}
