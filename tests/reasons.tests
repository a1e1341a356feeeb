// The order and the wording of the reasons. Those about one feature are tested with that feature.
import fieldpatterns { Catalog }
import ./helpers { choose, dates, reasons }

test "each unavailable field has a reason, in the order requested" {
  choice =
    choose(dates(), "zone:short hour:numeric era:long minute:padded", missing: "era minute zone")
  expect choice.reasons
    is [:unavailable("zone"), :unavailable("era"), :unavailable("minute"), :chose(_)]
}

test "dropped sections come after the runner-up, and before the widths" {
  choice = choose(Catalog.new([`{title:short}{[} {year:numeric}{]}`, `{title:narrow}`]), "title")
  expect choice.reasons is [:chose(_), :runner_up(_), :dropped(_), :adjusted(_)]
}

test "a reason says whether a pattern was exact, near or partial" {
  expect choose(dates(), "hour:numeric").reasons[0].text()
    == `chose "{hour:numeric} o'clock" (exact)`
  expect choose(dates(), "hour:padded").reasons[0].text()
    == `chose "{hour:numeric} o'clock" (near, penalty 1)`
  expect choose(dates(), "hour:padded era:long").reasons[0].text()
    == `chose "{hour:numeric} o'clock" (1 field left over, penalty 101)`
}

test "the reasons read as sentences" {
  request = "year:numeric month:long day:numeric hour:numeric minute:numeric zone:short era:long second:padded"
  expect reasons(choose(dates(), request, missing: "second")) == [
    "second was requested, but isn't available",
    `chose "{month:short} {day:numeric}, {year:numeric}" (4 fields left over, penalty 401)`,
    `the runner-up was "{month:numeric}/{day:numeric}/{year:numeric}" (4 fields left over, penalty 424)`,
    "adjusted month from short to long",
    `chose "{hour:numeric}:{minute:padded!}" (2 fields left over, penalty 211)`,
    `the runner-up was "{hour:numeric} o'clock" (3 fields left over, penalty 300)`,
    "minute is locked as padded, so isn't numeric",
    "no pattern could show zone, so it's a bare slot",
    "no pattern could show era, so it's a bare slot",
    `joined two pieces with "{hour|minute} ({zone})"`,
    `joined two pieces with "{weekday|year|month|day} at {hour|minute|zone}"`,
    "used the separator where no join fitted",
  ]
}
