// The order and the wording of the reasons. Those about one feature are tested with that feature.
import fieldpatterns { Catalog }
import ./helpers { choose, dates, reasons }

test "each unavailable field has a reason, in the order requested" {
  choice =
    choose(dates(), "zone:short hour:numeric era:long minute:padded", missing: "era minute zone")
  expect choice.reasons
    is [:unavailable("zone"), :unavailable("era"), :unavailable("minute"), :chose(_)]
}

test "dropped sections come after the runner-up, and before the widths" {
  choice = choose(Catalog.new([`{title:short}{[} {year:numeric}{]}`, `{title:narrow}`]), "title")
  expect choice.reasons is [:chose(_), :runner_up(_), :dropped(_), :adjusted(_)]
}

test "a reason says whether a pattern was exact, near or partial" {
  expect choose(dates(), "hour:numeric").reasons[0].text()
    == `chose "{hour:numeric} o'clock" (exact)`
  expect choose(dates(), "hour:padded").reasons[0].text()
    == `chose "{hour:numeric} o'clock" (near, penalty 1)`
  expect choose(dates(), "hour:padded era:long").reasons[0].text()
    == `chose "{hour:numeric} o'clock" (1 field left over, penalty 101)`
}

test "the reasons read as sentences" {
  request = "year:numeric month:long day:numeric hour:numeric minute:numeric zone:short era:long second:padded"
  expect reasons(choose(dates(), request, missing: "second")) == [
    "second was requested, but isn't available",
    `chose "{month:short} {day:numeric}, {year:numeric}" (4 fields left over, penalty 401)`,
    `the runner-up was "{month:numeric}/{day:numeric}/{year:numeric}" (4 fields left over, penalty 424)`,
    "adjusted month from short to long",
    `chose "{hour:numeric}:{minute:padded!}" (2 fields left over, penalty 211)`,
    `the runner-up was "{hour:numeric} o'clock" (3 fields left over, penalty 300)`,
    "minute is locked as padded, so isn't numeric",
    "no pattern could show zone, so it's a bare slot",
    "no pattern could show era, so it's a bare slot",
    `joined two pieces with "{hour|minute} ({zone})"`,
    `joined two pieces with "{weekday|year|month|day} at {hour|minute|zone}"`,
    "used the separator where no join fitted",
  ]
}

test "every kind of reason comes in its place" {
  too_wide = `{given:long!} {family:long}`
  closest = `{family:short}, {given:numeric!}{[} ({year:numeric}){|} (n.d.){]}`
  catalog = Catalog.new([too_wide, closest, `{family:long}`], [`{family|given}: {title}`])
  choice =
    choose(catalog, "family given:long year title place", missing: "year", limits: "given:narrow")
  expect choice.text() == `{family:long}, {given:numeric!} (n.d.): {title:long} {place:long}`
  expect reasons(choice) == [
    "year was requested, but isn't available",
    "given was requested as long, but is only available up to narrow",
    "passed over \"{too_wide}\", as it locks given wider than narrow",
    "chose \"{closest}\" (2 fields left over, penalty 233)",
    `the runner-up was "{family:long}" (3 fields left over, penalty 300)`,
    "dropped a section that needs year, and used its fallback",
    "adjusted family from short to long",
    "given is locked as numeric, so isn't narrow",
    "no pattern could show title, so it's a bare slot",
    "no pattern could show place, so it's a bare slot",
    `joined two pieces with "{family|given}: {title}"`,
    "used the separator where no join fitted",
  ]
}

test "a name that no pattern can hold is encoded in the text, but not in the reasons" {
  choice = choose(Catalog.new([]), "dc:title:long", limits: "dc:title:short")
  expect choice.text() == `{!dc%3Atitle:short}`
  expect reasons(choice) == [
    "dc:title was requested as long, but is only available up to short",
    "no pattern could show dc:title, so it's a bare slot",
  ]
}

test "no reason names a field that's misspelled in a join or a limit" {
  choice = choose(Catalog.new([], [`{mnth} of {year}`]), "month year", limits: "mnth:numeric")
  expect choice.text() == `{month:long} {year:numeric}`
  expect choice.reasons == [:no_pattern("month"), :no_pattern("year"), :separated]
}
