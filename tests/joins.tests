// How pieces are put together, by joins and by the separator.
import fieldpatterns { Catalog, Choice }
import ./helpers { choose, dates, worded }

const time = `{hour:numeric}:{minute:padded!}`
const date_at_time = `{month|day|year} at {hour|minute}`

fn joins_named(choice: Choice) -> List<Text> {
  choice.reasons.filter_map(reason => if reason is :joined(source) { copy source } else { none })
}

test "leftovers are attached where their joins put them" {
  choice = choose(
    dates(),
    "zone:short minute:padded hour:numeric weekday:long year:numeric month:long day:numeric",
  )
  expect choice.text()
    == `{weekday:long}, {month:long} {day:numeric}, {year:numeric}`
      + ` at {hour:numeric}:{minute:padded!} ({zone:short})`
  expect choice.reasons.count(reason => reason is :joined(_)) == 3
  expect not choice.reasons.has(:separated)
}

test "what no join fits follows the closest pattern, in the order requested" {
  choice = choose(dates(), "season:long era:short hour:numeric")
  expect choice.text() == `{hour:numeric} o'clock; {season:long}; {era:short}`
  expect choice.reasons is [:chose(_), :no_pattern("season"), :no_pattern("era"), :separated]
}

test "a join takes a trimmed pattern as one piece, by the fields that it kept" {
  clock = `{hour:numeric}{[}:{minute:padded!}{[}:{second:padded!}{]}{]}`
  catalog = Catalog.new([clock], [`{month} at {hour|minute}`])
  expect worded(choose(catalog, "month hour minute")) == "January at 9:05"
  expect worded(choose(catalog, "month hour minute second")) == "9:05:07 January"
}

test "a join with a star takes one piece at a time" {
  join = `{*}, {place|publisher}`
  choice = choose(Catalog.new([], [join]), "title place publisher")
  expect worded(choice) == "Tide Tables, Leith, Gull Press"
  expect joins_named(choice) == [join, join]
}

test "a join with a field on both sides takes one piece at a time" {
  join = `{a|b|c}, {a|b|c}`
  choice = choose(Catalog.new([], [join]), "a b c")
  expect worded(choice) == "A, B, C"
  expect joins_named(choice) == [join, join]
}

test "a join has a reason for each time that it's used" {
  choice = choose(Catalog.new([], [`{*}, {*}`]), "a:long b:long c:long d:long")
  expect choice.text() == `{a:long}, {b:long}, {c:long}, {d:long}`
  expect choice.reasons.count(reason => reason == :joined(`{*}, {*}`)) == 3
}

// From here on, a join's sides list fields and share none, so each takes every piece that fits it.

test "a join leaves no part of a date stranded" {
  choice = choose(Catalog.new([time], [date_at_time]), "month day hour minute")
  expect worded(choice) == "January 8 at 9:05"
  expect choice.reasons[0] is :chose(winner) and winner.source == time
  expect choice.reasons[1..]
    == [:no_pattern("month"), :no_pattern("day"), :joined(date_at_time), :separated]
}

test "a side's pieces go in the order that it lists" {
  catalog = Catalog.new([time], [`{day|month|year} at {hour|minute}`])
  expect worded(choose(catalog, "month day hour minute")) == "8 January at 9:05"
}

test "both sides gather, and the join and the separator are each named once" {
  choice = choose(Catalog.new([], [date_at_time]), "month day hour minute")
  expect worded(choice) == "January 8 at 9 05"
  expect choice.reasons.filter(reason => reason is not :no_pattern(_))
    == [:joined(date_at_time), :separated]
}

test "patterns and bare slots are gathered alike, with the catalog's separator" {
  catalog = Catalog.new(
    [`Apt {unit:numeric}`, `{city:long}, {state:short!}`],
    [`{street|unit} / {city|state|zip}`],
    separator: ", ",
  )

  expect worded(choose(catalog, "zip street unit city state"))
    == "Alder Way, Apt 4 / Salem, OR, 97301"
}

test "a later join takes what was gathered as one piece" {
  choice = choose(Catalog.new([time], [date_at_time, `{*} ({zone})`]), "zone month day hour minute")
  expect worded(choice) == "January 8 at 9:05 (UTC)"
  expect choice.reasons.last_items(3)
    == [:joined(date_at_time), :joined(`{*} ({zone})`), :separated]
}

test "what was gathered takes the place of its earliest piece" {
  choice = choose(Catalog.new([], [date_at_time]), "day zone hour month")
  expect worded(choice) == "January 8 at 9 UTC"
  expect choice.reasons.count(reason => reason == :separated) == 1
}

test "a join gathers nothing unless both sides have a piece" {
  choice = choose(Catalog.new([], [date_at_time]), "day month")
  expect worded(choice) == "8 January"
  expect joins_named(choice).is_empty()
}

test "a piece of several fields goes by the one that's listed first, and isn't reordered" {
  catalog = Catalog.new([`{year:numeric}-{month:long}`], [date_at_time])
  expect worded(choose(catalog, "day year month hour")) == "1998-January 8 at 9"
}

test "a name that's listed twice counts at its first place" {
  catalog = Catalog.new([], [`{day|month|day} at {hour}`])
  expect worded(choose(catalog, "month day hour")) == "8 January at 9"
}

test "an empty separator adds no literal to a side, but still gives its reason" {
  choice = choose(Catalog.new([], [date_at_time], separator: ""), "month day hour")
  expect choice.parts is [:slot(_), :slot(_), :literal(" at "), :slot(_)]
  expect choice.reasons.last() == :separated
}

test "an inner join is used only if it comes before the one that gathers" {
  inner = `{month}/{day}`
  fields = "month day hour"
  expect worded(choose(Catalog.new([], [inner, date_at_time]), fields)) == "January/8 at 9"
  expect worded(choose(Catalog.new([], [date_at_time, inner]), fields)) == "January 8 at 9"
}

test "a pattern without slots isn't joined to itself" {
  choice = choose(Catalog.new(["undated"], [date_at_time]), "")
  expect worded(choice) == "undated"
  expect choice.reasons is [:chose(_)]
}

fn dates_with_one_join() -> Catalog {
  Catalog.new(
    [`{month:short} {day:numeric}, {year:numeric}`, `{month:long} {year:numeric}`, time],
    [date_at_time],
  )
}

test "without a time the join isn't used, so a bare year and day stay as requested" {
  expect worded(choose(dates_with_one_join(), "year day")) == "1998 8"
}

test "one join keeps a date before its time, whatever is missing" {
  (date_fields, date) = each(
    ("", ""),
    ("year", "1998"),
    ("month", "January"),
    ("day", "8"),
    ("year month", "January 1998"),
    ("year day", "8 1998"),
    ("month day", "January 8"),
    ("year month day", "January 8, 1998"),
  )

  (time_fields, clock) = each(("hour", "9"), ("minute", "05"), ("hour minute", "9:05"))
  expect worded(choose(dates_with_one_join(), "{date_fields} {time_fields}"))
    == if date.is_empty() { clock } else { "{date} at {clock}" }
}
