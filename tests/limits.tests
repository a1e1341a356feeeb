// Fields that are only available up to some width.
import fieldpatterns { Catalog, LimitedField, WideLock }
import ./helpers { choose, reasons, widths }

const names: List<Text> = [`{given:long} {family:long}`, `{family:long}, {given:narrow}`]
const both_long = "given:long family:long"
const only_an_initial = "given was requested as long, but is only available up to narrow"

test "a limit makes the pattern for initials exact" {
  catalog = Catalog.new(names)
  choice = choose(catalog, both_long, limits: "given:narrow")
  expect choice.text() == `{family:long}, {given:narrow}`
  expect reasons(choice) == [
    only_an_initial,
    `chose "{family:long}, {given:narrow}" (exact)`,
    `the runner-up was "{given:long} {family:long}" (near, penalty 2)`,
  ]

  expect reasons(choose(catalog, both_long))[0] == `chose "{given:long} {family:long}" (exact)`
}

test "a slot is adjusted to its limit" {
  choice = choose(Catalog.new([`{given:long} {family:long}`]), both_long, limits: "given:narrow")
  expect choice.text() == `{given:narrow} {family:long}`
  expect reasons(choice) == [
    only_an_initial,
    `chose "{given:long} {family:long}" (near, penalty 2)`,
    "adjusted given from long to narrow",
  ]
}

test "penalties are measured from the limit" {
  catalog = Catalog.new([`{month:long} {year:numeric}`, `{month:numeric}/{year:numeric}`])
  choice = choose(catalog, "month:long year:numeric", limits: "month:padded")
  expect choice.text() == `{month:padded}/{year:numeric}`
  expect reasons(choice) == [
    "month was requested as long, but is only available up to padded",
    `chose "{month:numeric}/{year:numeric}" (near, penalty 1)`,
    `the runner-up was "{month:long} {year:numeric}" (near, penalty 23)`,
    "adjusted month from numeric to padded",
  ]
}

test "bare slots take their limits, whose reasons follow the unavailable fields as requested" {
  catalog = Catalog.new([])
  choice = choose(
    catalog,
    "given:long year:numeric state:long",
    missing: "year",
    limits: "state:short given:narrow",
  )
  expect choice.text() == `{given:narrow} {state:short}`
  expect reasons(choice) == [
    "year was requested, but isn't available",
    only_an_initial,
    "state was requested as long, but is only available up to short",
    "no pattern could show given, so it's a bare slot",
    "no pattern could show state, so it's a bare slot",
    "used the separator where no join fitted",
  ]
}

test "a limit drops no section" {
  catalog = Catalog.new([`{family:long}{[}, {given:long}{]}`])
  choice = choose(catalog, both_long, limits: "given:narrow")
  expect choice.text() == `{family:long}, {given:narrow}`
  expect reasons(choice) == [
    only_an_initial,
    `chose "{family:long}{[}, {given:long}{]}" (near, penalty 2)`,
    "adjusted given from long to narrow",
  ]
}

test "a field that's requested at or below its limit gets no reason" {
  catalog = Catalog.new(names)
  choice = choose(catalog, "given:narrow family:long", limits: each("given:short", "given:narrow"))
  expect choice.text() == `{family:long}, {given:narrow}`
  expect reasons(choice) == [
    `chose "{family:long}, {given:narrow}" (exact)`,
    `the runner-up was "{given:long} {family:long}" (near, penalty 2)`,
  ]
}

test "a number is narrower than any word, so a limit of narrow leaves it alone" {
  choice = choose(Catalog.new([`{month:long}`]), "month:numeric", limits: "month:narrow")
  expect choice.text() == `{month:numeric}`
  expect reasons(choice)
    == [`chose "{month:long}" (near, penalty 24)`, "adjusted month from long to numeric"]
}

test "a limit is ignored for a field that isn't both requested and available" {
  (request, fields) = each(("given:long family:long", "family"), ("family:long", "given family"))
  available = Set.of(fields.words().map(field => "{field}"))
  catalog = Catalog.new(names)
  choice = catalog.choose(widths(request), available, widths("given:narrow"))
  expect choice.text() == `{family:long}`
  expect choice.reasons.last() == :no_pattern("family")
  expect choice == catalog.choose(widths(request), available)
}

test "a caller can match on the reason for a limit" {
  expect choose(Catalog.new(names), both_long, limits: "given:narrow").reasons[0]
    is :limited(LimitedField { field: "given", requested: :long, limit: :narrow })
}

test "a pattern that locks a field wider than its limit is passed over, and isn't a runner-up" {
  catalog = Catalog.new([`{given:short!} {family:long}`, `{family:numeric}/{given:numeric}`])
  choice = choose(catalog, both_long, limits: "given:narrow")
  expect choice.text() == `{family:long}/{given:narrow}`
  expect choice.reasons is [:limited(_), :passed_over(_), :chose(_), :adjusted(_), :adjusted(_)]
}

test "a lock that's too wide isn't used even if nothing else covers everything" {
  request = each("given:long family:long", "given:narrow family:long")
  catalog = Catalog.new([`{family:long}, {given:long!}`, `<{family:long}>`])
  choice = choose(catalog, request, limits: "given:narrow")
  expect choice.text() == `<{family:long}> {given:narrow}`
}

test "a lock that's too wide isn't used for a leftover" {
  catalog = Catalog.new([`<{family:long}>`, `({given:long!})`])
  choice = choose(catalog, both_long, limits: "given:narrow")
  expect choice.text() == `<{family:long}> {given:narrow}`
}

test "a lock at or below its limit is kept, whatever was requested" {
  expect choose(Catalog.new([`{given:narrow!}`]), "given:long", limits: "given:narrow").reasons[1]
      .text()
    == `chose "{given:narrow!}" (exact)`
  expect choose(Catalog.new([`{given:short!}`]), "given:narrow", limits: "given:short").text()
    == `{given:short!}`

  choice = choose(Catalog.new([`{given:narrow!}`]), "given:long", limits: "given:short")
  expect choice.text() == `{given:narrow!}`
  expect reasons(choice).last() == "given is locked as narrow, so isn't short"
}

test "a lock that's too wide counts in a kept section, and not in a dropped one" {
  pattern = `<{family:long}{[}, {given:long!} {middle:long}{|} et al.{]}>`
  request = "family:long given:long middle:long"
  catalog = Catalog.new([pattern])
  expect choose(catalog, request, limits: "given:narrow").text()
    == `{family:long} {given:narrow} {middle:long}`
  expect choose(catalog, request, missing: "middle", limits: "given:narrow").text()
    == `<{family:long}> {given:narrow}`
}

const locked = `{family:long}{[}, {given:long!}{]}.`

const lock_reason =
  `passed over "{family:long}{[}, {given:long!}{]}.", as it locks given wider than narrow`

test "a reason names the pattern that a lock ruled out" {
  choice = choose(Catalog.new([locked]), "family:long given:long", limits: "given:narrow")
  expect choice.text() == `{family:long} {given:narrow}`
  expect reasons(choice) == [
    only_an_initial,
    lock_reason,
    "no pattern could show family, so it's a bare slot",
    "no pattern could show given, so it's a bare slot",
    "used the separator where no join fitted",
  ]
}

test "a lock in a dropped section gets no reason" {
  catalog = Catalog.new([locked])
  choice = choose(catalog, "family:long given:long", missing: "given", limits: "given:narrow")
  expect choice.text() == `{family:long}.`
  expect reasons(choice) == [
    "given was requested, but isn't available",
    "chose \"{locked}\" (exact)",
    "dropped a section that needs given",
  ]
}

test "a lock gets a reason whatever is chosen, unless its pattern has an unwanted field" {
  catalog = Catalog.new([locked, `{given:long!} {title:long}`, `{family:long}, {given:narrow}`])
  choice = choose(catalog, "family:long given:long", limits: "given:narrow")
  expect choice.text() == `{family:long}, {given:narrow}`
  expect reasons(choice)
    == [only_an_initial, lock_reason, `chose "{family:long}, {given:narrow}" (exact)`]
}

test "each pattern's reason names its first lock that's too wide, in the order listed" {
  first = `{[}{title:long!} {]}{family:short!} {given:long!}`
  catalog = Catalog.new([first, `{given:short!}`])
  choice = choose(
    catalog,
    "given:narrow family:numeric",
    limits: "given:narrow family:padded title:narrow",
  )
  expect choice.reasons[..3] == [
    :passed_over(WideLock { source: first, field: "family", limit: :padded }),
    :passed_over(WideLock { source: `{given:short!}`, field: "given", limit: :narrow }),
    :no_pattern("given"),
  ]
}

test "a pattern that's listed twice is passed over twice" {
  catalog = Catalog.new([`{given:long!}`, `{given:long!}`])
  choice = choose(catalog, "given:long", limits: "given:narrow")
  passed_over = `passed over "{given:long!}", as it locks given wider than narrow`
  expect choice.text() == `{given:narrow}`
  expect reasons(choice) == [
    only_an_initial,
    passed_over,
    passed_over,
    "no pattern could show given, so it's a bare slot",
  ]
}

test "a pattern that's passed over keeps its reason if it's chosen in a later round" {
  choice = choose(Catalog.new([locked, `<{given:narrow}>`]), both_long, limits: "given:narrow")
  expect choice.text() == `<{given:narrow}> {family:long}.`
  expect choice.reasons
    is [:limited(_), :passed_over(_), :chose(_), :chose(_), :dropped(_), :separated]
}
