// Fields that are only available up to some width.
import fieldpatterns { Catalog, Choice, LimitedField, WideLock, Width }

const names: List<Text> = [`{given:long} {family:long}`, `{family:long}, {given:narrow}`]
const only_an_initial = "given was requested as long, but is only available up to narrow"

// Reads widths that are written as "month:long day:numeric".
fn widths(written: Str) -> Map<Text, Width> {
  Map.of(written.words().list(), word => {
    (field, width) = word.cut(':')
    ("{field}", Width.from_name(width else "") else panic("the test has a bad width"))
  })
}

// All of the request is available but for `absent`.
fn choose(
  patterns: [Text],
  limits: Str,
  request: Str = "given:long family:long",
  absent: Str = "",
) -> Choice {
  requested = widths(request)
  available = Set.of(requested.keys().filter(field => not absent.words().has(field)))
  Catalog.new(patterns).choose(requested, available, widths(limits))
}

fn reasons(choice: Choice) -> List<Text> { choice.reasons.map(reason => "{reason}") }

test "a limit makes the pattern for initials exact" {
  choice = choose(names, "given:narrow")
  expect choice.text() == `{family:long}, {given:narrow}`
  expect reasons(choice) == [
    only_an_initial,
    `chose "{family:long}, {given:narrow}" (exact)`,
    `the runner-up was "{given:long} {family:long}" (near, penalty 2)`,
  ]

  expect reasons(choose(names, ""))[0] == `chose "{given:long} {family:long}" (exact)`
}

test "a slot is adjusted to its limit" {
  choice = choose([`{given:long} {family:long}`], "given:narrow")
  expect choice.text() == `{given:narrow} {family:long}`
  expect reasons(choice) == [
    only_an_initial,
    `chose "{given:long} {family:long}" (near, penalty 2)`,
    "adjusted given from long to narrow",
  ]
}

test "penalties are measured from the limit" {
  choice = choose(
    [`{month:long} {year:numeric}`, `{month:numeric}/{year:numeric}`],
    "month:padded",
    "month:long year:numeric",
  )
  expect choice.text() == `{month:padded}/{year:numeric}`
  expect reasons(choice) == [
    "month was requested as long, but is only available up to padded",
    `chose "{month:numeric}/{year:numeric}" (near, penalty 1)`,
    `the runner-up was "{month:long} {year:numeric}" (near, penalty 23)`,
    "adjusted month from numeric to padded",
  ]
}

test "bare slots take their limits, whose reasons follow the unavailable fields as requested" {
  choice = choose([], "state:short given:narrow", "given:long year:numeric state:long", "year")
  expect choice.text() == `{given:narrow} {state:short}`
  expect reasons(choice) == [
    "year was requested, but isn't available",
    only_an_initial,
    "state was requested as long, but is only available up to short",
    "no pattern could show given, so it's a bare slot",
    "no pattern could show state, so it's a bare slot",
    "used the separator where no join fitted",
  ]
}

test "a limit drops no section" {
  choice = choose([`{family:long}{[}, {given:long}{]}`], "given:narrow")
  expect choice.text() == `{family:long}, {given:narrow}`
  expect reasons(choice) == [
    only_an_initial,
    `chose "{family:long}{[}, {given:long}{]}" (near, penalty 2)`,
    "adjusted given from long to narrow",
  ]
}

test "a field that's requested at or below its limit gets no reason" {
  choice = choose(names, each("given:short", "given:narrow"), "given:narrow family:long")
  expect choice.text() == `{family:long}, {given:narrow}`
  expect reasons(choice) == [
    `chose "{family:long}, {given:narrow}" (exact)`,
    `the runner-up was "{given:long} {family:long}" (near, penalty 2)`,
  ]
}

test "a limit is ignored for a field that isn't both requested and available" {
  (request, fields) = each(("given:long family:long", "family"), ("family:long", "given family"))
  available = Set.of(fields.words().map(field => "{field}"))
  choice = Catalog.new(names).choose(widths(request), available, widths("given:narrow"))
  expect choice.text() == `{family:long}`
  expect choice.reasons.last() == :no_pattern("family")
  expect choice == Catalog.new(names).choose(widths(request), available)
}

test "a caller can match on the reason for a limit" {
  expect choose(names, "given:narrow").reasons[0]
    is :limited(LimitedField { field: "given", requested: :long, limit: :narrow })
}

test "a pattern that locks a field wider than its limit is passed over, and isn't a runner-up" {
  choice =
    choose([`{given:short!} {family:long}`, `{family:numeric}/{given:numeric}`], "given:narrow")
  expect choice.text() == `{family:long}/{given:narrow}`
  expect choice.reasons is [:limited(_), :passed_over(_), :chose(_), :adjusted(_), :adjusted(_)]
}

test "a lock that's too wide isn't used even if nothing else covers everything" {
  request = each("given:long family:long", "given:narrow family:long")
  choice = choose([`{family:long}, {given:long!}`, `<{family:long}>`], "given:narrow", request)
  expect choice.text() == `<{family:long}> {given:narrow}`
}

test "a lock that's too wide isn't used for a leftover" {
  choice = choose([`<{family:long}>`, `({given:long!})`], "given:narrow")
  expect choice.text() == `<{family:long}> {given:narrow}`
}

test "a lock at or below its limit is kept, whatever was requested" {
  expect choose([`{given:narrow!}`], "given:narrow", "given:long").reasons[1].text()
    == `chose "{given:narrow!}" (exact)`
  expect choose([`{given:short!}`], "given:short", "given:narrow").text() == `{given:short!}`

  choice = choose([`{given:narrow!}`], "given:short", "given:long")
  expect choice.text() == `{given:narrow!}`
  expect reasons(choice).last() == "given is locked as narrow, so isn't short"
}

test "a lock that's too wide counts in a kept section, and not in a dropped one" {
  pattern = `<{family:long}{[}, {given:long!} {middle:long}{|} et al.{]}>`
  request = "family:long given:long middle:long"
  expect choose([pattern], "given:narrow", request).text()
    == `{family:long} {given:narrow} {middle:long}`
  expect choose([pattern], "given:narrow", request, absent: "middle").text()
    == `<{family:long}> {given:narrow}`
}

const locked = `{family:long}{[}, {given:long!}{]}.`

const lock_reason =
  `passed over "{family:long}{[}, {given:long!}{]}.", as it locks given wider than narrow`

test "a reason names the pattern that a lock ruled out" {
  choice = choose([locked], "given:narrow", "family:long given:long")
  expect choice.text() == `{family:long} {given:narrow}`
  expect reasons(choice) == [
    only_an_initial,
    lock_reason,
    "no pattern could show family, so it's a bare slot",
    "no pattern could show given, so it's a bare slot",
    "used the separator where no join fitted",
  ]
}

test "a lock in a dropped section gets no reason" {
  choice = choose([locked], "given:narrow", "family:long given:long", absent: "given")
  expect choice.text() == `{family:long}.`
  expect reasons(choice) == [
    "given was requested, but isn't available",
    "chose \"{locked}\" (exact)",
    "dropped a section that needs given",
  ]
}

test "a lock gets a reason whatever is chosen, unless its pattern has an unwanted field" {
  choice = choose(
    [locked, `{given:long!} {title:long}`, `{family:long}, {given:narrow}`],
    "given:narrow",
    "family:long given:long",
  )
  expect choice.text() == `{family:long}, {given:narrow}`
  expect reasons(choice)
    == [only_an_initial, lock_reason, `chose "{family:long}, {given:narrow}" (exact)`]
}

test "each pattern's reason names its first lock that's too wide, in the order listed" {
  first = `{[}{title:long!} {]}{family:short!} {given:long!}`
  choice = choose(
    [first, `{given:short!}`],
    "given:narrow family:padded title:narrow",
    "given:narrow family:numeric",
  )
  expect choice.reasons[..3] == [
    :passed_over(WideLock { source: first, field: "family", limit: :padded }),
    :passed_over(WideLock { source: `{given:short!}`, field: "given", limit: :narrow }),
    :no_pattern("given"),
  ]
}

test "a pattern that's passed over keeps its reason if it's chosen in a later round" {
  choice = choose([locked, `<{given:narrow}>`], "given:narrow")
  expect choice.text() == `<{given:narrow}> {family:long}.`
  expect choice.reasons
    is [:limited(_), :passed_over(_), :chose(_), :chose(_), :dropped(_), :separated]
}
