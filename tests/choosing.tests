import fieldpatterns { Catalog, Choice, Mismatch, NotationError, Penalties, Slot }
import ./helpers { choose, reasons }

fn dates(penalties: Penalties = Penalties {}) -> Catalog {
  Catalog.new(
    [
      `{month:short} {day:numeric}, {year:numeric}`,
      `{month:numeric}/{day:numeric}/{year:numeric}`,
      `{month:long} {year:numeric}`,
      `{hour:numeric}:{minute:padded!}`,
      `{hour:numeric} o'clock`,
      "undated",
    ],
    joins: [
      `{hour|minute} ({zone})`,
      `{weekday}, {year|month|day}`,
      `{weekday|year|month|day} at {hour|minute|zone}`,
    ],
    separator: "; ",
    penalties: penalties,
  )
}

test "an exact pattern is returned as it was written" (penalties: Penalties) {
  choice = choose(dates(penalties), "year:numeric month:numeric day:numeric")
  expect choice.text() == `{month:numeric}/{day:numeric}/{year:numeric}`
  expect choice.reasons is [:chose(best), :runner_up(second)]
    and best.score.fit == :exact
    and best.score.pattern == 1
    and second.score.fit == :near
}

test "a near match takes the requested widths" {
  choice = choose(dates(), "year:numeric month:long day:numeric")
  expect choice.text() == `{month:long} {day:numeric}, {year:numeric}`
  expect choice.reasons.has(:adjusted(Mismatch {
    field: "month",
    written: :short,
    requested: :long,
  }))
}

test "a locked width stays, while its neighbor is adjusted" {
  choice = choose(dates(), "hour:padded minute:numeric")
  expect choice.text() == `{hour:padded}:{minute:padded!}`
  expect choice.reasons.has(:kept_locked(Mismatch {
    field: "minute",
    written: :padded,
    requested: :numeric,
  }))
}

test "a missing field changes the wording" {
  choice = choose(dates(), "year:numeric month:long day:numeric", missing: "day")
  expect choice.text() == `{month:long} {year:numeric}`
  expect choice.reasons[0] == :unavailable("day")
}

test "a field that is available but not requested isn't shown" {
  choice = dates().choose(Map.of_pairs([("hour", :numeric)]), Set.of(["hour", "minute", "id"]))
  expect choice.text() == `{hour:numeric} o'clock`
}

test "a field's name is compared exactly" {
  catalog = Catalog.new([`<{postCode:long}>`, `[{postcode:long}]`], [`{Town} near {postCode}`])
  expect choose(catalog, "postCode:long").text() == `<{postCode:long}>`
  expect choose(catalog, "postcode:long").text() == `[{postcode:long}]`
  expect choose(catalog, "POSTCODE:long").text() == `{POSTCODE:long}`
  expect choose(catalog, "postCode:long Town:long").text() == `{Town:long} near <{postCode:long}>`
  expect choose(catalog, "postCode:long town:long").text() == `<{postCode:long}> {town:long}`
  expect catalog.choose(Map.of_pairs([("postCode", :long)]), Set.of(["postcode", " postCode"]))
    == Choice { parts: [], reasons: [:unavailable("postCode")] }
}

// French puts a no-break space before a colon, and a Japanese keyboard types U+3000.
test "any script's spaces are ignored in a placeholder, and kept in a literal" {
  space = each(" ", "\t", "\u{a0}", "\u{202f}", "\u{3000}")
  catalog = Catalog.new(
    [`{_hour_:_numeric_}_h_{_minute_:_padded_!_}`.replace("_", space)],
    [`{_*_}_à_{_hour_|_minute_}`.replace("_", space)],
  )

  expect choose(catalog, "day:long hour:numeric minute:numeric").text()
    == `{day:long}_à_{hour:numeric}_h_{minute:padded!}`.replace("_", space)
  expect Catalog.new(["\{{space}:long}"]) fails NotationError { mistake: :bad_field_name(""), .. }
}

test "a no-break space before the colon doesn't hide an exact pattern" {
  expect choose(Catalog.new(["le \{jour\u{a0}:long}"]), "jour:long").text() == `le {jour:long}`
}

test "each unavailable field has a reason, in the order requested" {
  choice =
    choose(dates(), "zone:short hour:numeric era:long minute:padded", missing: "era minute zone")
  expect choice.reasons
    is [:unavailable("zone"), :unavailable("era"), :unavailable("minute"), :chose(_)]
}

test "a join has a reason for each time that it's used" {
  choice = choose(Catalog.new([], [`{*}, {*}`]), "a:long b:long c:long d:long")
  expect choice.text() == `{a:long}, {b:long}, {c:long}, {d:long}`
  expect choice.reasons.count(reason => reason == :joined(`{*}, {*}`)) == 3
}

test "a lock has no effect unless its pattern is chosen" {
  catalog = Catalog.new([`<{month:narrow!}>`, `[{month:short}]`])
  expect choose(catalog, "month:long").text() == `[{month:long}]`
}

test "leftovers are attached where their joins put them" {
  choice = choose(
    dates(),
    "zone:short minute:padded hour:numeric weekday:long year:numeric month:long day:numeric",
  )
  expect choice.text()
    == `{weekday:long}, {month:long} {day:numeric}, {year:numeric}`
      + ` at {hour:numeric}:{minute:padded!} ({zone:short})`
  expect choice.reasons.count(reason => reason is :joined(_)) == 3
  expect not choice.reasons.has(:separated)
}

test "what no join fits follows the closest pattern, in the order requested" {
  choice = choose(dates(), "season:long era:short hour:numeric")
  expect choice.text() == `{hour:numeric} o'clock; {season:long}; {era:short}`
  expect choice.reasons is [:chose(_), :no_pattern("season"), :no_pattern("era"), :separated]
}

test "overlapping patterns don't show a field twice" {
  catalog = Catalog.new([`{a:long}-{b:long}`, `{b:long}+{c:long}`])
  expect choose(catalog, "a:long b:long c:long").text() == `{a:long}-{b:long} {c:long}`
}

test "a low penalty for leftovers prefers small patterns that fit well" {
  patterns: List<Text> = [`{a:short}-{b:short}`, `<{a:long}>`]
  request = "a:long b:long c:long"
  expect choose(Catalog.new(patterns), request).text() == `{a:long}-{b:long} {c:long}`
  expect choose(Catalog.new(patterns, penalties: Penalties { left_over: 1 }), request).text()
    == `<{a:long}> {b:long} {c:long}`
}

test "a pattern without slots is used only when there's nothing to show" {
  expect choose(dates(), "year:numeric", missing: "year").text() == "undated"
  expect choose(dates(), "year:numeric").text() == `{year:numeric}`
  expect choose(Catalog.new([]), "") == Choice { parts: [], reasons: [] }
}

test "a mistake in a pattern or a join refuses the catalog" {
  expect Catalog.new([`{day}`]) fails NotationError { source: `{day}`, .. }
  expect Catalog.new([], joins: [`{*}`]) fails NotationError { source: `{*}`, .. }
}

test "the first mistake is the one that's reported" {
  expect Catalog.new([`{a:long}`, `{b}`, `{c}`], [`{*}`]) fails NotationError { source: `{b}`, .. }
}

test "the reasons read as sentences" {
  request = "year:numeric month:long day:numeric hour:numeric minute:numeric zone:short era:long second:padded"
  expect reasons(choose(dates(), request, missing: "second")) == [
    "second was requested, but isn't available",
    `chose "{month:short} {day:numeric}, {year:numeric}" (4 fields left over, penalty 401)`,
    `the runner-up was "{month:numeric}/{day:numeric}/{year:numeric}" (4 fields left over, penalty 424)`,
    "adjusted month from short to long",
    `chose "{hour:numeric}:{minute:padded!}" (2 fields left over, penalty 211)`,
    `the runner-up was "{hour:numeric} o'clock" (3 fields left over, penalty 300)`,
    "minute is locked as padded, so isn't numeric",
    "no pattern could show zone, so it's a bare slot",
    "no pattern could show era, so it's a bare slot",
    `joined two pieces with "{hour|minute} ({zone})"`,
    `joined two pieces with "{weekday|year|month|day} at {hour|minute|zone}"`,
    "used the separator where no join fitted",
  ]
}

test "a reason says whether a pattern was exact, near or partial" {
  expect choose(dates(), "hour:numeric").reasons[0].text()
    == `chose "{hour:numeric} o'clock" (exact)`
  expect choose(dates(), "hour:padded").reasons[0].text()
    == `chose "{hour:numeric} o'clock" (near, penalty 1)`
  expect choose(dates(), "hour:padded era:long").reasons[0].text()
    == `chose "{hour:numeric} o'clock" (1 field left over, penalty 101)`
}

test "rendering fills the slots, and leaves braces in values alone" {
  choice = choose(dates(), "hour:padded minute:numeric")
  expect choice.render((field, width) => "\{{field} {width.name}}")
    == `{hour padded}:{minute padded}`
}

test "a literal brace is rendered once, and written in the notation twice" {
  catalog = Catalog.new([`\cite{{{key:short}}}`], [`{key}{{p. {page}}}`], separator: `}{`)
  choice = choose(catalog, "key:short page:numeric note:long")
  expect choice.render((field, _) => field.upper_ascii()) == `\cite{KEY}{p. PAGE}}{NOTE`
  expect choice.text() == `\cite{{{key:short}}}{{p. {page:numeric}}}}}{{{note:long}`
}

test "a requested name can't add a slot to the text" {
  field: Text = `town:long} {street`
  choice = Catalog.new([]).choose(Map.of_pairs([(field, :long)]), Set.of([field]))
  expect choice.parts == [:slot(Slot { field, width: :long })]
  expect choice.text() == `{!town%3Along%7D%20%7Bstreet:long}`
  expect choice.render((name, _) => name) == field
}

test "rendering changes no literal and no value" (words: Text, value: Text, slot: Slot) {
  choice = Choice { parts: [:literal(words), :slot(slot), :literal(words)], reasons: [] }
  expect choice.render((_, _) => value) == words + value + words
}

test "rendering asks for each slot's own field and width" (slot: Slot) {
  choice = Choice {
    parts: [:slot(Slot { field: "postCode", width: :short }), :slot(slot)],
    reasons: [],
  }

  expect choice.render((field, width) => "<{field} {width.name}>")
    == "<postCode short><{slot.field} {slot.width.name}>"
}

data NoValue { field: Text }

test "rendering passes on the caller's failure" {
  choice = choose(dates(), "hour:padded minute:numeric")
  expect choice.render((field, _) => if field == "hour" {
    "09"
  } else {
    fail NoValue { field }
  }) fails NoValue { field: "minute" }
}
