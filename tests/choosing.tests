// Which patterns are chosen, and which widths their slots get.
import fieldpatterns { Catalog, Choice, Mismatch, Penalties }
import ./helpers { choose, dates, reasons, worded }

test "an exact pattern is returned as it was written" (penalties: Penalties) {
  choice = choose(dates(penalties), "year:numeric month:numeric day:numeric")
  expect choice.text() == `{month:numeric}/{day:numeric}/{year:numeric}`
  expect choice.reasons is [:chose(best), :runner_up(second)]
    and best.score.fit == :exact
    and best.score.pattern == 1
    and second.score.fit == :near
}

test "a near match takes the requested widths" {
  choice = choose(dates(), "year:numeric month:long day:numeric")
  expect choice.text() == `{month:long} {day:numeric}, {year:numeric}`
  expect choice.reasons.has(:adjusted(Mismatch {
    field: "month",
    written: :short,
    requested: :long,
  }))
}

test "a locked width stays, while its neighbor is adjusted" {
  choice = choose(dates(), "hour:padded minute:numeric")
  expect choice.text() == `{hour:padded}:{minute:padded!}`
  expect choice.reasons.has(:kept_locked(Mismatch {
    field: "minute",
    written: :padded,
    requested: :numeric,
  }))
}

test "a missing field changes the wording" {
  choice = choose(dates(), "year:numeric month:long day:numeric", missing: "day")
  expect choice.text() == `{month:long} {year:numeric}`
  expect choice.reasons[0] == :unavailable("day")
}

test "a field that is available but not requested isn't shown" {
  choice = dates().choose(Map.of_pairs([("hour", :numeric)]), Set.of(["hour", "minute", "id"]))
  expect choice.text() == `{hour:numeric} o'clock`
}

test "a lock has no effect unless its pattern is chosen" {
  catalog = Catalog.new([`<{month:narrow!}>`, `[{month:short}]`])
  expect choose(catalog, "month:long").text() == `[{month:long}]`
}

test "overlapping patterns don't show a field twice" {
  catalog = Catalog.new([`{a:long}-{b:long}`, `{b:long}+{c:long}`])
  expect choose(catalog, "a:long b:long c:long").text() == `{a:long}-{b:long} {c:long}`
}

test "a low penalty for leftovers prefers small patterns that fit well" {
  patterns: List<Text> = [`{a:short}-{b:short}`, `<{a:long}>`]
  request = "a:long b:long c:long"
  expect choose(Catalog.new(patterns), request).text() == `{a:long}-{b:long} {c:long}`
  expect choose(Catalog.new(patterns, penalties: Penalties { left_over: 1 }), request).text()
    == `<{a:long}> {b:long} {c:long}`
}

test "a pattern that dropped no section wins a tie, but only a tie" {
  first = `{family:long}{[}, {given:long}{]}`
  choice = choose(Catalog.new([first, `by {family:long}`]), "family")
  expect worded(choice) == "by Okafor"
  expect reasons(choice)
    == [`chose "by {family:long}" (exact)`, "the runner-up was \"{first}\" (exact)"]
  expect worded(choose(Catalog.new([first, `by {family:short}`]), "family")) == "Okafor"
}

test "a pattern without slots is used only when there's nothing to show" {
  expect choose(dates(), "year:numeric", missing: "year").text() == "undated"
  expect choose(dates(), "year:numeric").text() == `{year:numeric}`
  expect choose(Catalog.new([]), "") == Choice { parts: [], reasons: [] }
}

test "a pattern with no slots left is used only when there's nothing to show" {
  year = `{[}{year:numeric}{|}n.d.{]}`
  alone = choose(Catalog.new([year]), "year", missing: "year")
  expect alone.parts == [:literal("n.d.")]
  expect reasons(alone) == [
    "year was requested, but isn't available",
    "chose \"{year}\" (exact)",
    "dropped a section that needs year, and used its fallback",
  ]

  titled = choose(Catalog.new([year]), "year title", missing: "year")
  expect worded(titled) == "Tide Tables"
  expect titled.reasons == [:unavailable("year"), :no_pattern("title")]

  expect choose(Catalog.new([year]), "").parts.is_empty()
  expect choose(Catalog.new([year]), "").reasons is [:chose(_), :dropped(_)]
  expect worded(choose(Catalog.new([year, "undated"]), "year", missing: "year")) == "n.d."
  expect worded(choose(Catalog.new([year, "undated"]), "")) == "undated"
}
