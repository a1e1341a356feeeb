// How a catalog reads the names and the mistakes in its patterns and joins.
import fieldpatterns { Catalog, Choice, NotationError }
import ./helpers { choose, cite, worded }

test "a field's name is compared exactly" {
  catalog = Catalog.new([`<{postCode:long}>`, `[{postcode:long}]`], [`{Town} near {postCode}`])
  expect choose(catalog, "postCode:long").text() == `<{postCode:long}>`
  expect choose(catalog, "postcode:long").text() == `[{postcode:long}]`
  expect choose(catalog, "POSTCODE:long").text() == `{POSTCODE:long}`
  expect choose(catalog, "postCode:long Town:long").text() == `{Town:long} near <{postCode:long}>`
  expect choose(catalog, "postCode:long town:long").text() == `<{postCode:long}> {town:long}`
  expect catalog.choose(Map.of_pairs([("postCode", :long)]), Set.of(["postcode", " postCode"]))
    == Choice { parts: [], reasons: [:unavailable("postCode")] }
}

// French puts a no-break space before a colon, and a Japanese keyboard types U+3000.
test "any script's spaces are ignored in a placeholder, and kept in a literal" {
  space = each(" ", "\t", "\u{a0}", "\u{202f}", "\u{3000}")
  catalog = Catalog.new(
    [`{_hour_:_numeric_}_h_{_minute_:_padded_!_}`.replace("_", space)],
    [`{_*_}_à_{_hour_|_minute_}`.replace("_", space)],
  )

  expect choose(catalog, "day:long hour:numeric minute:numeric").text()
    == `{day:long}_à_{hour:numeric}_h_{minute:padded!}`.replace("_", space)
  expect Catalog.new(["\{{space}:long}"]) fails NotationError { mistake: :bad_field_name(""), .. }
}

test "a no-break space before the colon doesn't hide an exact pattern" {
  expect choose(Catalog.new(["le \{jour\u{a0}:long}"]), "jour:long").text() == `le {jour:long}`
}

test "plain brackets are text" {
  catalog = Catalog.new([`{title:long} [{medium:long}]`])
  expect worded(choose(catalog, "title medium")) == "Tide Tables [Map]"
  expect choose(catalog, "title medium", missing: "medium").reasons
    == [:unavailable("medium"), :no_pattern("title")]
}

test "a join has no marks" {
  expect choose(Catalog.new([], [`{[} and {]}`]), "] [").text() == `{[:long} and {]:long}`
  expect Catalog.new([], [`{a}{|}{b}`]) fails NotationError { mistake: :bad_field_name(""), .. }
}

test "a mistake in a pattern or a join refuses the catalog" {
  expect Catalog.new([`{day}`]) fails NotationError { source: `{day}`, .. }
  expect Catalog.new([], joins: [`{*}`]) fails NotationError { source: `{*}`, .. }
}

test "the first mistake is the one that's reported" {
  expect Catalog.new([`{a:long}`, `{b}`, `{c}`], [`{*}`]) fails NotationError { source: `{b}`, .. }
}

test "a mistake with a section refuses the catalog" {
  expect Catalog.new([cite, `{[}{a:long}`]) fails NotationError {
    source: `{[}{a:long}`,
    mistake: :unclosed_section,
  }
}
