// Filling a choice's slots, and writing it in the notation of patterns.
import fieldpatterns { Catalog, Choice, Slot }
import ./helpers { choose, dates }

test "rendering fills the slots, and leaves braces in values alone" {
  choice = choose(dates(), "hour:padded minute:numeric")
  expect choice.render((field, width) => "\{{field} {width.name}}")
    == `{hour padded}:{minute padded}`
}

test "a literal brace is rendered once, and written in the notation twice" {
  catalog = Catalog.new([`\cite{{{key:short}}}`], [`{key}{{p. {page}}}`], separator: `}{`)
  choice = choose(catalog, "key:short page:numeric note:long")
  expect choice.render((field, _) => field.upper_ascii()) == `\cite{KEY}{p. PAGE}}{NOTE`
  expect choice.text() == `\cite{{{key:short}}}{{p. {page:numeric}}}}}{{{note:long}`
}

test "a requested name can't add a slot to the text" {
  field: Text = `town:long} {street`
  choice = Catalog.new([]).choose(Map.of_pairs([(field, :long)]), Set.of([field]))
  expect choice.parts == [:slot(Slot { field, width: :long })]
  expect choice.text() == `{!town%3Along%7D%20%7Bstreet:long}`
  expect choice.render((name, _) => name) == field
}

test "rendering changes no literal and no value" (words: Text, value: Text, slot: Slot) {
  choice = Choice { parts: [:literal(words), :slot(slot), :literal(words)], reasons: [] }
  expect choice.render((_, _) => value) == words + value + words
}

test "rendering asks for each slot's own field and width" (slot: Slot) {
  choice = Choice {
    parts: [:slot(Slot { field: "postCode", width: :short }), :slot(slot)],
    reasons: [],
  }

  expect choice.render((field, width) => "<{field} {width.name}>")
    == "<postCode short><{slot.field} {slot.width.name}>"
}

data NoValue { field: Text }

test "rendering passes on the caller's failure" {
  choice = choose(dates(), "hour:padded minute:numeric")
  expect choice.render((field, _) => if field == "hour" {
    "09"
  } else {
    fail NoValue { field }
  }) fails NoValue { field: "minute" }
}
