import ./parts { Slot }

// Applies a join to pieces that are written as their fields, and writes out what's left.
fn applied(source: Str, written: [Str]) -> List<Text> {
  var pieces = written.map(fields => piece_of(fields))
  usage = Join.parse(source).apply(edit pieces, "; ")
  expect usage == Usage { times: written.size - pieces.size }
  pieces.map(piece => parts.notation_of(piece).replace(":long", ""))
}

fn piece_of(fields: Str) -> Piece {
  fields.words().map(field => Part.slot(Slot { field, width: :long }))
}

test "the join decides the order, whichever piece came first" {
  pieces = each(["month day", "hour"], ["hour", "month day"])
  expect applied(`{month|day} at {hour|minute}`, pieces) == [`{month}{day} at {hour}`]
}

test "literals may stand around both sides" {
  expect applied(`<{a}|{b}>`, ["a", "b"]) == [`<{a}|{b}>`]
}

test "a join's literals are kept just as they were written" (
  before: Text,
  between: Text,
  after: Text,
) {
  for gap in ["", " "] {
    literals = [before, between, after].map(words => Part.literal("{gap}{words}{gap}"))
    join = Join.parse("{literals[0]}\{a}{literals[1]}\{b}{literals[2]}")
    var pieces: List<Piece> = [piece_of("a"), piece_of("b")]
    whole: Piece = [literals[0], pieces[0][0], literals[1], pieces[1][0], literals[2]]
    expect join.apply(edit pieces, "; ") == Usage { times: 1 }
    expect pieces == [whole.filter(part => part != :literal(""))]
  }
}

test "spaces around a side's names are ignored" {
  expect applied(`{ month | day } at { hour }`, ["hour", "month day"]) == [`{month}{day} at {hour}`]
}

test "a join adds no empty literal" {
  var pieces: List<Piece> = [piece_of("a"), piece_of("b")]
  expect separate(pieces, "") == piece_of("a b")
  expect Join.parse(`{*}{*}`).apply(edit pieces, "; ") == Usage { times: 1 }
  expect pieces == [piece_of("a b")]
}

test "a side takes a piece only if it lists all of its fields" {
  expect applied(`{*} ({zone})`, ["hour zone", "day"]) == [`{hour}{zone}`, `{day}`]
}

test "a piece is never joined to itself" {
  expect applied(`{*}, {*}`, ["a"]) == [`{a}`]
  expect applied(`{*} ({zone})`, ["zone", "hour"]) == [`{hour} ({zone})`]
}

test "a join is used as often as it fits" {
  expect applied(`{ * }, { * }`, ["a", "b", "c"]) == [`{a}, {b}, {c}`]
}

test "the joined piece takes the earlier place" {
  expect applied(`{street} {unit}`, ["unit", "city", "street"]) == [`{street} {unit}`, `{city}`]
}

test "a join has two sides" {
  source = each("and", `{a}`, `{a} {b} {c}`)
  expect Join.parse(source) fails NotationError { mistake: :not_two_sides, .. }
}

test "a side lists only names" {
  source = each(`{a:long} {b}`, `{a|} {b}`, `{a|*} {b}`)
  expect Join.parse(source) fails NotationError { mistake: :bad_field_name(_), .. }
}

fn refusal_of(source: Str) -> NotationError? {
  _ = Join.parse(source) catch e { return e }
  none
}

test "a side is a lone star or good names, and its first bad name is reported" {
  names: List<Text> =
    List.filled_by(each(1..=3), _ => each("a", "", "*", "*a", "a*", "a!", "a:long"))
  side = "\{ {names.join(" | ")} }"
  source = each("{side} and \{b}", "\{b} and {side}")
  if names != ["*"] and names.first_where(name => name != "a") is some(bad) {
    expect refusal_of(source) == NotationError { source, mistake: :bad_field_name(bad) }
  } else {
    expect applied(source, ["a", "b"]) == [source.replace(side, `{a}`)]
  }
}
