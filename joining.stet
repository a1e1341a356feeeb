// Joining patterns, such as `{month|day} at {hour|minute}`, which put two pieces together.
import unicode
import ./notation { NotationError }
import ./parts { Part, Slot, has_run, runs_survive, times_shown }

// A pattern that has been used, a field that no pattern shows, or several of those once joined.
pub type Piece = List<Part>

// Which pieces can stand on one side of a join.
type Side = any_piece | only(Set<Text>)

// The three texts are the literals around the sides, and may be empty.
pub type Join {
  pub readonly source: Text,
  before: Text,
  left: Side,
  between: Text,
  right: Side,
  after: Text,
}

pub fn Join.parse(source: Str) -> Join {
  claim if succeeds { result.source == source }

  var literals: List<Text> = [""], sides = List<Side>()
  for token in notation.tokens(source) {
    match token {
      :literal(words) => literals[sides.size] = words
      :placeholder(written) => {
        sides.push(parse_side(written, source))
        literals.push("")
      }
    }
  }

  [left, right] = sides else fail NotationError { source, mistake: :not_two_sides }
  Join { source, before: literals[0], left, between: literals[1], right, after: literals[2] }
}

// Reads `*`, or fields with a `|` between them.
fn parse_side(written: Str, source: Str) -> Side {
  if unicode.trim(written) == "*" { return :any_piece }
  :only(Set.of(written.split('|').map(name => notation.field_name(name, source))))
}

// Joins pieces until no two fit the sides, and returns how many times it did. The joined piece
// takes the place of the earlier one.
pub fn Join.apply(self, edit pieces: List<Piece>) -> Int {
  // If the sides list fields and share none, each gets every piece that fits it, and none is left.
  claim if are_apart(@left, @right) and result > 0 {
    result == 1 and @has_gathered(pieces, old pieces)
  }

  claim not @fits_a_pair(pieces)
  claim same_slots(pieces, old pieces)
  claim keeps_runs(pieces, old pieces)
  claim result == (old pieces).size - pieces.size
  claim every words: Text {
    if has_literal(pieces, words) {
      has_literal(old pieces, words) or (result > 0 and @has_literal(words))
    }
  }

  claim if (old pieces).size == 1 { pieces == old pieces }

  var times = 0
  while @find_pair(pieces) is some((left, right)) {
    // The pieces are moved, since it would be slow to copy a growing one each time.
    later = pieces.remove(max(left, right))
    at = min(left, right)
    earlier = replace(edit pieces[at], [])
    pieces[at] = if left < right { @around(earlier, later) } else { @around(later, earlier) }
    times += 1
  }

  times
}

// Returns the positions of the earliest two pieces that fit the left side and the right side.
fn Join.find_pair(self, pieces: [Piece]) -> (Int, Int)? {
  claim if result is some((left, right)) {
    0 <= left < pieces.size
      and 0 <= right < pieces.size
      and left != right
      and @left.accepts(pieces[left])
      and @right.accepts(pieces[right])
  } else {
    not @fits_a_pair(pieces)
  }

  first_right = try pieces.find_where(piece => @right.accepts(piece))
  for left, piece in pieces {
    if not @left.accepts(piece) { continue }
    if left != first_right { return (left, first_right) }
    for right in left + 1..pieces.size {
      if @right.accepts(pieces[right]) { return (left, right) }
    }
  }

  none
}

// Every field of the piece has to be listed. If one were enough, `{*} ({zone})` would put a whole
// date and time in parentheses.
fn Side.accepts(self, piece: [Part]) -> Bool {
  :only(fields) = self else return true
  piece.all(part => if part is :slot(slot) { fields.has(slot.field) } else { true })
}

// Puts the pieces one after another, with the separator between them.
pub fn separate(pieces: [Piece], separator: Str) -> Piece {
  claim every field: Text { times_shown(result, field) == times_in(pieces, field) }
  claim every slot: Slot { result.has(:slot(slot)) == has_slot(pieces, slot) }
  claim every run: Piece {
    if any_has_run(pieces, run) { has_run(result, run) }
  }

  claim every words: Text {
    if result.has(:literal(words)) {
      has_literal(pieces, words) or (pieces.size > 1 and words == separator)
    }
  }

  claim if pieces.size == 1 { result == pieces[0] }

  var joined = List<Part>()
  for at, piece in pieces {
    if at > 0 { add_literal(edit joined, separator) }
    proof runs_survive(joined, piece, [])
    joined.extend(piece)
  }

  joined
}

fn Join.around(self, take left: Piece, take right: Piece) -> Piece {
  claim every field: Text {
    times_shown(result, field) == times_shown(left, field) + times_shown(right, field)
  }

  claim every slot: Slot {
    result.has(:slot(slot)) == (left.has(:slot(slot)) or right.has(:slot(slot)))
  }

  claim result == @wording(left, right)
  claim every run: Piece {
    if has_run(left, run) or has_run(right, run) { has_run(result, run) }
  }

  proof runs_survive(as_literal(@before), left, as_literal(@between) + right + as_literal(@after))
  proof runs_survive(as_literal(@before) + left + as_literal(@between), right, as_literal(@after))
  var joined = left
  if not @before.is_empty() { joined.insert(0, :literal(@before)) }
  add_literal(edit joined, @between)
  joined.append(right)
  add_literal(edit joined, @after)
  joined
}

fn add_literal(edit piece: Piece, words: Str) {
  if not words.is_empty() { piece.push(:literal(words)) }
}

spec fn Join.fits_a_pair(self, pieces: [Piece]) -> Bool {
  any i, left in pieces {
    any j, right in pieces { i != j and @left.accepts(left) and @right.accepts(right) }
  }
}

// Both sides list fields, and they share none.
spec fn are_apart(left: Side, right: Side) -> Bool {
  left is :only(left_fields)
    and right is :only(right_fields)
    and every field in left_fields { not right_fields.has(field) }
}

// One piece is the join's text around two sides, and each side holds every piece that fitted it.
// No piece that fits a side remains.
spec fn Join.has_gathered(self, after: [Piece], before: [Piece]) -> Bool {
  (every piece in after { not @left.accepts(piece) and not @right.accepts(piece) })
    and any left: Piece {
      any right: Piece {
        @left.is_gathered_in(left, before)
          and @right.is_gathered_in(right, before)
          and any piece in after { piece == @wording(left, right) }
      }
    }
}

spec fn Side.is_gathered_in(self, gathered: [Part], pieces: [Piece]) -> Bool {
  every piece in pieces {
    if @accepts(piece) { has_run(gathered, piece) }
  }
}

spec fn Join.wording(self, left: [Part], right: [Part]) -> [Part] {
  as_literal(@before) + left + as_literal(@between) + right + as_literal(@after)
}

spec fn as_literal(words: Str) -> [Part] {
  if words.is_empty() { [] } else { [Part.literal(words)] }
}

// How many slots all the pieces have for a field.
pub spec fn times_in(pieces: [Piece], field: Text) -> Int {
  pieces.sum(piece => times_shown(piece, field))
}

pub spec fn has_slot(pieces: [Piece], slot: Slot) -> Bool {
  any piece in pieces { piece.has(:slot(slot)) }
}

pub spec fn has_literal(pieces: [Piece], words: Text) -> Bool {
  any piece in pieces { piece.has(:literal(words)) }
}

pub spec fn Join.has_literal(self, words: Text) -> Bool {
  words == @before or words == @between or words == @after
}

// No slot was lost, repeated or changed.
pub spec fn same_slots(after: [Piece], before: [Piece]) -> Bool {
  (every field: Text { times_in(after, field) == times_in(before, field) })
    and every slot: Slot { has_slot(after, slot) == has_slot(before, slot) }
}

pub spec fn any_has_run(pieces: [Piece], run: [Part]) -> Bool {
  any piece in pieces { has_run(piece, run) }
}

// No piece was split, reordered or reworded.
pub spec fn keeps_runs(after: [Piece], before: [Piece]) -> Bool {
  every run: Piece {
    if any_has_run(before, run) { any_has_run(after, run) }
  }
}
