// Joining patterns, such as `{month|day} at {hour|minute}`, which put pieces together.
import unicode
import ./notation { NotationError }
import ./parts { Part, Slot, has_run, runs_survive, times_shown }

// A pattern that has been used, a field that no pattern shows, or several of those once joined.
pub type Piece = List<Part>

// Which pieces can stand on one side of a join.
type Side = any_piece | only(Set<Text>)

// The three texts are the literals around the sides, and may be empty.
pub type Join {
  pub readonly source: Text,
  before: Text,
  left: Side,
  between: Text,
  right: Side,
  after: Text,
  // Whether each side takes every piece that fits it, and not just one.
  gathers: Bool,
}
  claim @gathers == are_apart(@left, @right)

// How often a join was used, and whether it put the separator within a side.
pub data Usage { times: Int, has_separator: Bool = false }

pub fn Join.parse(source: Str) -> Join {
  claim if succeeds { result.source == source }

  var literals: List<Text> = [""], sides = List<Side>()
  for token in notation.tokens(source) {
    match token {
      :literal(words) => literals[sides.size] = words
      :placeholder(written) => {
        sides.push(parse_side(written, source))
        literals.push("")
      }
    }
  }

  [left, right] = sides else fail NotationError { source, mistake: :not_two_sides }
  gathers = left is :only(left_fields)
    and right is :only(right_fields)
    and not left_fields.has_any(right_fields)
  Join {
    source,
    before: literals[0],
    left,
    between: literals[1],
    right,
    after: literals[2],
    gathers,
  }
}

// Reads `*`, or fields with a `|` between them.
fn parse_side(written: Str, source: Str) -> Side {
  if unicode.trim(written) == "*" { return :any_piece }
  :only(Set.of(written.split('|').map(name => notation.field_name(name, source))))
}

// Joins pieces until no two fit the sides. A joined piece takes the place of the earliest that went
// into it.
pub fn Join.apply(self, edit pieces: List<Piece>, separator: Str) -> Usage {
  // If the sides list fields and share none, each gets every piece that fits it, and none is left.
  claim if are_apart(@left, @right) and result.times > 0 {
    result.times == 1 and @has_gathered(pieces, old pieces)
  }

  // Any other join takes two pieces each time.
  claim are_apart(@left, @right) or result.times == (old pieces).size - pieces.size

  claim (result.times > 0) == @fits_a_pair(old pieces)
  claim not @fits_a_pair(pieces)
  claim same_slots(pieces, old pieces)
  claim keeps_runs(pieces, old pieces)
  claim every words: Text {
    if has_literal(pieces, words) {
      has_literal(old pieces, words)
        or (result.times > 0 and @has_literal(words))
        or (result.has_separator and words == separator)
    }
  }

  claim if (old pieces).size == 1 { pieces == old pieces }

  if not @gathers { return Usage { times: @join_pairs(edit pieces) } }
  if @find_pair(pieces) is none { return Usage { times: 0 } }
  Usage { times: 1, has_separator: @gather(edit pieces, separator) }
}

// Gives each side every piece that fits it, and returns whether that took the separator.
fn Join.gather(self, edit pieces: List<Piece>, separator: Str) -> Bool {
  proved require @gathers and @fits_a_pair(pieces)
  claim @has_gathered(pieces, old pieces)
  claim same_slots(pieces, old pieces)
  claim keeps_runs(pieces, old pieces)
  claim every words: Text {
    if has_literal(pieces, words) {
      has_literal(old pieces, words) or @has_literal(words) or (result and words == separator)
    }
  }

  (left, right, place) = @take_fitting(edit pieces)
  has_separator = left.size > 1 or right.size > 1
  spec lefts = left
  spec rights = right
  proof is_shared_out(old pieces, left, right, pieces)
  left_side = separate(left, separator)
  right_side = separate(right, separator)
  prove @left.is_gathered_in(left_side, old pieces)
  prove @right.is_gathered_in(right_side, old pieces)
  joined = @around(left_side, right_side)

  // The joined piece has a field from each side, so it fits neither.
  prove not lefts.is_empty() and not rights.is_empty()
  proof is_ruled_out(@right, @left, lefts[0], joined)
  proof is_ruled_out(@left, @right, rights[0], joined)
  spec others = pieces
  pieces.insert(place, joined)
  proof is_shared_out(pieces, [pieces[place]], [], others)
  has_separator
}

// Takes out the pieces that fit each side, in the order that it lists their fields. The number is
// the position that the earliest of them had.
fn Join.take_fitting(self, edit pieces: List<Piece>) -> (List<Piece>, List<Piece>, Int) {
  proved require @gathers
  claim every piece: Piece {
    result.0.has(piece) == ((old pieces).has(piece) and @left.accepts(piece))
  }

  claim every piece: Piece {
    result.1.has(piece) == ((old pieces).has(piece) and @right.accepts(piece))
  }

  claim every piece: Piece {
    pieces.has(piece)
      == ((old pieces).has(piece) and not @left.accepts(piece) and not @right.accepts(piece))
  }

  claim every field: Text {
    times_in(result.0, field) + times_in(result.1, field) + times_in(pieces, field)
      == times_in(old pieces, field)
  }

  claim 0 <= result.2 <= pieces.size

  var left = List<Piece>(), right = List<Piece>(), place = 0
  for at, piece in pieces.take() {
    invariant left == (old pieces)[..at].filter(seen => @left.accepts(seen))
    invariant right == (old pieces)[..at].filter(seen => @right.accepts(seen))
    invariant pieces
      == (old pieces)[..at].filter(seen => not @left.accepts(seen) and not @right.accepts(seen))
    invariant every field: Text {
      times_in(left, field) + times_in(right, field) + times_in(pieces, field)
        == times_in((old pieces)[..at], field)
    }

    invariant 0 <= place <= pieces.size

    if @left.accepts(piece) {
      left.push(piece)
    } else if @right.accepts(piece) {
      right.push(piece)
    } else {
      pieces.push(piece)
      if left.is_empty() and right.is_empty() { place += 1 }
    }
  }

  @left.sort(edit left)
  @right.sort(edit right)
  (left, right, place)
}

// A piece goes by whichever of its fields the side lists first.
fn Side.sort(self, edit pieces: List<Piece>) {
  claim is_permutation(pieces, old pieces)

  if pieces.size > 1 and self is :only(fields) {
    pieces.sort_by_int(piece => first_listed(fields, piece))
  }
}

// Returns the position of the first of the fields that the piece has, or their number if it has
// none.
fn first_listed(fields: Set<Text>, piece: [Part]) -> Int {
  var first = fields.size
  for part in piece {
    if part is :slot(slot) and fields.position(slot.field) is some(at) { first = min(first, at) }
  }

  first
}

// Gives each side one piece for as long as two fit, and returns how many times it did.
fn Join.join_pairs(self, edit pieces: List<Piece>) -> Int {
  claim (result > 0) == @fits_a_pair(old pieces)
  claim not @fits_a_pair(pieces)
  claim same_slots(pieces, old pieces)
  claim keeps_runs(pieces, old pieces)
  claim result == (old pieces).size - pieces.size
  claim every words: Text {
    if has_literal(pieces, words) {
      has_literal(old pieces, words) or (result > 0 and @has_literal(words))
    }
  }

  claim if (old pieces).size == 1 { pieces == old pieces }

  var times = 0
  while @find_pair(pieces) is some((left, right)) {
    // The pieces are moved, since it would be slow to copy a growing one each time.
    later = pieces.remove(max(left, right))
    at = min(left, right)
    earlier = replace(edit pieces[at], [])
    pieces[at] = if left < right { @around(earlier, later) } else { @around(later, earlier) }
    times += 1
  }

  times
}

// Returns the positions of the earliest two pieces that fit the left side and the right side.
fn Join.find_pair(self, pieces: [Piece]) -> (Int, Int)? {
  // This claim is kept short, so that the compiler can use it to remove guards.
  claim if result is some((left, right)) {
    0 <= left < pieces.size and 0 <= right < pieces.size and left != right
  }

  claim if result is some((left, right)) {
    0 <= left < pieces.size
      and 0 <= right < pieces.size
      and left != right
      and @left.accepts(pieces[left])
      and @right.accepts(pieces[right])
  } else {
    not @fits_a_pair(pieces)
  }

  first_right = try pieces.find_where(piece => @right.accepts(piece))
  for left, piece in pieces {
    if not @left.accepts(piece) { continue }
    if left != first_right { return (left, first_right) }
    for right in left + 1..pieces.size {
      if @right.accepts(pieces[right]) { return (left, right) }
    }
  }

  none
}

// Every field of the piece has to be listed. If one were enough, `{*} ({zone})` would put a whole
// date and time in parentheses. A piece has to have a field, so that none can fit both of two sides
// that share no field.
fn Side.accepts(self, piece: [Part]) -> Bool {
  :only(fields) = self else return true
  piece.all(part => if part is :slot(slot) { fields.has(slot.field) } else { true })
    and piece.any(part => part is :slot(_))
}

// Puts the pieces one after another, with the separator between them.
pub fn separate(take pieces: List<Piece>, separator: Str) -> Piece {
  claim every field: Text { times_shown(result, field) == times_in(old pieces, field) }
  claim every slot: Slot { result.has(:slot(slot)) == has_slot(old pieces, slot) }
  claim every piece in old pieces { has_run(result, piece) }
  claim every run: Piece {
    if any_has_run(old pieces, run) { has_run(result, run) }
  }

  claim every words: Text {
    if result.has(:literal(words)) {
      has_literal(old pieces, words) or ((old pieces).size > 1 and words == separator)
    }
  }

  claim if (old pieces).size == 1 { result == (old pieces)[0] }

  var joined = List<Part>()
  for at, piece in take pieces {
    if at > 0 { add_literal(edit joined, separator) }
    proof runs_survive(joined, piece, [])
    joined.append(piece)
  }

  joined
}

fn Join.around(self, take left: Piece, take right: Piece) -> Piece {
  claim every field: Text {
    times_shown(result, field) == times_shown(left, field) + times_shown(right, field)
  }

  claim every slot: Slot {
    result.has(:slot(slot)) == (left.has(:slot(slot)) or right.has(:slot(slot)))
  }

  claim result == @wording(left, right)
  claim every run: Piece {
    if has_run(left, run) or has_run(right, run) { has_run(result, run) }
  }

  proof runs_survive(as_literal(@before), left, as_literal(@between) + right + as_literal(@after))
  proof runs_survive(as_literal(@before) + left + as_literal(@between), right, as_literal(@after))
  var joined = left
  if not @before.is_empty() { joined.insert(0, :literal(@before)) }
  add_literal(edit joined, @between)
  joined.append(right)
  add_literal(edit joined, @after)
  joined
}

fn add_literal(edit piece: Piece, words: Str) {
  if not words.is_empty() { piece.push(:literal(words)) }
}

spec fn Join.fits_a_pair(self, pieces: [Piece]) -> Bool {
  any i, left in pieces {
    any j, right in pieces { i != j and @left.accepts(left) and @right.accepts(right) }
  }
}

// Both sides list fields, and they share none.
spec fn are_apart(left: Side, right: Side) -> Bool {
  left is :only(left_fields)
    and right is :only(right_fields)
    and every field in left_fields { not right_fields.has(field) }
}

// One piece is the join's text around two sides, and each side holds every piece that fitted it.
// No piece that fits a side remains.
spec fn Join.has_gathered(self, after: [Piece], before: [Piece]) -> Bool {
  (every piece in after { not @left.accepts(piece) and not @right.accepts(piece) })
    and any left: Piece {
      any right: Piece {
        @left.is_gathered_in(left, before)
          and @right.is_gathered_in(right, before)
          and any piece in after { piece == @wording(left, right) }
      }
    }
}

spec fn Side.is_gathered_in(self, gathered: [Part], pieces: [Piece]) -> Bool {
  every piece in pieces {
    if @accepts(piece) { has_run(gathered, piece) }
  }
}

spec fn Join.wording(self, left: [Part], right: [Part]) -> [Part] {
  as_literal(@before) + left + as_literal(@between) + right + as_literal(@after)
}

spec fn as_literal(words: Str) -> [Part] {
  if words.is_empty() { [] } else { [Part.literal(words)] }
}

// How many slots all the pieces have for a field.
pub spec fn times_in(pieces: [Piece], field: Text) -> Int {
  pieces.sum(piece => times_shown(piece, field))
}

pub spec fn has_slot(pieces: [Piece], slot: Slot) -> Bool {
  any piece in pieces { piece.has(:slot(slot)) }
}

pub spec fn has_literal(pieces: [Piece], words: Text) -> Bool {
  any piece in pieces { piece.has(:literal(words)) }
}

pub spec fn Join.has_literal(self, words: Text) -> Bool {
  words == @before or words == @between or words == @after
}

// No slot was lost, repeated or changed.
pub spec fn same_slots(after: [Piece], before: [Piece]) -> Bool {
  (every field: Text { times_in(after, field) == times_in(before, field) })
    and every slot: Slot { has_slot(after, slot) == has_slot(before, slot) }
}

pub spec fn any_has_run(pieces: [Piece], run: [Part]) -> Bool {
  any piece in pieces { has_run(piece, run) }
}

// No piece was split, reordered or reworded.
pub spec fn keeps_runs(after: [Piece], before: [Piece]) -> Bool {
  every run: Piece {
    if any_has_run(before, run) { any_has_run(after, run) }
  }
}

// A side doesn't accept a piece that has the slots of one from the other side.
proof fn is_ruled_out(side: Side, other: Side, inner: Piece, whole: Piece) {
  require are_apart(side, other) or are_apart(other, side)
  require other.accepts(inner)
  require every slot: Slot {
    if inner.has(:slot(slot)) { whole.has(:slot(slot)) }
  }

  claim not side.accepts(whole)
}

// Whatever is in a list of pieces is in one of the lists that they were shared out among.
proof fn is_shared_out(whole: [Piece], a: [Piece], b: [Piece], c: [Piece]) {
  require every piece: Piece {
    whole.has(piece) == (a.has(piece) or b.has(piece) or c.has(piece))
  }

  claim every slot: Slot {
    has_slot(whole, slot) == (has_slot(a, slot) or has_slot(b, slot) or has_slot(c, slot))
  }

  claim every words: Text {
    has_literal(whole, words)
      == (has_literal(a, words) or has_literal(b, words) or has_literal(c, words))
  }

  claim every run: Piece {
    any_has_run(whole, run) == (any_has_run(a, run) or any_has_run(b, run) or any_has_run(c, run))
  }
}
