// A slow, plain model of the package's rules, which shares none of its code. It follows the steps
// of "How it chooses" in README.md.
import fieldpatterns {
  Candidate, Contender, DroppedSection, Fit, LimitedField, Mismatch, Reason, WideLock, Width,
}
import ./worlds {
  Cell, Field, Link, Node, Wish, World, all_cells, escaped, own_cells, write_cell, write_join,
  write_link, write_pattern,
}

// The parts, in the notation of patterns, and the reasons.
pub data Answer { written: Text, reasons: List<Reason> }

// A pattern that has been used, a bare slot, or several of those once joined.
data Fragment { fields: List<Field>, written: Text }

// The wishes that are still to be placed, and the fields of the fallbacks that have been shown.
data Round { unplaced: List<Wish>, stood_for: List<Field> = [] }

pub fn answer_for(world: World) -> Answer {
  var reasons = world.wishes
    .filter(wish => not wish.is_available)
    .map(wish => Reason.unavailable(wish.field.written))
  wanted =
    world.wishes.filter(wish => wish.is_available).map(wish => world.limited(wish, edit reasons))

  first = Round { unplaced: wanted }
  for number in 0..world.patterns.size {
    if world.wide_lock(number, first) is some(lock) { reasons.push(:passed_over(lock)) }
  }

  fragments = world.fragments(first, edit reasons)
  var used_separator = false
  written = world.linked(fragments, edit reasons, edit used_separator)
  if used_separator { reasons.push(:separated) }
  Answer { written, reasons }
}

// Widths and limits

pub table step_of(width: Width) -> Int {
  :numeric => 1
  :padded  => 2
  :narrow  => 3
  :short   => 4
  :long    => 5
}

// Narrows the wish a step at a time, until it can be written.
fn World.limited(self, wish: Wish, edit reasons: List<Reason>) -> Wish {
  var width = wish.width
  while not @can_write(wish.field, width) { width = Width.all[Int(width) - 1] }
  if width != wish.width {
    reasons.push(:limited(LimitedField {
      field: wish.field.written,
      requested: wish.width,
      limit: width,
    }))
  }

  Wish { ..wish, width }
}

fn World.can_write(self, field: Field, width: Width) -> Bool {
  @limits.all(limit => limit.field != field or step_of(width) <= step_of(limit.widest))
}

fn World.is_too_wide(self, cell: Cell) -> Bool {
  cell.is_locked and not @can_write(cell.field, cell.width)
}

// The pattern's first lock that's too wide, if nothing else rules the pattern out.
fn World.wide_lock(self, number: Size, round: Round) -> WideLock? {
  cells = own_cells(@trimmed(@patterns[number], round).nodes)
  if cells.any(cell => round.width_of(cell.field) is none) { return none }
  first = try cells.first_where(cell => @is_too_wide(cell))
  WideLock {
    source: write_pattern(number, @patterns[number]),
    field: first.field.written,
    limit: (try @limits.first_where(limit => limit.field == first.field)).widest,
  }
}

// It's none unless the field is still to be placed.
fn Round.width_of(self, field: Field) -> Width? {
  (try @unplaced.first_where(wish => wish.field == field)).width
}

// Trimming

// The nodes have no section among them. `stood_for` has the fields of the fallbacks that they show.
data Trimmed {
  nodes: List<Node> = [],
  dropped: List<DroppedSection> = [],
  stood_for: List<Field> = [],
}

fn World.trimmed(self, nodes: [Node], round: Round) -> Trimmed {
  var whole = Trimmed {}
  for node in nodes {
    left = match node {
      :section(inner, fallback) => @trimmed_section(inner, fallback, round)
      else => Trimmed { nodes: [node] }
    }

    whole.nodes.append(left.nodes)
    whole.dropped.append(left.dropped)
    whole.stood_for.append(left.stood_for)
  }

  whole
}

// A section is kept, or gives way to its fallback, or leaves nothing.
fn World.trimmed_section(self, inner: [Node], fallback: Text, round: Round) -> Trimmed {
  needs = own_cells(inner)
    .filter(cell => round.width_of(cell.field) is none)
    .map(cell => "{cell.field.written}")
  if needs.is_empty() { return @trimmed(inner, round) }

  requested = @wishes.filter(wish => all_cells(inner).any(cell => cell.field == wish.field))
  used_fallback = not fallback.is_empty()
    and not requested.is_empty()
    and not requested.any(wish => wish.is_available)
    and not all_cells(inner).any(cell => round.stood_for.has(cell.field))
  dropped: List<DroppedSection> = [DroppedSection { needs, used_fallback }]
  if not used_fallback { return Trimmed { dropped } }
  Trimmed { nodes: [:words(fallback)], dropped, stood_for: requested.map(wish => wish.field) }
}

// Scoring

// There's no score if the pattern can't be used.
fn World.contender(self, number: Size, round: Round) -> Contender? {
  trimmed = @trimmed(@patterns[number], round)
  cells = own_cells(trimmed.nodes)
  if cells.is_empty() and not round.unplaced.is_empty() { return none }
  if cells.any(cell => @is_too_wide(cell)) { return none }
  left_over = round.unplaced.count(wish => not cells.any(cell => cell.field == wish.field))
  var penalty = left_over * @penalties.left_over, mismatches = 0
  for cell in cells {
    from = step_of(cell.width)
    to = step_of(try round.width_of(cell.field))
    if from == to { continue }
    mismatches += 1
    for _ in min(from, to)..max(from, to) { penalty += @penalties.width_step }
    if min(from, to) <= 2 and max(from, to) >= 3 { penalty += @penalties.number_word }
    if cell.is_locked { penalty += @penalties.locked }
  }

  fit: Fit = match (left_over, mismatches) {
    (0, 0) => :exact
    (0, _) => :near
    else => :partial
  }

  Contender {
    source: write_pattern(number, @patterns[number]),
    score: Candidate {
      pattern: number,
      fit,
      penalty,
      left_over,
      mismatches,
      has_dropped: not trimmed.dropped.is_empty(),
      shows_fallback: trimmed.dropped.any(section => section.used_fallback),
    },
  }
}

// Whether the pattern could be chosen in a round that has these wishes still to place.
pub fn can_use(world: World, number: Size, unplaced: [Wish]) -> Bool {
  world.contender(number, Round { unplaced }) is not none
}

// The lowest standing wins.
fn standing(score: Candidate) -> (Bool, Bool, i128, Int, Int, Bool, Bool) {
  (
    score.fit != :exact,
    score.fit != :near,
    score.penalty,
    score.left_over,
    score.mismatches,
    not score.shows_fallback,
    score.has_dropped,
  )
}

// The rounds

// The winners of this round and of those after it, and then a bare slot for each field that's left.
fn World.fragments(self, round: Round, edit reasons: List<Reason>) -> List<Fragment> {
  var contenders = List<Contender>()
  for number in 0..@patterns.size {
    if @contender(number, round) is some(contender) { contenders.push(contender) }
  }

  // The sort is stable, so a tie goes to the first listed.
  contenders.sort_by(contender => standing(contender.score))
  winner = contenders.first() else return round.unplaced.map(wish => bare(wish, edit reasons))
  reasons.push(:chose(winner))
  if contenders.get(1) is some(second) { reasons.push(:runner_up(second)) }

  number = winner.score.pattern
  trimmed = @trimmed(@patterns[number], round)
  for section in trimmed.dropped { reasons.push(:dropped(section)) }
  nodes = trimmed.nodes.map(node => adjusted(node, round, edit reasons))
  fields = own_cells(nodes).map(cell => cell.field)
  next = Round {
    unplaced: round.unplaced.filter(wish => not fields.has(wish.field)),
    stood_for: round.stood_for + trimmed.stood_for,
  }

  var found: List<Fragment> = [Fragment { fields, written: write_pattern(number, nodes) }]
  if not next.unplaced.is_empty() { found.append(@fragments(next, edit reasons)) }
  found
}

// A cell takes the requested width, unless it's locked.
fn adjusted(node: Node, round: Round, edit reasons: List<Reason>) -> Node {
  :cell(cell) = node else return node
  requested = round.width_of(cell.field) else panic("its pattern has a score")
  if cell.width == requested { return node }
  mismatch = Mismatch { field: cell.field.written, written: cell.width, requested }
  if cell.is_locked {
    reasons.push(:kept_locked(mismatch))
    return node
  }

  reasons.push(:adjusted(mismatch))
  :cell(Cell { ..cell, width: requested })
}

fn bare(wish: Wish, edit reasons: List<Reason>) -> Fragment {
  reasons.push(:no_pattern(wish.field.written))
  Fragment {
    fields: [wish.field],
    written: write_cell(Cell { field: wish.field, width: wish.width, is_locked: false }),
  }
}

// Joining

// Tries every join, and starts again from the first after each success.
fn World.linked(
  self,
  fragments: [Fragment],
  edit reasons: List<Reason>,
  edit used_separator: Bool,
) -> Text {
  for number, link in @links {
    (left, right) = link.sides(fragments) else continue
    taken = left + right
    whole = Fragment {
      fields: taken.flat_map(fragment => copy fragment.fields),
      written: write_join(
        number,
        @separated(left, edit used_separator),
        @separated(right, edit used_separator),
      ),
    }

    var fewer = List<Fragment>()
    for fragment in fragments {
      fewer.push_unique(if taken.has(fragment) { whole } else { fragment })
    }

    reasons.push(:joined(write_link(number, link)))
    return @linked(fewer, edit reasons, edit used_separator)
  }

  @separated(fragments, edit used_separator)
}

// The fragments that a join would put on its two sides, if it can be used.
fn Link.sides(self, fragments: [Fragment]) -> (List<Fragment>, List<Fragment>)? {
  if @gathers() {
    left = gathered(@left, fragments)
    right = gathered(@right, fragments)
    return if left.is_empty() or right.is_empty() { none } else { (left, right) }
  }

  for i, left in fragments {
    for j, right in fragments {
      if i != j and fits(@left, left) and fits(@right, right) { return ([left], [right]) }
    }
  }

  none
}

fn Link.gathers(self) -> Bool {
  not @left.is_empty() and not @right.is_empty() and not @left.any(field => @right.has(field))
}

// Goes through the side's names, and takes each fragment that fits when it first meets one of its
// fields.
fn gathered(side: [Field], fragments: [Fragment]) -> List<Fragment> {
  var found = List<Fragment>()
  for field in side {
    for fragment in fragments {
      if fits(side, fragment) and fragment.fields.has(field) { found.push_unique(fragment) }
    }
  }

  found
}

fn fits(side: [Field], fragment: Fragment) -> Bool {
  side.is_empty() or fragment.fields.all(field => side.has(field))
}

fn World.separated(self, fragments: [Fragment], edit used_separator: Bool) -> Text {
  if fragments.size > 1 { used_separator = true }
  fragments.map(fragment => fragment.written).join(escaped(@separator))
}
