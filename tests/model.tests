// A slow, plain model of the package's rules, which shares none of its code.
import fieldpatterns {
  Candidate, Contender, DroppedSection, Fit, LimitedField, Mismatch, Reason, WideLock, Width,
}
import ./worlds {
  Cell, Field, Link, Node, Wish, World, all_cells, escaped, own_cells, write_cell, write_join,
  write_link, write_pattern,
}

data Fragment { fields: List<Field>, written: Text }

fn wished_width(wishes: [Wish], field: Field) -> Width? {
  (try wishes.first_where(wish => wish.field == field)).width
}

pub table step_of(width: Width) -> Int {
  :numeric => 1
  :padded  => 2
  :narrow  => 3
  :short   => 4
  :long    => 5
}

fn World.can_write(self, field: Field, width: Width) -> Bool {
  @limits.all(limit => limit.field != field or step_of(width) <= step_of(limit.widest))
}

fn World.is_too_wide(self, cell: Cell) -> Bool {
  cell.is_locked and not @can_write(cell.field, cell.width)
}

// Narrows the wish a step at a time, until it can be written.
fn World.limited(self, wish: Wish, edit reasons: List<Reason>) -> Wish {
  var width = wish.width
  while not @can_write(wish.field, width) { width = Width.all[Int(width) - 1] }
  if width != wish.width {
    reasons.push(:limited(LimitedField {
      field: wish.field.written,
      requested: wish.width,
      limit: width,
    }))
  }

  Wish { ..wish, width }
}

// Returns the nodes with no section among them. `wishes` are those still to be placed, and
// `stood_for` has the fields of the fallbacks that have been shown.
fn World.trimmed(
  self,
  nodes: [Node],
  wishes: [Wish],
  edit dropped: List<DroppedSection>,
  edit stood_for: List<Field>,
) -> List<Node> {
  var found = List<Node>()
  for node in nodes {
    :section(inner, fallback) = node else {
      found.push(node)
      continue
    }

    missing = own_cells(inner).filter(cell => wished_width(wishes, cell.field) is none)
    if missing.is_empty() {
      found.append(@trimmed(inner, wishes, edit dropped, edit stood_for))
      continue
    }

    requested = @wishes.filter(wish => all_cells(inner).any(cell => cell.field == wish.field))
    used_fallback = not fallback.is_empty()
      and not requested.is_empty()
      and not requested.any(wish => wish.is_available)
      and not all_cells(inner).any(cell => stood_for.has(cell.field))
    if used_fallback {
      found.push(:words(fallback))
      stood_for.append(requested.map(wish => wish.field))
    }

    dropped.push(DroppedSection {
      needs: missing.map(cell => "{cell.field.written}"),
      used_fallback,
    })
  }

  found
}

// There's no score if the pattern can't be used.
fn World.contender(self, number: Size, wishes: [Wish], take stood_for: List<Field>) -> Contender? {
  var dropped = List<DroppedSection>()
  cells = own_cells(@trimmed(@patterns[number], wishes, edit dropped, edit stood_for))
  if cells.is_empty() and not wishes.is_empty() { return none }
  if cells.any(cell => @is_too_wide(cell)) { return none }
  left_over = wishes.count(wish => not cells.any(cell => cell.field == wish.field))
  var penalty = left_over * @penalties.left_over, mismatches = 0
  for cell in cells {
    from = step_of(cell.width)
    to = step_of(try wished_width(wishes, cell.field))
    if from == to { continue }
    mismatches += 1
    for _ in min(from, to)..max(from, to) { penalty += @penalties.width_step }
    if min(from, to) <= 2 and max(from, to) >= 3 { penalty += @penalties.number_word }
    if cell.is_locked { penalty += @penalties.locked }
  }

  fit: Fit = match (left_over, mismatches) {
    (0, 0) => :exact
    (0, _) => :near
    else => :partial
  }

  Contender {
    source: write_pattern(number, @patterns[number]),
    score: Candidate {
      pattern: number,
      fit,
      penalty,
      left_over,
      mismatches,
      has_dropped: not dropped.is_empty(),
      shows_fallback: dropped.any(section => section.used_fallback),
    },
  }
}

// `wishes` are all of the wanted fields.
fn World.wide_lock(self, number: Size, wishes: [Wish]) -> WideLock? {
  var dropped = List<DroppedSection>(), stood_for = List<Field>()
  cells = own_cells(@trimmed(@patterns[number], wishes, edit dropped, edit stood_for))
  if cells.any(cell => wished_width(wishes, cell.field) is none) { return none }
  first = try cells.first_where(cell => @is_too_wide(cell))
  WideLock {
    source: write_pattern(number, @patterns[number]),
    field: first.field.written,
    limit: (try @limits.first_where(limit => limit.field == first.field)).widest,
  }
}

// The lowest standing wins.
fn standing(score: Candidate) -> (Bool, Bool, i128, Int, Int, Bool, Bool) {
  (
    score.fit != :exact,
    score.fit != :near,
    score.penalty,
    score.left_over,
    score.mismatches,
    not score.shows_fallback,
    score.has_dropped,
  )
}

fn World.fragments(
  self,
  wishes: [Wish],
  take stood_for: List<Field>,
  edit reasons: List<Reason>,
) -> List<Fragment> {
  var contenders = List<Contender>()
  for number in 0..@patterns.size {
    if @contender(number, wishes, stood_for) is some(contender) { contenders.push(contender) }
  }

  // The sort is stable, so a tie goes to the first listed.
  contenders.sort_by(contender => standing(contender.score))
  winner = contenders.first() else {
    for wish in wishes { reasons.push(:no_pattern(wish.field.written)) }
    return wishes.map(wish => Fragment {
      fields: [wish.field],
      written: write_cell(Cell { field: wish.field, width: wish.width, is_locked: false }),
    })
  }

  reasons.push(:chose(winner))
  if contenders.get(1) is some(second) { reasons.push(:runner_up(second)) }

  number = winner.score.pattern
  var dropped = List<DroppedSection>()
  var nodes = @trimmed(@patterns[number], wishes, edit dropped, edit stood_for)
  for section in dropped { reasons.push(:dropped(section)) }
  for edit node in nodes {
    :cell(cell) = edit node else continue
    requested = wished_width(wishes, cell.field) else panic("it has a score")
    if cell.width == requested { continue }
    mismatch = Mismatch { field: cell.field.written, written: cell.width, requested }
    if cell.is_locked {
      reasons.push(:kept_locked(mismatch))
    } else {
      reasons.push(:adjusted(mismatch))
      cell.width = requested
    }
  }

  fields = own_cells(nodes).map(cell => cell.field)
  rest = wishes.filter(wish => not fields.has(wish.field))
  var found: List<Fragment> = [Fragment { fields, written: write_pattern(number, nodes) }]
  if not rest.is_empty() { found.append(@fragments(rest, stood_for, edit reasons)) }
  found
}

fn fits(side: [Field], fragment: Fragment) -> Bool {
  side.is_empty() or fragment.fields.all(field => side.has(field))
}

fn Link.gathers(self) -> Bool {
  not @left.is_empty() and not @right.is_empty() and not @left.any(field => @right.has(field))
}

// Goes through the side's names, and takes each fragment that fits when it first meets one of its
// fields.
fn gathered(side: [Field], fragments: [Fragment]) -> List<Fragment> {
  var found = List<Fragment>()
  for field in side {
    for fragment in fragments {
      if fits(side, fragment) and fragment.fields.has(field) { found.push_unique(fragment) }
    }
  }

  found
}

// The fragments that a join would put on its two sides, if it can be used.
fn Link.sides(self, fragments: [Fragment]) -> (List<Fragment>, List<Fragment>)? {
  if @gathers() {
    left = gathered(@left, fragments)
    right = gathered(@right, fragments)
    return if left.is_empty() or right.is_empty() { none } else { (left, right) }
  }

  for i, left in fragments {
    for j, right in fragments {
      if i != j and fits(@left, left) and fits(@right, right) { return ([left], [right]) }
    }
  }

  none
}

fn World.separated(self, fragments: [Fragment], edit used_separator: Bool) -> Text {
  if fragments.size > 1 { used_separator = true }
  fragments.map(fragment => fragment.written).join(escaped(@separator))
}

// Tries every join, and starts again from the first after each success.
fn World.linked(
  self,
  fragments: [Fragment],
  edit reasons: List<Reason>,
  edit used_separator: Bool,
) -> Text {
  for number, link in @links {
    (left, right) = link.sides(fragments) else continue
    taken = left + right
    whole = Fragment {
      fields: taken.flat_map(fragment => copy fragment.fields),
      written: write_join(
        number,
        @separated(left, edit used_separator),
        @separated(right, edit used_separator),
      ),
    }

    var fewer = List<Fragment>()
    for fragment in fragments {
      fewer.push_unique(if taken.has(fragment) { whole } else { fragment })
    }

    reasons.push(:joined(write_link(number, link)))
    return @linked(fewer, edit reasons, edit used_separator)
  }

  @separated(fragments, edit used_separator)
}

// The parts, in the notation of patterns, and the reasons.
pub data Answer { written: Text, reasons: List<Reason> }

pub fn answer_for(world: World) -> Answer {
  var reasons = world.wishes
    .filter(wish => not wish.is_available)
    .map(wish => Reason.unavailable(wish.field.written))
  wanted =
    world.wishes.filter(wish => wish.is_available).map(wish => world.limited(wish, edit reasons))
  for number in 0..world.patterns.size {
    if world.wide_lock(number, wanted) is some(lock) { reasons.push(:passed_over(lock)) }
  }

  fragments = world.fragments(wanted, [], edit reasons)
  var used_separator = false
  written = world.linked(fragments, edit reasons, edit used_separator)
  if used_separator { reasons.push(:separated) }
  Answer { written, reasons }
}

// Whether the pattern could be chosen in a round that has these wishes still to place.
pub fn can_use(world: World, number: Size, wishes: [Wish]) -> Bool {
  world.contender(number, wishes, []) is not none
}
