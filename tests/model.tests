// Compares the package with a slow, plain model that shares none of its code. The model works on
// generated values, which reach the package as text.
import fieldpatterns {
  Candidate, Catalog, Choice, Contender, Fit, Mismatch, Penalties, Reason, Width,
}
import random

// There are few fields, so that patterns often overlap. Most of the names are easy to mix up.
table Field | written: Str {
  a         | "postCode"
  b         | "postcode"
  c         | "post code"
  d         | "post"
  e         | "年"
}

data Cell { field: Field, width: Width, is_locked: Bool }
data Wish { field: Field, width: Width, is_available: Bool }

// An empty side stands for `*`.
data Link { left: List<Field>, right: List<Field> }

data World {
  patterns: List<List<Cell>>,
  links: List<Link>,
  wishes: List<Wish>,
  // These are available too, unless a wish says otherwise.
  spare: List<Field>,
  separator: Text,
  penalties: Penalties,
}

data Fragment { fields: List<Field>, written: Text }

// Drops repeated fields, since a pattern that has one is refused and a request can't hold one.
fn tidied(world: World) -> World {
  World {
    ..world,
    patterns: world.patterns.map(
      cells => cells.group_by(cell => cell.field).map((_, same) => same[0])
    ),
    wishes: world.wishes.group_by(wish => wish.field).map((_, same) => same[0]),
  }
}

fn write_cell(cell: Cell) -> Text {
  "\{{cell.field.written}:{cell.width.name}{if cell.is_locked { "!" } else { "" }}}"
}

// Each pattern and join carries its number, so the result shows which ones were used.
fn write_pattern(number: Int, cells: [Cell]) -> Text {
  "p{number}({cells.map(write_cell).join("-")})"
}

fn write_join(number: Int, left: Str, right: Str) -> Text { "j{number}[{left}+{right}]" }

fn write_side(fields: [Field]) -> Text {
  if fields.is_empty() { `{*}` } else { "\{{fields.map(field => "{field.written}").join("|")}}" }
}

fn write_link(number: Int, link: Link) -> Text {
  write_join(number, write_side(link.left), write_side(link.right))
}

fn World.real_choice(self) -> Choice {
  var patterns = List<Text>(), joins = List<Text>()
  for number, cells in @patterns { patterns.push(write_pattern(number, cells)) }
  for number, link in @links { joins.push(write_link(number, link)) }

  requested = Map.of(@wishes, wish => ("{wish.field.written}", wish.width))
  var available =
    Set.of(@wishes.filter(wish => wish.is_available).map(wish => "{wish.field.written}"))
  for field in @spare {
    if not requested.has(field.written) { available.add(field.written) }
  }

  Catalog.new(patterns, joins, @separator, @penalties).choose(requested, available)
}

fn wished_width(wishes: [Wish], field: Field) -> Width? {
  (try wishes.first_where(wish => wish.field == field)).width
}

table step_of(width: Width) -> Int {
  :numeric => 1
  :padded  => 2
  :narrow  => 3
  :short   => 4
  :long    => 5
}

// There's no score if the pattern can't be used.
fn World.contender(self, number: Size, wishes: [Wish]) -> Contender? {
  cells = @patterns[number]
  if cells.is_empty() and not wishes.is_empty() { return none }
  left_over = wishes.count(wish => not cells.any(cell => cell.field == wish.field))
  var penalty = left_over * @penalties.left_over, mismatches = 0
  for cell in cells {
    from = step_of(cell.width)
    to = step_of(try wished_width(wishes, cell.field))
    if from == to { continue }
    mismatches += 1
    for _ in min(from, to)..max(from, to) { penalty += @penalties.width_step }
    if min(from, to) <= 2 and max(from, to) >= 3 { penalty += @penalties.number_word }
    if cell.is_locked { penalty += @penalties.locked }
  }

  fit: Fit = match (left_over, mismatches) {
    (0, 0) => :exact
    (0, _) => :near
    else => :partial
  }

  Contender {
    source: write_pattern(number, cells),
    score: Candidate { pattern: number, fit, penalty, left_over, mismatches },
  }
}

// The lowest standing wins.
fn standing(score: Candidate) -> (Bool, Bool, i128, Int, Int) {
  (score.fit != :exact, score.fit != :near, score.penalty, score.left_over, score.mismatches)
}

fn World.fragments(self, wishes: [Wish], edit reasons: List<Reason>) -> List<Fragment> {
  var contenders = List<Contender>()
  for number in 0..@patterns.size {
    if @contender(number, wishes) is some(contender) { contenders.push(contender) }
  }

  // The sort is stable, so a tie goes to the first listed.
  contenders.sort_by(contender => standing(contender.score))
  winner = contenders.first() else {
    for wish in wishes { reasons.push(:no_pattern(wish.field.written)) }
    return wishes.map(wish => Fragment {
      fields: [wish.field],
      written: write_cell(Cell { field: wish.field, width: wish.width, is_locked: false }),
    })
  }

  reasons.push(:chose(winner))
  if contenders.get(1) is some(second) { reasons.push(:runner_up(second)) }

  number = winner.score.pattern
  var cells = copy @patterns[number]
  for edit cell in cells {
    requested = wished_width(wishes, cell.field) else panic("it has a score")
    if cell.width == requested { continue }
    mismatch = Mismatch { field: cell.field.written, written: cell.width, requested }
    if cell.is_locked {
      reasons.push(:kept_locked(mismatch))
    } else {
      reasons.push(:adjusted(mismatch))
      cell.width = requested
    }
  }

  fields = cells.map(cell => cell.field)
  rest = wishes.filter(wish => not fields.has(wish.field))
  var found: List<Fragment> = [Fragment { fields, written: write_pattern(number, cells) }]
  if not rest.is_empty() { found.append(@fragments(rest, edit reasons)) }
  found
}

fn fits(side: [Field], fragment: Fragment) -> Bool {
  side.is_empty() or fragment.fields.all(field => side.has(field))
}

fn Link.gathers(self) -> Bool {
  not @left.is_empty() and not @right.is_empty() and not @left.any(field => @right.has(field))
}

// Goes through the side's names, and takes each fragment that fits when it first meets one of its
// fields.
fn gathered(side: [Field], fragments: [Fragment]) -> List<Fragment> {
  var found = List<Fragment>()
  for field in side {
    for fragment in fragments {
      if fits(side, fragment) and fragment.fields.has(field) { found.push_unique(fragment) }
    }
  }

  found
}

// The fragments that a join would put on its two sides, if it can be used.
fn Link.sides(self, fragments: [Fragment]) -> (List<Fragment>, List<Fragment>)? {
  if @gathers() {
    left = gathered(@left, fragments)
    right = gathered(@right, fragments)
    return if left.is_empty() or right.is_empty() { none } else { (left, right) }
  }

  for i, left in fragments {
    for j, right in fragments {
      if i != j and fits(@left, left) and fits(@right, right) { return ([left], [right]) }
    }
  }

  none
}

fn World.separated(self, fragments: [Fragment], edit used_separator: Bool) -> Text {
  if fragments.size > 1 { used_separator = true }
  fragments.map(fragment => fragment.written).join(@separator.replace(`{`, `{{`).replace(`}`, `}}`))
}

// Tries every join, and starts again from the first after each success.
fn World.linked(
  self,
  fragments: [Fragment],
  edit reasons: List<Reason>,
  edit used_separator: Bool,
) -> Text {
  for number, link in @links {
    (left, right) = link.sides(fragments) else continue
    taken = left + right
    whole = Fragment {
      fields: taken.flat_map(fragment => copy fragment.fields),
      written: write_join(
        number,
        @separated(left, edit used_separator),
        @separated(right, edit used_separator),
      ),
    }

    var fewer = List<Fragment>()
    for fragment in fragments {
      fewer.push_unique(if taken.has(fragment) { whole } else { fragment })
    }

    reasons.push(:joined(write_link(number, link)))
    return @linked(fewer, edit reasons, edit used_separator)
  }

  @separated(fragments, edit used_separator)
}

fn World.check(self) {
  choice = @real_choice()
  wanted = @wishes.filter(wish => wish.is_available)
  var reasons = @wishes
    .filter(wish => not wish.is_available)
    .map(wish => Reason.unavailable(wish.field.written))
  fragments = @fragments(wanted, edit reasons)
  var used_separator = false
  written = @linked(fragments, edit reasons, edit used_separator)
  if used_separator { reasons.push(:separated) }
  expect choice.text() == written
  expect choice.reasons == reasons

  // These don't rely on the model.
  expect not choice.parts.has(:literal(""))
  shown = choice.parts.filter_map(part => if part is :slot(slot) { copy slot.field } else { none })
  expect shown.sorted() == wanted.map(wish => "{wish.field.written}").sorted()
}

test "any catalog and request agree with the model" (world: World) { tidied(world).check() }

fn some_fields(edit rng: random.Rng, most: Int) -> List<Field> {
  var fields = copy Field.all[..]
  rng.shuffle(edit fields)
  fields.first_items(rng.below(most + 1))
}

fn some_width(edit rng: random.Rng) -> Width { Width.all[rng.below(Width.all.size)] }

// Small patterns, large requests and low penalties make compositions and ties common.
fn busy_world(edit rng: random.Rng) -> World {
  World {
    patterns: List.filled_by(rng.below(9), _ => some_fields(edit rng, 3)
      .map(field => Cell { field, width: some_width(edit rng), is_locked: rng.below(3) == 0 })),
    links: List.filled_by(rng.below(5), _ => Link {
      left: some_fields(edit rng, 4),
      right: some_fields(edit rng, 4),
    }),
    wishes: some_fields(edit rng, 7)
      .map(field => Wish { field, width: some_width(edit rng), is_available: rng.below(6) > 0 }),
    spare: some_fields(edit rng, 5),
    separator: ["; ", "", `}{`][rng.below(3)],
    penalties: Penalties {
      width_step: u32(rng.below(3)),
      number_word: u32(rng.below(4)),
      locked: u32(rng.below(4)),
      left_over: u32(rng.below(8)),
    },
  }
}

test "busy catalogs agree with the model" {
  var rng = random.new(1)
  for _ in 0..5000 { busy_world(edit rng).check() }
}

// Deals some fields to two sides that share none, and may list a name more than once.
fn gathering_link(edit rng: random.Rng) -> Link {
  var fields = copy Field.all[..]
  rng.shuffle(edit fields)
  cut = 1 + rng.below(fields.size - 1)
  Link {
    left: List.filled_by(1 + rng.below(6), _ => fields[rng.below(cut)]),
    right: List.filled_by(1 + rng.below(6), _ => fields[cut + rng.below(fields.size - cut)]),
  }
}

// Two sides that are drawn separately seldom share no field and have several pieces to take.
test "joins that gather agree with the model, among other joins" {
  var rng = random.new(2)
  for _ in 0..5000 {
    var world = busy_world(edit rng)
    world.patterns.truncate(rng.below(4))
    world.links.truncate(rng.below(3))
    for _ in 0..=rng.below(3) {
      world.links.insert(rng.below(world.links.size + 1), gathering_link(edit rng))
    }

    world.check()
  }
}
