// Compares the package with a slow, plain model that shares none of its code. The model works on
// generated values, which reach the package as text.
import fieldpatterns {
  Candidate, Catalog, Choice, Contender, DroppedSection, Fit, LimitedField, Mismatch, Penalties,
  Reason, WideLock, Width,
}
import random

// There are few fields, so that patterns often overlap. Most of the names are easy to mix up.
table Field | written: Str {
  a         | "postCode"
  b         | "postcode"
  c         | "post code"
  d         | "post"
  e         | "年"
}

data Cell { field: Field, width: Width, is_locked: Bool }
data Wish { field: Field, width: Width, is_available: Bool }
data Limit { field: Field, widest: Width }

// A pattern is a tree here. An empty fallback stands for none.
type Node = cell(Cell) | words(Text) | section(List<Node>, Text)

// An empty side stands for `*`.
data Link { left: List<Field>, right: List<Field> }

data World {
  patterns: List<List<Node>>,
  links: List<Link>,
  wishes: List<Wish>,
  // These are available too, unless a wish says otherwise.
  spare: List<Field>,
  limits: List<Limit> = [],
  separator: Text,
  penalties: Penalties,
}

data Fragment { fields: List<Field>, written: Text }

// Drops repeated fields, since a pattern that has one is refused and a request can't hold one.
fn tidied(world: World) -> World {
  World {
    ..world,
    patterns: world.patterns.map(nodes => {
      var seen = List<Field>()
      tidied_nodes(nodes, edit seen)
    }),
    wishes: world.wishes.group_by(wish => wish.field).map((_, same) => same[0]),
    limits: world.limits.group_by(limit => limit.field).map((_, same) => same[0]),
  }
}

// A section with no slot of its own is refused too, so its contents take its place.
fn tidied_nodes(nodes: [Node], edit seen: List<Field>) -> List<Node> {
  var found = List<Node>()
  for node in nodes {
    match node {
      :cell(cell) => if not seen.has(cell.field) {
        seen.push(cell.field)
        found.push(node)
      }
      :words(_) => found.push(node)
      :section(inner, fallback) => {
        tidy = tidied_nodes(inner, edit seen)
        if own_cells(tidy).is_empty() {
          found.append(tidy)
        } else {
          found.push(:section(tidy, fallback))
        }
      }
    }
  }

  found
}

fn own_cells(nodes: [Node]) -> List<Cell> {
  nodes.filter_map(node => if node is :cell(cell) { cell } else { none })
}

fn all_cells(nodes: [Node]) -> List<Cell> {
  var cells = own_cells(nodes)
  for node in nodes {
    if node is :section(inner, _) { cells.append(all_cells(inner)) }
  }

  cells
}

fn escaped(words: Str) -> Text { words.replace(`{`, `{{`).replace(`}`, `}}`) }

fn write_cell(cell: Cell) -> Text {
  "\{{cell.field.written}:{cell.width.name}{if cell.is_locked { "!" } else { "" }}}"
}

fn write_nodes(nodes: [Node]) -> Text {
  var written: Text = ""
  for node in nodes {
    written.add(match node {
      :cell(cell) => write_cell(cell)
      :words(words) => escaped(words)
      :section(inner, fallback) => {
        mark = if fallback.is_empty() { "" } else { `{|}` }
        "\{[}{write_nodes(inner)}{mark}{escaped(fallback)}\{]}"
      }
    })
  }

  written
}

// Each pattern and join carries its number, so the result shows which ones were used.
fn write_pattern(number: Int, nodes: [Node]) -> Text { "p{number}({write_nodes(nodes)})" }

fn write_join(number: Int, left: Str, right: Str) -> Text { "j{number}[{left}+{right}]" }

fn write_side(fields: [Field]) -> Text {
  if fields.is_empty() { `{*}` } else { "\{{fields.map(field => "{field.written}").join("|")}}" }
}

fn write_link(number: Int, link: Link) -> Text {
  write_join(number, write_side(link.left), write_side(link.right))
}

fn World.real_choice(self) -> Choice {
  var patterns = List<Text>(), joins = List<Text>()
  for number, nodes in @patterns { patterns.push(write_pattern(number, nodes)) }
  for number, link in @links { joins.push(write_link(number, link)) }

  requested = Map.of(@wishes, wish => ("{wish.field.written}", wish.width))
  var available =
    Set.of(@wishes.filter(wish => wish.is_available).map(wish => "{wish.field.written}"))
  for field in @spare {
    if not requested.has(field.written) { available.add(field.written) }
  }

  limits = Map.of(@limits, limit => ("{limit.field.written}", limit.widest))
  Catalog.new(patterns, joins, @separator, @penalties).choose(requested, available, limits)
}

fn wished_width(wishes: [Wish], field: Field) -> Width? {
  (try wishes.first_where(wish => wish.field == field)).width
}

table step_of(width: Width) -> Int {
  :numeric => 1
  :padded  => 2
  :narrow  => 3
  :short   => 4
  :long    => 5
}

fn World.can_write(self, field: Field, width: Width) -> Bool {
  @limits.all(limit => limit.field != field or step_of(width) <= step_of(limit.widest))
}

fn World.is_too_wide(self, cell: Cell) -> Bool {
  cell.is_locked and not @can_write(cell.field, cell.width)
}

// Narrows the wish a step at a time, until it can be written.
fn World.limited(self, wish: Wish, edit reasons: List<Reason>) -> Wish {
  var width = wish.width
  while not @can_write(wish.field, width) { width = Width.all[Int(width) - 1] }
  if width != wish.width {
    reasons.push(:limited(LimitedField {
      field: wish.field.written,
      requested: wish.width,
      limit: width,
    }))
  }

  Wish { ..wish, width }
}

// Returns the nodes with no section among them. `wishes` are those still to be placed, and
// `stood_for` has the fields of the fallbacks that have been shown.
fn World.trimmed(
  self,
  nodes: [Node],
  wishes: [Wish],
  edit dropped: List<DroppedSection>,
  edit stood_for: List<Field>,
) -> List<Node> {
  var found = List<Node>()
  for node in nodes {
    :section(inner, fallback) = node else {
      found.push(node)
      continue
    }

    missing = own_cells(inner).filter(cell => wished_width(wishes, cell.field) is none)
    if missing.is_empty() {
      found.append(@trimmed(inner, wishes, edit dropped, edit stood_for))
      continue
    }

    requested = @wishes.filter(wish => all_cells(inner).any(cell => cell.field == wish.field))
    used_fallback = not fallback.is_empty()
      and not requested.is_empty()
      and not requested.any(wish => wish.is_available)
      and not all_cells(inner).any(cell => stood_for.has(cell.field))
    if used_fallback {
      found.push(:words(fallback))
      stood_for.append(requested.map(wish => wish.field))
    }

    dropped.push(DroppedSection {
      needs: missing.map(cell => "{cell.field.written}"),
      used_fallback,
    })
  }

  found
}

// There's no score if the pattern can't be used.
fn World.contender(self, number: Size, wishes: [Wish], take stood_for: List<Field>) -> Contender? {
  var dropped = List<DroppedSection>()
  cells = own_cells(@trimmed(@patterns[number], wishes, edit dropped, edit stood_for))
  if cells.is_empty() and not wishes.is_empty() { return none }
  if cells.any(cell => @is_too_wide(cell)) { return none }
  left_over = wishes.count(wish => not cells.any(cell => cell.field == wish.field))
  var penalty = left_over * @penalties.left_over, mismatches = 0
  for cell in cells {
    from = step_of(cell.width)
    to = step_of(try wished_width(wishes, cell.field))
    if from == to { continue }
    mismatches += 1
    for _ in min(from, to)..max(from, to) { penalty += @penalties.width_step }
    if min(from, to) <= 2 and max(from, to) >= 3 { penalty += @penalties.number_word }
    if cell.is_locked { penalty += @penalties.locked }
  }

  fit: Fit = match (left_over, mismatches) {
    (0, 0) => :exact
    (0, _) => :near
    else => :partial
  }

  Contender {
    source: write_pattern(number, @patterns[number]),
    score: Candidate {
      pattern: number,
      fit,
      penalty,
      left_over,
      mismatches,
      has_dropped: not dropped.is_empty(),
      shows_fallback: dropped.any(section => section.used_fallback),
    },
  }
}

// `wishes` are all of the wanted fields.
fn World.wide_lock(self, number: Size, wishes: [Wish]) -> WideLock? {
  var dropped = List<DroppedSection>(), stood_for = List<Field>()
  cells = own_cells(@trimmed(@patterns[number], wishes, edit dropped, edit stood_for))
  if cells.any(cell => wished_width(wishes, cell.field) is none) { return none }
  first = try cells.first_where(cell => @is_too_wide(cell))
  WideLock {
    source: write_pattern(number, @patterns[number]),
    field: first.field.written,
    limit: (try @limits.first_where(limit => limit.field == first.field)).widest,
  }
}

// The lowest standing wins.
fn standing(score: Candidate) -> (Bool, Bool, i128, Int, Int, Bool, Bool) {
  (
    score.fit != :exact,
    score.fit != :near,
    score.penalty,
    score.left_over,
    score.mismatches,
    not score.shows_fallback,
    score.has_dropped,
  )
}

fn World.fragments(
  self,
  wishes: [Wish],
  take stood_for: List<Field>,
  edit reasons: List<Reason>,
) -> List<Fragment> {
  var contenders = List<Contender>()
  for number in 0..@patterns.size {
    if @contender(number, wishes, stood_for) is some(contender) { contenders.push(contender) }
  }

  // The sort is stable, so a tie goes to the first listed.
  contenders.sort_by(contender => standing(contender.score))
  winner = contenders.first() else {
    for wish in wishes { reasons.push(:no_pattern(wish.field.written)) }
    return wishes.map(wish => Fragment {
      fields: [wish.field],
      written: write_cell(Cell { field: wish.field, width: wish.width, is_locked: false }),
    })
  }

  reasons.push(:chose(winner))
  if contenders.get(1) is some(second) { reasons.push(:runner_up(second)) }

  number = winner.score.pattern
  var dropped = List<DroppedSection>()
  var nodes = @trimmed(@patterns[number], wishes, edit dropped, edit stood_for)
  for section in dropped { reasons.push(:dropped(section)) }
  for edit node in nodes {
    :cell(cell) = edit node else continue
    requested = wished_width(wishes, cell.field) else panic("it has a score")
    if cell.width == requested { continue }
    mismatch = Mismatch { field: cell.field.written, written: cell.width, requested }
    if cell.is_locked {
      reasons.push(:kept_locked(mismatch))
    } else {
      reasons.push(:adjusted(mismatch))
      cell.width = requested
    }
  }

  fields = own_cells(nodes).map(cell => cell.field)
  rest = wishes.filter(wish => not fields.has(wish.field))
  var found: List<Fragment> = [Fragment { fields, written: write_pattern(number, nodes) }]
  if not rest.is_empty() { found.append(@fragments(rest, stood_for, edit reasons)) }
  found
}

fn fits(side: [Field], fragment: Fragment) -> Bool {
  side.is_empty() or fragment.fields.all(field => side.has(field))
}

fn Link.gathers(self) -> Bool {
  not @left.is_empty() and not @right.is_empty() and not @left.any(field => @right.has(field))
}

// Goes through the side's names, and takes each fragment that fits when it first meets one of its
// fields.
fn gathered(side: [Field], fragments: [Fragment]) -> List<Fragment> {
  var found = List<Fragment>()
  for field in side {
    for fragment in fragments {
      if fits(side, fragment) and fragment.fields.has(field) { found.push_unique(fragment) }
    }
  }

  found
}

// The fragments that a join would put on its two sides, if it can be used.
fn Link.sides(self, fragments: [Fragment]) -> (List<Fragment>, List<Fragment>)? {
  if @gathers() {
    left = gathered(@left, fragments)
    right = gathered(@right, fragments)
    return if left.is_empty() or right.is_empty() { none } else { (left, right) }
  }

  for i, left in fragments {
    for j, right in fragments {
      if i != j and fits(@left, left) and fits(@right, right) { return ([left], [right]) }
    }
  }

  none
}

fn World.separated(self, fragments: [Fragment], edit used_separator: Bool) -> Text {
  if fragments.size > 1 { used_separator = true }
  fragments.map(fragment => fragment.written).join(escaped(@separator))
}

// Tries every join, and starts again from the first after each success.
fn World.linked(
  self,
  fragments: [Fragment],
  edit reasons: List<Reason>,
  edit used_separator: Bool,
) -> Text {
  for number, link in @links {
    (left, right) = link.sides(fragments) else continue
    taken = left + right
    whole = Fragment {
      fields: taken.flat_map(fragment => copy fragment.fields),
      written: write_join(
        number,
        @separated(left, edit used_separator),
        @separated(right, edit used_separator),
      ),
    }

    var fewer = List<Fragment>()
    for fragment in fragments {
      fewer.push_unique(if taken.has(fragment) { whole } else { fragment })
    }

    reasons.push(:joined(write_link(number, link)))
    return @linked(fewer, edit reasons, edit used_separator)
  }

  @separated(fragments, edit used_separator)
}

fn World.check(self) {
  choice = @real_choice()
  var reasons = @wishes
    .filter(wish => not wish.is_available)
    .map(wish => Reason.unavailable(wish.field.written))
  wanted = @wishes.filter(wish => wish.is_available).map(wish => @limited(wish, edit reasons))
  for number in 0..@patterns.size {
    if @wide_lock(number, wanted) is some(lock) { reasons.push(:passed_over(lock)) }
  }

  fragments = @fragments(wanted, [], edit reasons)
  var used_separator = false
  written = @linked(fragments, edit reasons, edit used_separator)
  if used_separator { reasons.push(:separated) }
  expect choice.text() == written
  expect choice.reasons == reasons

  // These don't rely on the model.
  expect not choice.parts.has(:literal(""))
  shown = choice.parts.filter_map(part => if part is :slot(slot) { copy slot.field } else { none })
  expect shown.sorted() == wanted.map(wish => "{wish.field.written}").sorted()
  for limit in @limits {
    expect not choice.parts.any(
      part => part is :slot(slot)
        and slot.field == limit.field.written
        and step_of(slot.width) > step_of(limit.widest)
    )
  }
}

test "any catalog and request agree with the model" (world: World) {
  tidied(world).check()
  tidied(World { ..world, limits: [] }).check()
}

fn some_fields(edit rng: random.Rng, most: Int) -> List<Field> {
  var fields = copy Field.all[..]
  rng.shuffle(edit fields)
  fields.first_items(rng.below(most + 1))
}

fn some_width(edit rng: random.Rng) -> Width { Width.all[rng.below(Width.all.size)] }

fn some_cell(edit rng: random.Rng, field: Field) -> Node {
  :cell(Cell { field, width: some_width(edit rng), is_locked: rng.below(3) == 0 })
}

fn plain_pattern(edit rng: random.Rng) -> List<Node> {
  var nodes = List<Node>()
  for field in some_fields(edit rng, 3) {
    if not nodes.is_empty() { nodes.push(:words("-")) }
    nodes.push(some_cell(edit rng, field))
  }

  nodes
}

// Small patterns, large requests and low penalties make compositions and ties common.
fn busy_world(edit rng: random.Rng) -> World {
  World {
    patterns: List.filled_by(rng.below(9), _ => plain_pattern(edit rng)),
    links: List.filled_by(rng.below(5), _ => Link {
      left: some_fields(edit rng, 4),
      right: some_fields(edit rng, 4),
    }),
    wishes: some_fields(edit rng, 7)
      .map(field => Wish { field, width: some_width(edit rng), is_available: rng.below(6) > 0 }),
    spare: some_fields(edit rng, 5),
    separator: ["; ", "", `}{`][rng.below(3)],
    penalties: Penalties {
      width_step: u32(rng.below(3)),
      number_word: u32(rng.below(4)),
      locked: u32(rng.below(4)),
      left_over: u32(rng.below(8)),
    },
  }
}

test "busy catalogs agree with the model" {
  var rng = random.new(1)
  for _ in 0..5000 { busy_world(edit rng).check() }
}

// Deals some fields to two sides that share none, and may list a name more than once.
fn gathering_link(edit rng: random.Rng) -> Link {
  var fields = copy Field.all[..]
  rng.shuffle(edit fields)
  cut = 1 + rng.below(fields.size - 1)
  Link {
    left: List.filled_by(1 + rng.below(6), _ => fields[rng.below(cut)]),
    right: List.filled_by(1 + rng.below(6), _ => fields[cut + rng.below(fields.size - cut)]),
  }
}

// Two sides that are drawn separately seldom share no field and have several pieces to take.
test "joins that gather agree with the model, among other joins" {
  var rng = random.new(2)
  for _ in 0..5000 {
    var world = busy_world(edit rng)
    world.patterns.truncate(rng.below(4))
    world.links.truncate(rng.below(3))
    for _ in 0..=rng.below(3) {
      world.links.insert(rng.below(world.links.size + 1), gathering_link(edit rng))
    }

    world.check()
  }
}

// Wraps runs of nodes in sections, so that these nest, touch, and begin or end together.
fn sectioned_pattern(edit rng: random.Rng) -> List<Node> {
  var nodes = List<Node>()
  for field in some_fields(edit rng, 5) {
    nodes.push(some_cell(edit rng, field))
    if rng.below(2) == 0 { nodes.push(:words("after {field.name}")) }
  }

  for number in 0..rng.below(7) {
    start = rng.below(nodes.size + 1)
    end = start + rng.below(nodes.size - start + 1)
    section = Node.section(nodes[start..end], if rng.below(3) == 0 { "" } else { "no {number}" })
    nodes.remove_range(start, end)
    nodes.insert(start, section)
  }

  nodes
}

test "patterns with sections agree with the model, among others" {
  var rng = random.new(3)
  for _ in 0..5000 {
    var world = busy_world(edit rng)
    world.patterns.truncate(rng.below(4))
    for _ in 0..=rng.below(4) {
      world.patterns.insert(rng.below(world.patterns.size + 1), sectioned_pattern(edit rng))
    }

    // A fallback needs a field that's missing.
    for edit wish in world.wishes { wish.is_available = rng.below(3) > 0 }
    tidied(world).check()
  }
}

fn limited_world(edit rng: random.Rng) -> World {
  var world = busy_world(edit rng)
  for _ in 0..rng.below(4) {
    world.patterns.insert(rng.below(world.patterns.size + 1), sectioned_pattern(edit rng))
  }

  world.limits =
    some_fields(edit rng, 5).map(field => Limit { field, widest: some_width(edit rng) })
  world
}

test "limits agree with the model, among locks, sections and joins" {
  var rng = random.new(4)
  for _ in 0..5000 { tidied(limited_world(edit rng)).check() }
}

// Gives every section a fallback that names its fields, those of inner sections too.
fn labeled(nodes: [Node]) -> List<Node> {
  nodes.map(node => {
    :section(inner, _) = node else return node
    names = all_cells(inner).map(cell => "<{cell.field.name}>")
    Node.section(labeled(inner), names.join(""))
  })
}

// Most patterns need one field outside their sections, so that a result is often made of several.
test "no two fallbacks in a result stand for the same field" {
  var rng = random.new(5)
  for _ in 0..5000 {
    var world = busy_world(edit rng)
    world.patterns = List.filled_by(2 + rng.below(5), _ => {
      plain_pattern(edit rng).first_items(1) + sectioned_pattern(edit rng)
    })

    for edit wish in world.wishes { wish.is_available = rng.below(3) > 0 }
    world = tidied(world)
    world.patterns = world.patterns.map(nodes => labeled(nodes))
    written = world.real_choice().text()
    for wish in world.wishes { expect written.count("<{wish.field.name}>") <= 1 }
    world.check()
  }
}

// Later rounds have only some of the wanted fields, so this tries a pattern on every such set.
test "a pattern that only a lock rules out, in any round, is named in the reasons" {
  var rng = random.new(6)
  for _ in 0..2000 {
    world = tidied(limited_world(edit rng))
    reasons = world.real_choice().reasons.map(reason => "{reason}")
    var rounds: List<List<Wish>> = [[]]
    for wish in world.wishes {
      if wish.is_available { rounds.append(rounds.map(wishes => wishes + [wish])) }
    }

    for number, nodes in world.patterns {
      for wishes in rounds {
        if World { ..world, limits: [] }.contender(number, wishes, []) is none { continue }
        if world.contender(number, wishes, []) is not none { continue }
        expect reasons.any(
          reason => reason.starts_with("passed over \"{write_pattern(number, nodes)}\"")
        )
      }
    }
  }
}
