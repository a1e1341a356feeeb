// Compares the package with the model, on generated catalogs and requests.
import fieldpatterns { Part, Penalties, Width }
import random
import ./model { answer_for, can_use, step_of }
import ./worlds { Cell, Field, Limit, Link, Node, Wish, World, all_cells, own_cells, write_pattern }

fn World.check(self) {
  choice = @real_choice()
  answer = answer_for(self)
  expect choice.text() == answer.written
  expect choice.reasons == answer.reasons
  @check_parts(choice.parts)
}

// These hold whatever the model's answer is.
fn World.check_parts(self, parts: [Part]) {
  expect not parts.has(:literal(""))

  slots = parts.filter_map(part => if part is :slot(slot) { copy slot } else { none })
  wanted = @wishes.filter(wish => wish.is_available).map(wish => "{wish.field.written}")
  expect slots.map(slot => copy slot.field).sorted() == wanted.sorted()
  for limit in @limits {
    expect not slots.any(
      slot => slot.field == limit.field.written and step_of(slot.width) > step_of(limit.widest)
    )
  }
}

// Drops repeated fields, since a pattern that has one is refused and a request can't hold one.
fn tidied(world: World) -> World {
  World {
    ..world,
    patterns: world.patterns.map(nodes => {
      var seen = List<Field>()
      tidied_nodes(nodes, edit seen)
    }),
    wishes: world.wishes.group_by(wish => wish.field).map((_, same) => same[0]),
    limits: world.limits.group_by(limit => limit.field).map((_, same) => same[0]),
  }
}

// A section with no slot of its own is refused too, so its contents take its place.
fn tidied_nodes(nodes: [Node], edit seen: List<Field>) -> List<Node> {
  var found = List<Node>()
  for node in nodes {
    match node {
      :cell(cell) => if not seen.has(cell.field) {
        seen.push(cell.field)
        found.push(node)
      }
      :words(_) => found.push(node)
      :section(inner, fallback) => {
        tidy = tidied_nodes(inner, edit seen)
        if own_cells(tidy).is_empty() {
          found.append(tidy)
        } else {
          found.push(:section(tidy, fallback))
        }
      }
    }
  }

  found
}

test "any catalog and request agree with the model" (world: World) {
  tidied(world).check()
  tidied(World { ..world, limits: [] }).check()
}

fn some_fields(edit rng: random.Rng, most: Int) -> List<Field> {
  var fields = copy Field.all[..]
  rng.shuffle(edit fields)
  fields.first_items(rng.below(most + 1))
}

fn some_width(edit rng: random.Rng) -> Width { Width.all[rng.below(Width.all.size)] }

fn some_cell(edit rng: random.Rng, field: Field) -> Node {
  :cell(Cell { field, width: some_width(edit rng), is_locked: rng.below(3) == 0 })
}

fn plain_pattern(edit rng: random.Rng) -> List<Node> {
  var nodes = List<Node>()
  for field in some_fields(edit rng, 3) {
    if not nodes.is_empty() { nodes.push(:words("-")) }
    nodes.push(some_cell(edit rng, field))
  }

  nodes
}

// Small patterns, large requests and low penalties make compositions and ties common.
fn busy_world(edit rng: random.Rng) -> World {
  World {
    patterns: List.filled_by(rng.below(9), _ => plain_pattern(edit rng)),
    links: List.filled_by(rng.below(5), _ => Link {
      left: some_fields(edit rng, 4),
      right: some_fields(edit rng, 4),
    }),
    wishes: some_fields(edit rng, 7)
      .map(field => Wish { field, width: some_width(edit rng), is_available: rng.below(6) > 0 }),
    spare: some_fields(edit rng, 5),
    separator: ["; ", "", `}{`][rng.below(3)],
    penalties: Penalties {
      width_step: u32(rng.below(3)),
      number_word: u32(rng.below(4)),
      locked: u32(rng.below(4)),
      left_over: u32(rng.below(8)),
    },
  }
}

test "busy catalogs agree with the model" {
  var rng = random.new(1)
  for _ in 0..5000 { busy_world(edit rng).check() }
}

// Deals some fields to two sides that share none, and may list a name more than once.
fn gathering_link(edit rng: random.Rng) -> Link {
  var fields = copy Field.all[..]
  rng.shuffle(edit fields)
  cut = 1 + rng.below(fields.size - 1)
  Link {
    left: List.filled_by(1 + rng.below(6), _ => fields[rng.below(cut)]),
    right: List.filled_by(1 + rng.below(6), _ => fields[cut + rng.below(fields.size - cut)]),
  }
}

// Two sides that are drawn separately seldom share no field and have several pieces to take.
test "joins that gather agree with the model, among other joins" {
  var rng = random.new(2)
  for _ in 0..5000 {
    var world = busy_world(edit rng)
    world.patterns.truncate(rng.below(4))
    world.links.truncate(rng.below(3))
    for _ in 0..=rng.below(3) {
      world.links.insert(rng.below(world.links.size + 1), gathering_link(edit rng))
    }

    world.check()
  }
}

// Wraps runs of nodes in sections, so that these nest, touch, and begin or end together.
fn sectioned_pattern(edit rng: random.Rng) -> List<Node> {
  var nodes = List<Node>()
  for field in some_fields(edit rng, 5) {
    nodes.push(some_cell(edit rng, field))
    if rng.below(2) == 0 { nodes.push(:words("after {field.name}")) }
  }

  for number in 0..rng.below(7) {
    start = rng.below(nodes.size + 1)
    end = start + rng.below(nodes.size - start + 1)
    section = Node.section(nodes[start..end], if rng.below(3) == 0 { "" } else { "no {number}" })
    nodes.remove_range(start, end)
    nodes.insert(start, section)
  }

  nodes
}

test "patterns with sections agree with the model, among others" {
  var rng = random.new(3)
  for _ in 0..5000 {
    var world = busy_world(edit rng)
    world.patterns.truncate(rng.below(4))
    for _ in 0..=rng.below(4) {
      world.patterns.insert(rng.below(world.patterns.size + 1), sectioned_pattern(edit rng))
    }

    // A fallback needs a field that's missing.
    for edit wish in world.wishes { wish.is_available = rng.below(3) > 0 }
    tidied(world).check()
  }
}

fn limited_world(edit rng: random.Rng) -> World {
  var world = busy_world(edit rng)
  for _ in 0..rng.below(4) {
    world.patterns.insert(rng.below(world.patterns.size + 1), sectioned_pattern(edit rng))
  }

  world.limits =
    some_fields(edit rng, 5).map(field => Limit { field, widest: some_width(edit rng) })
  world
}

test "limits agree with the model, among locks, sections and joins" {
  var rng = random.new(4)
  for _ in 0..5000 { tidied(limited_world(edit rng)).check() }
}

// Gives every section a fallback that names its fields, those of inner sections too.
fn labeled(nodes: [Node]) -> List<Node> {
  nodes.map(node => {
    :section(inner, _) = node else return node
    names = all_cells(inner).map(cell => "<{cell.field.name}>")
    Node.section(labeled(inner), names.join(""))
  })
}

// Most patterns need one field outside their sections, so that a result is often made of several.
test "no two fallbacks in a result stand for the same field" {
  var rng = random.new(5)
  for _ in 0..5000 {
    var world = busy_world(edit rng)
    world.patterns = List.filled_by(2 + rng.below(5), _ => {
      plain_pattern(edit rng).first_items(1) + sectioned_pattern(edit rng)
    })

    for edit wish in world.wishes { wish.is_available = rng.below(3) > 0 }
    world = tidied(world)
    world.patterns = world.patterns.map(nodes => labeled(nodes))
    written = world.real_choice().text()
    for wish in world.wishes { expect written.count("<{wish.field.name}>") <= 1 }
    world.check()
  }
}

// Later rounds have only some of the wanted fields, so this tries a pattern on every such set.
test "a pattern that only a lock rules out, in any round, is named in the reasons" {
  var rng = random.new(6)
  for _ in 0..2000 {
    world = tidied(limited_world(edit rng))
    reasons = world.real_choice().reasons.map(reason => "{reason}")
    var rounds: List<List<Wish>> = [[]]
    for wish in world.wishes {
      if wish.is_available { rounds.append(rounds.map(wishes => wishes + [wish])) }
    }

    for number, nodes in world.patterns {
      for wishes in rounds {
        if not can_use(World { ..world, limits: [] }, number, wishes) { continue }
        if can_use(world, number, wishes) { continue }
        expect reasons.any(
          reason => reason.starts_with("passed over \"{write_pattern(number, nodes)}\"")
        )
      }
    }
  }
}
