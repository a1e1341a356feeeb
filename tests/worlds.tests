// A catalog and a request as plain values that can be generated, and how they're written as the
// text that the package reads.
import fieldpatterns { Catalog, Choice, Penalties, Width }

// There are few fields, so that patterns often overlap. Most of the names are easy to mix up.
pub table Field | written: Str {
  a             | "postCode"
  b             | "postcode"
  c             | "post code"
  d             | "post"
  e             | "年"
}

pub data Cell { field: Field, width: Width, is_locked: Bool }
pub data Wish { field: Field, width: Width, is_available: Bool }
pub data Limit { field: Field, widest: Width }

// A pattern is a tree here. An empty fallback stands for none.
pub type Node = cell(Cell) | words(Text) | section(List<Node>, Text)

// An empty side stands for `*`.
pub data Link { left: List<Field>, right: List<Field> }

pub data World {
  patterns: List<List<Node>>,
  links: List<Link>,
  wishes: List<Wish>,
  // These are available too, unless a wish says otherwise.
  spare: List<Field>,
  limits: List<Limit> = [],
  separator: Text,
  penalties: Penalties,
}

pub fn own_cells(nodes: [Node]) -> List<Cell> {
  nodes.filter_map(node => if node is :cell(cell) { cell } else { none })
}

pub fn all_cells(nodes: [Node]) -> List<Cell> {
  var cells = own_cells(nodes)
  for node in nodes {
    if node is :section(inner, _) { cells.append(all_cells(inner)) }
  }

  cells
}

pub fn escaped(words: Str) -> Text { words.replace(`{`, `{{`).replace(`}`, `}}`) }

pub fn write_cell(cell: Cell) -> Text {
  "\{{cell.field.written}:{cell.width.name}{if cell.is_locked { "!" } else { "" }}}"
}

fn write_nodes(nodes: [Node]) -> Text {
  var written: Text = ""
  for node in nodes {
    written.add(match node {
      :cell(cell) => write_cell(cell)
      :words(words) => escaped(words)
      :section(inner, fallback) => {
        mark = if fallback.is_empty() { "" } else { `{|}` }
        "\{[}{write_nodes(inner)}{mark}{escaped(fallback)}\{]}"
      }
    })
  }

  written
}

// Each pattern and join carries its number, so the result shows which ones were used.
pub fn write_pattern(number: Int, nodes: [Node]) -> Text { "p{number}({write_nodes(nodes)})" }

pub fn write_join(number: Int, left: Str, right: Str) -> Text { "j{number}[{left}+{right}]" }

fn write_side(fields: [Field]) -> Text {
  if fields.is_empty() { `{*}` } else { "\{{fields.map(field => "{field.written}").join("|")}}" }
}

pub fn write_link(number: Int, link: Link) -> Text {
  write_join(number, write_side(link.left), write_side(link.right))
}

pub fn World.real_choice(self) -> Choice {
  var patterns = List<Text>(), joins = List<Text>()
  for number, nodes in @patterns { patterns.push(write_pattern(number, nodes)) }
  for number, link in @links { joins.push(write_link(number, link)) }

  requested = Map.of(@wishes, wish => ("{wish.field.written}", wish.width))
  var available =
    Set.of(@wishes.filter(wish => wish.is_available).map(wish => "{wish.field.written}"))
  for field in @spare {
    if not requested.has(field.written) { available.add(field.written) }
  }

  limits = Map.of(@limits, limit => ("{limit.field.written}", limit.widest))
  Catalog.new(patterns, joins, @separator, @penalties).choose(requested, available, limits)
}
