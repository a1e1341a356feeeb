// The notation that patterns and joins share: literal text, with placeholders in braces.
import unicode

pub type Token = literal(Text) | placeholder(Text)

pub type Mistake =
  | unclosed_brace
  | unopened_brace
  | bad_field_name(Text)
  | missing_width(Text)
  | unknown_width(Text)
  | repeated_field(Text)
  | not_two_sides
  | unclosed_section
  | unopened_section
  | section_without_slot
  | fallback_outside_section
  | empty_fallback
  | slot_in_fallback
  | section_in_fallback
  | second_fallback

// A pattern or a join that can't be read. The source is all of its text.
pub data NotationError { source: Text, mistake: Mistake }

NotationError is Shown {
  fn text(self) -> Text {
    problem: Text = match @mistake {
      :unclosed_brace => `a { isn't closed (write {{ for a literal one)`
      :unopened_brace => `a } wasn't opened (write }} for a literal one)`
      :bad_field_name(name) => "\"{name}\" can't be a field's name"
      :missing_width(field) => "{field} has no width"
      :unknown_width(word) => "\"{word}\" isn't a width"
      :repeated_field(field) => "{field} appears twice"
      :not_two_sides => "a join needs exactly two placeholders"
      :unclosed_section => `a section isn't closed with {]}`
      :unopened_section => `a {]} closes no section`
      :section_without_slot => "a section has no slot of its own"
      :fallback_outside_section => `a {|} is outside any section`
      :empty_fallback => "a fallback is empty"
      :slot_in_fallback => "a fallback can't hold a slot"
      :section_in_fallback => "a fallback can't hold a section"
      :second_fallback => `a fallback can't hold another {|}`
    }

    "in \"{@source}\": {problem}"
  }
}

const braces = ascii_set(`{}`)
const reserved = ascii_set(`{}:|*!`)

// Splits the source into literals and placeholders. A doubled brace is a literal one.
pub fn tokens(source: Str) -> List<Token> {
  // Nothing is lost, added or reordered, and no brace is hidden in a placeholder.
  claim if succeeds { result.flat_map(token => spelling(token)) == source.bytes }
  claim if succeeds {
    every token in result {
      if token is :placeholder(inside) { has_no_brace(inside) }
    }
  }

  // A literal is never empty, and runs on to the next placeholder.
  claim if succeeds {
    every at, token in result {
      if token is :literal(words) {
        not words.is_empty() and (at == 0 or result[at - 1] is :placeholder(_))
      }
    }
  }

  var found = List<Token>(), literal: Text = "", rest = source
  while rest.find_in(braces) is some(at) {
    invariant found.flat_map(token => spelling(token)) + escaped(literal) + rest.bytes
      == source.bytes

    proof plain_text_is_itself(literal, rest[..at])
    literal.add(rest[..at])
    prove found.flat_map(token => spelling(token)) + escaped(literal) + rest.bytes[at..]
      == source.bytes
    brace = rest[at]
    rest = rest[at + 1..]
    if rest.get(0) == brace {
      literal.push(brace)
      rest = rest[1..]
      continue
    }

    if brace == '}' { fail NotationError { source, mistake: :unopened_brace } }
    end = rest.find_in(braces) else fail NotationError { source, mistake: :unclosed_brace }
    if rest[end] == '{' { fail NotationError { source, mistake: :unclosed_brace } }
    if not literal.is_empty() { found.push(:literal(replace(edit literal, ""))) }
    found.push(:placeholder(rest[..end]))
    rest = rest[end + 1..]
  }

  proof plain_text_is_itself(literal, rest)
  literal.add(rest)
  if not literal.is_empty() { found.push(:literal(literal)) }
  found
}

// Reads a field's name from part of a placeholder. A name with the notation's own punctuation is
// refused, since it would otherwise make a pattern or a join that silently never applies.
pub fn field_name(written: Str, source: Str) -> Text {
  claim if succeeds { result == unicode.trim(written) }

  name = unicode.trim(written)
  if not is_field_name(name) {
    fail NotationError { source, mistake: :bad_field_name(name) }
  }

  name
}

// A request may name a field that the notation can't. Such a name is encoded, so that it stays
// inside its placeholder, and marked with a `!`, so that it can't be read as another field's.
pub fn write_field_name(name: Str) -> Text {
  if is_field_name(name) { name } else { "!{name.percent_encode()}" }
}

fn is_field_name(name: Str) -> Bool {
  not name.is_empty() and name == unicode.trim(name) and name.find_in(reserved) is none
}

// How a token is written.
spec fn spelling(token: Token) -> [u8] {
  match token {
    :literal(words) => escaped(words)
    :placeholder(inside) => ['{'] + inside.bytes + ['}']
  }
}

spec fn escaped(words: [u8]) -> [u8] {
  words.flat_map(byte => if byte == '{' or byte == '}' { [byte, byte] } else { [byte] })
}

spec fn has_no_brace(words: [u8]) -> Bool {
  every byte in words { byte != '{' and byte != '}' }
}

proof fn plain_text_is_itself(earlier: [u8], words: [u8]) {
  require has_no_brace(words)
  claim escaped(earlier + words) == escaped(earlier) + words
}
