// A display pattern, such as `{month:long} {day:numeric}`.
import unicode
import ./notation { NotationError, Token }
import ./parts { Part, Slot, Width, in_widths, times_shown }

pub type Pattern { pub readonly source: Text, pub readonly parts: List<Part> }
  claim every field: Text { times_shown(@parts, field) <= 1 }

pub fn Pattern.parse(source: Str) -> Pattern {
  claim if succeeds { result.source == source }

  // Each literal and each placeholder becomes one part, in order.
  claim if succeeds {
    notation.tokens(source) returns tokens
      and result.parts.size == tokens.size
      and every at, token in tokens { is_read_as(token, result.parts[at]) }
  }

  var parts = List<Part>(), seen = Set<Text>()
  for token in notation.tokens(source) {
    invariant every field: Text { times_shown(parts, field) == Int(seen.has(field)) }

    match token {
      :literal(words) => parts.push(:literal(words))
      :placeholder(written) => {
        slot = parse_slot(written, source)
        if not seen.add(slot.field) {
          fail NotationError { source, mistake: :repeated_field(slot.field) }
        }

        parts.push(:slot(slot))
      }
    }
  }

  Pattern { source, parts }
}

// Reads `field:width`, or `field:width!` for a locked width.
fn parse_slot(written: Str, source: Str) -> Slot {
  claim if succeeds { is_slot_for(written, result) }

  (before_colon, after_colon) = written.cut(':')
  field = notation.field_name(before_colon, source)
  rest = after_colon else fail NotationError { source, mistake: :missing_width(field) }
  marked = unicode.trim(rest)
  word = unicode.trim(marked.trim_suffix("!"))
  width = Width.from_name(word) else fail NotationError { source, mistake: :unknown_width(word) }
  Slot { field, width, is_locked: marked.ends_with("!") }
}

pub fn Pattern.shows(self, field: Str) -> Bool {
  @parts.any(part => part is :slot(slot) and slot.field == field)
}

// Returns the parts, with the wanted width in each slot that isn't locked.
pub fn Pattern.adjusted(self, wanted: Map<Text, Width>) -> List<Part> {
  proved require @shows_only(wanted)
  claim result == in_widths(@parts, wanted)
  claim every field: Text { times_shown(result, field) == times_shown(@parts, field) }
  claim every slot: Slot {
    if slot.is_locked {
      result.has(:slot(slot)) == @parts.has(:slot(slot))
    } else if result.has(:slot(slot)) {
      wanted.get(slot.field) == slot.width
    }
  }

  @parts.map(part => match part {
    :slot(slot) if not slot.is_locked => Part.slot(Slot { ..slot, width: wanted[slot.field] })
    :slot(_) | :literal(_) => part
  })
}

spec fn is_read_as(token: Token, part: Part) -> Bool {
  match token {
    :literal(words) => part == :literal(words)
    :placeholder(written) => part is :slot(slot) and is_slot_for(written, slot)
  }
}

// Apart from spaces, the placeholder is the field, a colon, the width, and a `!` if it's locked.
spec fn is_slot_for(written: Str, slot: Slot) -> Bool {
  (name, after_colon) = written.cut(':')
  rest = after_colon else return false
  marked = unicode.trim(rest)
  unicode.trim(name) == slot.field
    and if slot.is_locked {
      marked.strip_suffix("!") is some(word) and unicode.trim(word) == slot.width.name
    } else {
      marked == slot.width.name
    }
}

pub spec fn Pattern.shows_only(self, wanted: Map<Text, Width>) -> Bool {
  every part in @parts {
    if part is :slot(slot) { wanted.has(slot.field) }
  }
}

// Using the pattern places at least one field, if there's any to place.
pub spec fn Pattern.is_usable(self, wanted: Map<Text, Width>) -> Bool {
  @shows_only(wanted) and (wanted.is_empty() or any part in @parts { part is :slot(_) })
}

// The pattern shows all of the wanted fields, and no others.
pub spec fn Pattern.covers(self, wanted: Map<Text, Width>) -> Bool {
  @shows_only(wanted) and every field, _ in wanted { times_shown(@parts, field) > 0 }
}

pub spec fn Pattern.is_exact(self, wanted: Map<Text, Width>) -> Bool {
  @covers(wanted) and every part in @parts {
    if part is :slot(slot) { wanted.get(slot.field) == slot.width }
  }
}

// Counting a pattern's slots is enough to tell how many of the wanted fields it lacks.
pub proof fn covers_by_count(pattern: Pattern, wanted: Map<Text, Width>) {
  require pattern.shows_only(wanted)
  claim pattern.parts.count(part => part is :slot(_)) <= wanted.size
  claim pattern.covers(wanted) == (pattern.parts.count(part => part is :slot(_)) == wanted.size)
  claim wanted.keys().count(field => times_shown(pattern.parts, field) == 0)
    == wanted.size - pattern.parts.count(part => part is :slot(_))

  slots_by_field(pattern.parts, wanted.keys())
}

proof fn slots_by_field(parts: [Part], fields: [Text]) {
  require fields.all_distinct(field => field)
  require every part in parts {
    if part is :slot(slot) { fields.has(slot.field) }
  }

  claim parts.count(part => part is :slot(_)) == fields.sum(field => times_shown(parts, field))

  if parts.last() is some(last) {
    earlier = parts[..parts.size - 1]
    slots_by_field(earlier, fields)
  }
}
