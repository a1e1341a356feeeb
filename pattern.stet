// A display pattern, such as `{month:long}{[} {day:numeric}{]}`.
import unicode
import ./notation { Mistake, NotationError, Token }
import ./parts { Part, Slot, Width, times_shown }

// The parts are those that the pattern has if it keeps every section. The sections are in the order
// that they open. They're a flat list, so that no depth of nesting can overflow the stack.
pub type Pattern {
  pub readonly source: Text,
  pub readonly parts: List<Part>,
  pub readonly sections: List<Section>,
  // This is stored so that a request with limits needn't go through the parts of every pattern to
  // look for locks, which made one round take about 60% longer.
  pub readonly has_lock: Bool,
} where sections.all(section => section.start <= section.end <= parts.size)
  // The `where` is what makes it safe to slice the parts by a section. A strict caller's release
  // can use that but not these long claims, so it has just what `parse` tests. This claim adds that
  // no section is empty, which only the proofs need.
  claim every section in @sections { section.start < section.end <= @parts.size }
  claim every field: Text { times_shown(@parts, field) <= 1 }
  claim are_nested(@sections)
  claim list_own_fields(@sections, @parts)
  claim @has_lock == @parts.any(part => part is :slot(slot) and slot.is_locked)

// An optional section, which is `parts[start..end]` of its pattern. Its own fields are those
// outside its inner sections, in the order written.
pub data Section { start: Size, end: Size, own_fields: List<Text> = [], fallback: Text? = none }

pub fn Pattern.parse(source: Str) -> Pattern {
  claim if succeeds { result.source == source }

  // Apart from the marks and the fallbacks, each literal and each placeholder becomes one part, in
  // order. Each `{[}` makes one section.
  claim if succeeds {
    notation.tokens(source) returns tokens
      and are_read_as(wording(tokens), result.parts)
      and result.sections.size == tokens.count(token => is_mark(token, "["))
  }

  var draft = Draft { source }
  tokens = notation.tokens(source)
  for next, token in tokens {
    // The draft holds what has been read so far.
    invariant are_read_as(wording(tokens[..next]), draft.parts)
    invariant draft.sections.size == tokens[..next].count(earlier => is_mark(earlier, "["))
    invariant if draft.fallback is some(words) {
      next > 0
        and if words.is_empty() {
          is_mark(tokens[next - 1], "|")
        } else {
          tokens[next - 1] is :literal(_)
        }
    } else {
      next == 0 or not is_mark(tokens[next - 1], "|")
    }

    match token {
      :literal(words) => draft.add_literal(words)
      :placeholder(written) => match unicode.trim(written) {
        "[" => draft.open_section()
        "|" => draft.start_fallback()
        "]" => draft.close_section()
        else => draft.add_slot(parse_slot(written, source))
      }
    }
  }

  // A section that's still open runs past the last part, so this fails just when `draft.open` isn't
  // empty. It tests the ranges instead, so that a strict caller's release can see Pattern's `where`
  // hold without Draft's long claims.
  if not draft.sections.all(section => section.start <= section.end <= draft.parts.size) {
    fail draft.error(:unclosed_section)
  }

  has_lock = draft.parts.any(part => part is :slot(slot) and slot.is_locked)
  Pattern { source, parts: draft.parts, sections: draft.sections, has_lock }
}

// A pattern that's being read.
type Draft {
  source: Str,
  parts: List<Part> = [],
  fields: Set<Text> = Set(),
  sections: List<Section> = [],
  // The positions of the sections that aren't closed yet, outermost first.
  open: List<Size> = [],
  // What has followed a `{|}`, until its section closes.
  fallback: Text? = none,
}
  claim every field: Text { times_shown(@parts, field) == Int(@fields.has(field)) }
  claim are_nested(@sections)
  claim list_own_fields(@sections, @parts)
  claim every at, position in @open {
    position < @sections.size
      and @sections[position].end == no_end
      and every earlier in @open[..at] { earlier < position }
  }

  claim every position, section in @sections {
    section.start <= @parts.size
      and (@open.has(position) or section.start < section.end <= @parts.size)
  }

// A section that's still open holds whatever comes next.
const no_end = Size.largest()

fn Draft.add_literal(edit self, words: Str) {
  if @fallback is none { @parts.push(:literal(words)) } else { @fallback = words }
}

fn Draft.add_slot(edit self, take slot: Slot) {
  if @fallback is not none { fail @error(:slot_in_fallback) }
  if not @fields.add(slot.field) { fail @error(:repeated_field(slot.field)) }
  if edit innermost(edit @sections, @open) is some(section) { section.own_fields.push(slot.field) }
  @parts.push(:slot(slot))
}

fn Draft.open_section(edit self) {
  if @fallback is not none { fail @error(:section_in_fallback) }
  @open.push(@sections.size)
  @sections.push(Section { start: @parts.size, end: no_end })
}

fn Draft.start_fallback(edit self) {
  if @open.is_empty() { fail @error(:fallback_outside_section) }
  if @fallback is not none { fail @error(:second_fallback) }
  @fallback = ""
}

fn Draft.close_section(edit self) {
  edit section = innermost(edit @sections, @open) else fail @error(:unopened_section)
  if section.own_fields.is_empty() { fail @error(:section_without_slot) }
  if @fallback == "" { fail @error(:empty_fallback) }
  section.end = @parts.size
  section.fallback = @fallback.take()
  _ = @open.pop()
}

// The section that's being read, if there is one.
fn innermost(sections: [Section], open: [Size]) -> edit Section? { sections.get(try open.last()) }

fn Draft.error(self, take mistake: Mistake) -> NotationError {
  NotationError { source: @source, mistake }
}

// Reads `field:width`, or `field:width!` for a locked width.
fn parse_slot(written: Str, source: Str) -> Slot {
  claim if succeeds { is_slot_for(written, result) }

  (before_colon, after_colon) = written.cut(':')
  field = notation.field_name(before_colon, source)
  rest = after_colon else fail NotationError { source, mistake: :missing_width(field) }
  marked = unicode.trim(rest)
  word = unicode.trim(marked.trim_suffix("!"))
  width = Width.from_name(word) else fail NotationError { source, mistake: :unknown_width(word) }
  Slot { field, width, is_locked: marked.ends_with("!") }
}

pub spec fn Section.holds(self, at: Int) -> Bool { @start <= at < @end }

// Each section is inside any earlier one, or else after it.
spec fn are_nested(sections: [Section]) -> Bool {
  every j, later in sections {
    every i in 0..j {
      sections[i].start <= later.start
        and (later.end <= sections[i].end or sections[i].end <= later.start)
    }
  }
}

// The part at `at` is in the section at this position, and in none of its inner sections.
pub spec fn is_own_part(sections: [Section], position: Int, at: Int) -> Bool {
  0 <= position < sections.size
    and sections[position].holds(at)
    and every inner in position + 1..sections.size { not sections[inner].holds(at) }
}

// Each section lists the fields of its own slots, and no others.
spec fn list_own_fields(sections: [Section], parts: [Part]) -> Bool {
  (every position, section in sections {
    every at, part in parts {
      if part is :slot(slot) and is_own_part(sections, position, at) {
        section.own_fields.has(slot.field)
      }
    }
  })
    and every position, section in sections {
      every field in section.own_fields {
        any at, part in parts {
          part is :slot(slot) and slot.field == field and is_own_part(sections, position, at)
        }
      }
    }
}

// The tokens that are neither a mark nor the text after a `{|}`.
spec fn wording(tokens: [Token]) -> [Token] {
  last = tokens.last() else return []
  earlier = tokens[..tokens.size - 1]
  is_left_out = is_mark(last, "[")
    or is_mark(last, "|")
    or is_mark(last, "]")
    or (earlier.last() is some(previous) and is_mark(previous, "|"))
  if is_left_out { wording(earlier) } else { wording(earlier) + [last] }
}

spec fn is_mark(token: Token, mark: Str) -> Bool {
  token is :placeholder(written) and unicode.trim(written) == mark
}

spec fn are_read_as(tokens: [Token], parts: [Part]) -> Bool {
  parts.size == tokens.size and every at, token in tokens { is_read_as(token, parts[at]) }
}

spec fn is_read_as(token: Token, part: Part) -> Bool {
  match token {
    :literal(words) => part == :literal(words)
    :placeholder(written) => part is :slot(slot) and is_slot_for(written, slot)
  }
}

// Apart from spaces, the placeholder is the field, a colon, the width, and a `!` if it's locked.
spec fn is_slot_for(written: Str, slot: Slot) -> Bool {
  (name, after_colon) = written.cut(':')
  rest = after_colon else return false
  marked = unicode.trim(rest)
  unicode.trim(name) == slot.field
    and if slot.is_locked {
      marked.strip_suffix("!") is some(word) and unicode.trim(word) == slot.width.name
    } else {
      marked == slot.width.name
    }
}
