// Drops the sections of a pattern that lack a field.
import ./parts { Part, Slot, Width, in_widths, shows_only, times_shown }
import ./pattern { Pattern, Section, is_own_part }
import ./request { Request }
import ./round { Round, SpecRound }

// What's left of a pattern in one round, its outermost dropped sections in the order written, and
// the fields that its fallbacks stand for.
pub data Trimmed { parts: List<Part>, dropped: List<DroppedSection>, stood_for: List<Text> }

// `needs` has the section's own fields that weren't still to be placed, in the order written.
pub data DroppedSection { needs: List<Text>, used_fallback: Bool }

pub fn trim(pattern: Pattern, round: Round) -> Trimmed {
  spec spec_round = round.as_spec()
  claim result.parts == trimmed_parts(pattern, spec_round)
  claim result.dropped.is_empty() == keeps_all(pattern, spec_round)
  claim result.dropped.any(section => section.used_fallback) == shows_fallback(pattern, spec_round)
  claim every field: Text {
    result.stood_for.has(field) == stands_for(field, pattern, spec_round)
  }

  // The parts before `done` have been copied or dropped.
  var parts = List<Part>(), dropped = List<DroppedSection>(), stood_for = List<Text>(), done = 0
  for position, section in pattern.sections {
    invariant parts == trimmed_up_to(done, pattern, spec_round)
    invariant every earlier in 0..position {
      has_own_fields(pattern, earlier, spec_round) or pattern.sections[earlier].end <= done
    }

    invariant every later in position..pattern.sections.size {
      pattern.sections[later].end <= done or done <= pattern.sections[later].start
    }

    invariant if dropped.is_empty() { done == 0 }
    invariant dropped.any(earlier => earlier.used_fallback)
      == any at in 0..done { is_replaced(at, pattern, spec_round) }
    invariant every field: Text {
      stood_for.has(field)
        == (round.request.requested.has(field)
          and any at in 0..done { is_replaced_slot(field, at, pattern, spec_round) })
    }

    if section.start < done { continue }  // It's inside one that was dropped.
    needs = section.own_fields.filter(field => not round.unplaced.has(field))
    prove needs.is_empty() == has_own_fields(pattern, position, spec_round)
    if needs.is_empty() { continue }

    proof kept_whole(done, section.start, pattern, spec_round)
    proof dropped_whole(position, section.end, pattern, spec_round)
    parts.extend(pattern.parts[done..section.start])
    done = section.end
    fallback = fallback_for(section, pattern, round)
    dropped.push(DroppedSection { needs, used_fallback: fallback is not none })
    if fallback is some(words) {
      parts.push(:literal(words))
      add_requested(edit stood_for, pattern.parts[section.start..section.end], round.request)
    }
  }

  proof kept_whole(done, pattern.parts.size, pattern, spec_round)
  parts.extend(pattern.parts[done..])
  Trimmed { parts, dropped, stood_for }
}

// Adds the field of each slot, if it was requested.
fn add_requested(edit fields: List<Text>, parts: [Part], request: Request) {
  claim every field: Text {
    fields.has(field)
      == ((old fields).has(field)
        or (request.requested.has(field)
          and any part in parts { part is :slot(slot) and slot.field == field }))
  }

  for part in parts {
    if part is :slot(slot) and request.requested.has(slot.field) { fields.push(slot.field) }
  }
}

// A fallback says that something is missing, so it isn't shown for fields that nobody asked for, or
// if one of them is elsewhere in the result, or has a fallback already.
fn fallback_for(section: Section, pattern: Pattern, round: Round) -> Str? {
  require section.start <= section.end <= pattern.parts.size
  spec spec_round = round.as_spec()
  claim if result is some(words) {
    stand_in(section, pattern, spec_round) == [Part.literal(words)]
  } else {
    stand_in(section, pattern, spec_round).is_empty()
  }

  words = try section.fallback
  var is_requested = false
  for part in pattern.parts[section.start..section.end] {
    :slot(slot) = part else continue
    if not round.request.requested.has(slot.field) { continue }
    if round.request.available.has(slot.field) or round.stood_for.has(slot.field) { return none }
    is_requested = true
  }

  if is_requested { words } else { none }
}

// Returns the parts, with the requested width in each slot that isn't locked.
pub fn Trimmed.adjusted(take self, unplaced: Map<Text, Width>) -> List<Part> {
  claim result == in_widths(old @parts, SpecMap.of(unplaced))
  claim every field: Text { times_shown(result, field) == times_shown(old @parts, field) }
  claim every slot: Slot {
    if slot.is_locked {
      result.has(:slot(slot)) == (old @parts).has(:slot(slot))
    } else if result.has(:slot(slot)) and shows_only(old @parts, SpecMap.of(unplaced)) {
      unplaced.get(slot.field) == slot.width
    }
  }

  var parts = take @parts
  for edit part in parts {
    // A winner has only unplaced fields, so `get` always finds one. An index would be a guard that
    // only a long claim removes, and then a strict caller couldn't be released.
    if edit part is :slot(slot) and not slot.is_locked and unplaced.get(slot.field) is some(width) {
      slot.width = width
    }
  }

  parts
}

// The rule for trimming, in the terms of README.md. It judges each part by itself, and shares no
// code with `trim`.
pub spec fn trimmed_parts(pattern: Pattern, round: SpecRound) -> [Part] {
  opaque

  claim every field: Text { times_shown(result, field) <= 1 }
  claim every slot: Slot {
    if result.has(:slot(slot)) { pattern.parts.has(:slot(slot)) }
  }

  claim if pattern.sections.is_empty() { result == pattern.parts } by {
    kept_whole(0, pattern.parts.size, pattern, round)
  }

  trimmed_up_to(pattern.parts.size, pattern, round)
}

pub spec fn keeps_all(pattern: Pattern, round: SpecRound) -> Bool {
  every position in 0..pattern.sections.size { has_own_fields(pattern, position, round) }
}

pub spec fn shows_fallback(pattern: Pattern, round: SpecRound) -> Bool {
  opaque

  claim if keeps_all(pattern, round) { not result }

  any at in 0..pattern.parts.size { is_replaced(at, pattern, round) }
}

// A fallback that the pattern shows stands for the requested fields of its section.
pub spec fn stands_for(field: Text, pattern: Pattern, round: SpecRound) -> Bool {
  opaque

  claim if result {
    round.request.requested.has(field) and not round.stood_for.has(field)
  }

  round.request.requested.has(field)
    and any at in 0..pattern.parts.size { is_replaced_slot(field, at, pattern, round) }
}

spec fn is_replaced_slot(field: Text, at: Int, pattern: Pattern, round: SpecRound) -> Bool {
  pattern.parts.get(at) is some(:slot(slot))
    and slot.field == field
    and is_replaced(at, pattern, round)
}

// The part is in a section that gives way to its fallback.
spec fn is_replaced(at: Int, pattern: Pattern, round: SpecRound) -> Bool {
  outermost_dropped(at, pattern, round) is some(position)
    and not stand_in(pattern.sections[position], pattern, round).is_empty()
}

// What's left of the parts before `end`.
spec fn trimmed_up_to(end: Int, pattern: Pattern, round: SpecRound) -> [Part] {
  decreases end
  claim if 0 <= end <= pattern.parts.size {
    every field: Text {
      times_shown(result, field) <= times_shown(pattern.parts[..end], field)
    }
  }

  claim every slot: Slot {
    if result.has(:slot(slot)) { pattern.parts.has(:slot(slot)) }
  }

  part = pattern.parts.get(end - 1) else return []
  earlier = trimmed_up_to(end - 1, pattern, round)
  position = outermost_dropped(end - 1, pattern, round) else return earlier + [part]
  section = pattern.sections[position]
  if section.start == end - 1 { earlier + stand_in(section, pattern, round) } else { earlier }
}

// The first section that holds the part and lacks one of its own fields. If there's none, the part
// is kept.
spec fn outermost_dropped(at: Int, pattern: Pattern, round: SpecRound) -> Int? {
  range_list(0, pattern.sections.size).find_where(
    position => pattern.sections.get(position) is some(section)
      and section.holds(at)
      and not has_own_fields(pattern, position, round)
  )
}

spec fn has_own_fields(pattern: Pattern, position: Int, round: SpecRound) -> Bool {
  every at, part in pattern.parts {
    if part is :slot(slot) and is_own_part(pattern.sections, position, at) {
      round.unplaced.has(slot.field)
    }
  }
}

// What an outermost dropped section gives way to: its fallback, or nothing.
pub spec fn stand_in(section: Section, pattern: Pattern, round: SpecRound) -> [Part] {
  words = section.fallback else return []
  is_requested = any at, part in pattern.parts {
    section.holds(at) and part is :slot(slot) and round.request.requested.has(slot.field)
  }

  is_taken = any at, part in pattern.parts {
    section.holds(at)
      and part is :slot(slot)
      and round.request.requested.has(slot.field)
      and (round.request.available.has(slot.field) or round.stood_for.has(slot.field))
  }

  if is_requested and not is_taken { [Part.literal(words)] } else { [] }
}

// Parts that no dropped section holds are all there, in order.
proof fn kept_whole(start: Int, end: Int, pattern: Pattern, round: SpecRound) {
  require 0 <= start <= end <= pattern.parts.size
  require every position, section in pattern.sections {
    has_own_fields(pattern, position, round) or section.end <= start or end <= section.start
  }

  decreases end
  claim trimmed_up_to(end, pattern, round)
    == trimmed_up_to(start, pattern, round) + pattern.parts[start..end]
  claim every at in start..end { not is_replaced(at, pattern, round) }

  if start < end { kept_whole(start, end - 1, pattern, round) }
}

// An outermost dropped section leaves only what stands in for it.
proof fn dropped_whole(position: Int, end: Int, pattern: Pattern, round: SpecRound) {
  require 0 <= position < pattern.sections.size

  spec section = pattern.sections[position]

  require section.start < end <= section.end
  require not has_own_fields(pattern, position, round)
  require every earlier in 0..position {
    has_own_fields(pattern, earlier, round) or pattern.sections[earlier].end <= section.start
  }

  decreases end

  claim trimmed_up_to(end, pattern, round)
    == trimmed_up_to(section.start, pattern, round) + stand_in(section, pattern, round)
  claim every at in section.start..end {
    is_replaced(at, pattern, round) == (not stand_in(section, pattern, round).is_empty())
  }

  prove outermost_dropped(end - 1, pattern, round) == position
  if section.start < end - 1 { dropped_whole(position, end - 1, pattern, round) }
}
