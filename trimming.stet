// Drops the sections of a pattern that lack a field.
import ./parts { Part, Slot, Width, in_widths, leaves, not_shown, shows_only, times_shown }
import ./pattern { Pattern, Section, is_own_part }

// What a caller asked for and has.
pub data Request {
  requested: read Map<Text, Width>,
  available: read Set<Text>,
  limits: read Map<Text, Width>,
  // The fields that a fallback from an earlier round stands for. Only this changes between rounds.
  stood_for: Set<Text> = Set(),
}

// Notes that a fallback now stands for these fields.
pub fn Request.record(edit self, fields: [Text]) {
  claim has_same_inputs(@asked(), (old self).asked())
  claim every field: Text {
    @asked().stood_for.has(field) == ((old self).asked().stood_for.has(field) or fields.has(field))
  }

  @stood_for.extend(fields)
}

// What's left of a pattern in one round, its outermost dropped sections in the order written, and
// the fields that its fallbacks stand for.
pub data Trimmed { parts: List<Part>, dropped: List<DroppedSection>, stood_for: List<Text> }

// `needs` has the section's own fields that weren't still to be placed, in the order written.
pub data DroppedSection { needs: List<Text>, used_fallback: Bool }

pub fn trim(pattern: Pattern, unplaced: Map<Text, Width>, request: Request) -> Trimmed {
  spec asked = request.asked()
  claim result.parts == trimmed_parts(pattern, unplaced.keys(), asked)
  claim result.dropped.is_empty() == keeps_all(pattern, unplaced.keys())
  claim result.dropped.any(section => section.used_fallback)
    == shows_fallback(pattern, unplaced.keys(), asked)
  claim every field: Text {
    result.stood_for.has(field) == stands_for(field, pattern, unplaced.keys(), asked)
  }

  // The parts before `done` have been copied or dropped.
  var parts = List<Part>(), dropped = List<DroppedSection>(), stood_for = List<Text>(), done = 0
  for position, section in pattern.sections {
    invariant parts == trimmed_up_to(done, pattern, unplaced.keys(), asked)
    invariant every earlier in 0..position {
      has_own_fields(pattern, earlier, unplaced.keys()) or pattern.sections[earlier].end <= done
    }

    invariant every later in position..pattern.sections.size {
      pattern.sections[later].end <= done or done <= pattern.sections[later].start
    }

    invariant if dropped.is_empty() { done == 0 }
    invariant dropped.any(earlier => earlier.used_fallback)
      == any at in 0..done { is_replaced(at, pattern, unplaced.keys(), asked) }
    invariant every field: Text {
      stood_for.has(field)
        == (request.requested.has(field)
          and any at in 0..done { is_replaced_slot(field, at, pattern, unplaced.keys(), asked) })
    }

    if section.start < done { continue }  // It's inside one that was dropped.
    needs = section.own_fields.filter(field => not unplaced.has(field))
    prove needs.is_empty() == has_own_fields(pattern, position, unplaced.keys())
    if needs.is_empty() { continue }

    proof kept_whole(done, section.start, pattern, unplaced.keys(), asked)
    proof dropped_whole(position, section.end, pattern, unplaced.keys(), asked)
    parts.extend(pattern.parts[done..section.start])
    done = section.end
    fallback = fallback_for(section, pattern, request)
    dropped.push(DroppedSection { needs, used_fallback: fallback is not none })
    if fallback is some(words) {
      parts.push(:literal(words))
      add_requested(edit stood_for, pattern.parts[section.start..section.end], request)
    }
  }

  proof kept_whole(done, pattern.parts.size, pattern, unplaced.keys(), asked)
  parts.extend(pattern.parts[done..])
  Trimmed { parts, dropped, stood_for }
}

// Adds the field of each slot, if it was requested.
fn add_requested(edit fields: List<Text>, parts: [Part], request: Request) {
  claim every field: Text {
    fields.has(field)
      == ((old fields).has(field)
        or (request.requested.has(field)
          and any part in parts { part is :slot(slot) and slot.field == field }))
  }

  for part in parts {
    if part is :slot(slot) and request.requested.has(slot.field) { fields.push(slot.field) }
  }
}

// A fallback says that something is missing, so it isn't shown for fields that nobody asked for, or
// if one of them is elsewhere in the result, or has a fallback already.
fn fallback_for(section: Section, pattern: Pattern, request: Request) -> Str? {
  require section.start <= section.end <= pattern.parts.size
  spec asked = request.asked()
  claim if result is some(words) {
    stand_in(section, pattern, asked) == [Part.literal(words)]
  } else {
    stand_in(section, pattern, asked).is_empty()
  }

  words = try section.fallback
  var is_requested = false
  for part in pattern.parts[section.start..section.end] {
    :slot(slot) = part else continue
    if not request.requested.has(slot.field) { continue }
    if request.available.has(slot.field) or request.stood_for.has(slot.field) { return none }
    is_requested = true
  }

  if is_requested { words } else { none }
}

// Takes the fields that it shows out of those that are still to be placed.
pub fn Trimmed.place(self, edit unplaced: Map<Text, Width>) {
  claim leaves(@parts, old unplaced, unplaced)
  claim unplaced.keys() == not_shown(@parts, (old unplaced).keys())
  claim if shows_only(@parts, old unplaced) and @parts.any(part => part is :slot(_)) {
    unplaced.size < (old unplaced).size
  }

  unplaced.retain((field, _) => not @shows(field))
}

fn Trimmed.shows(self, field: Str) -> Bool {
  @parts.any(part => part is :slot(slot) and slot.field == field)
}

// Returns the parts, with the requested width in each slot that isn't locked.
pub fn Trimmed.adjusted(take self, unplaced: Map<Text, Width>) -> List<Part> {
  claim result == in_widths(old @parts, unplaced)
  claim every field: Text { times_shown(result, field) == times_shown(old @parts, field) }
  claim every slot: Slot {
    if slot.is_locked {
      result.has(:slot(slot)) == (old @parts).has(:slot(slot))
    } else if result.has(:slot(slot)) and shows_only(old @parts, unplaced) {
      unplaced.get(slot.field) == slot.width
    }
  }

  var parts = take @parts
  for edit part in parts {
    if edit part is :slot(slot) and not slot.is_locked and unplaced.get(slot.field) is some(width) {
      slot.width = width
    }
  }

  parts
}

// A request as the claims see it. They have to work out what it is in each round, and a proof can
// build a list but not a Set.
pub spec data Asked {
  requested: Map<Text, Width>,
  available: Set<Text>,
  limits: Map<Text, Width>,
  stood_for: List<Text> = [],
}

pub spec fn Request.asked(self) -> Asked {
  Asked {
    requested: @requested,
    available: @available,
    limits: @limits,
    stood_for: @stood_for.keys(),
  }
}

// The rule for trimming, in the terms of README.md. It judges each part by itself, and shares no
// code with `trim`.
pub spec fn trimmed_parts(pattern: Pattern, unplaced: [Text], request: Asked) -> [Part] {
  opaque

  claim every field: Text { times_shown(result, field) <= 1 }
  claim every slot: Slot {
    if result.has(:slot(slot)) { pattern.parts.has(:slot(slot)) }
  }

  claim if pattern.sections.is_empty() { result == pattern.parts } by {
    kept_whole(0, pattern.parts.size, pattern, unplaced, request)
  }

  trimmed_up_to(pattern.parts.size, pattern, unplaced, request)
}

pub spec fn keeps_all(pattern: Pattern, unplaced: [Text]) -> Bool {
  every position in 0..pattern.sections.size { has_own_fields(pattern, position, unplaced) }
}

pub spec fn shows_fallback(pattern: Pattern, unplaced: [Text], request: Asked) -> Bool {
  opaque

  claim if keeps_all(pattern, unplaced) { not result }

  any at in 0..pattern.parts.size { is_replaced(at, pattern, unplaced, request) }
}

// A fallback that the pattern shows stands for the requested fields of its section.
pub spec fn stands_for(field: Text, pattern: Pattern, unplaced: [Text], request: Asked) -> Bool {
  opaque

  claim if result {
    request.requested.has(field) and not request.stood_for.has(field)
  }

  request.requested.has(field)
    and any at in 0..pattern.parts.size { is_replaced_slot(field, at, pattern, unplaced, request) }
}

spec fn is_replaced_slot(
  field: Text,
  at: Int,
  pattern: Pattern,
  unplaced: [Text],
  request: Asked,
) -> Bool {
  pattern.parts.get(at) is some(:slot(slot))
    and slot.field == field
    and is_replaced(at, pattern, unplaced, request)
}

// The part is in a section that gives way to its fallback.
spec fn is_replaced(at: Int, pattern: Pattern, unplaced: [Text], request: Asked) -> Bool {
  outermost_dropped(at, pattern, unplaced) is some(position)
    and not stand_in(pattern.sections[position], pattern, request).is_empty()
}

// What's left of the parts before `end`.
spec fn trimmed_up_to(end: Int, pattern: Pattern, unplaced: [Text], request: Asked) -> [Part] {
  decreases end
  claim if 0 <= end <= pattern.parts.size {
    every field: Text {
      times_shown(result, field) <= times_shown(pattern.parts[..end], field)
    }
  }

  claim every slot: Slot {
    if result.has(:slot(slot)) { pattern.parts.has(:slot(slot)) }
  }

  part = pattern.parts.get(end - 1) else return []
  earlier = trimmed_up_to(end - 1, pattern, unplaced, request)
  position = outermost_dropped(end - 1, pattern, unplaced) else return earlier + [part]
  section = pattern.sections[position]
  if section.start == end - 1 { earlier + stand_in(section, pattern, request) } else { earlier }
}

// The first section that holds the part and lacks one of its own fields. If there's none, the part
// is kept.
spec fn outermost_dropped(at: Int, pattern: Pattern, unplaced: [Text]) -> Int? {
  range_list(0, pattern.sections.size).find_where(
    position => pattern.sections.get(position) is some(section)
      and section.holds(at)
      and not has_own_fields(pattern, position, unplaced)
  )
}

spec fn has_own_fields(pattern: Pattern, position: Int, unplaced: [Text]) -> Bool {
  every at, part in pattern.parts {
    if part is :slot(slot) and is_own_part(pattern.sections, position, at) {
      unplaced.has(slot.field)
    }
  }
}

// What an outermost dropped section gives way to: its fallback, or nothing.
pub spec fn stand_in(section: Section, pattern: Pattern, request: Asked) -> [Part] {
  words = section.fallback else return []
  is_requested = any at, part in pattern.parts {
    section.holds(at) and part is :slot(slot) and request.requested.has(slot.field)
  }

  is_taken = any at, part in pattern.parts {
    section.holds(at)
      and part is :slot(slot)
      and request.requested.has(slot.field)
      and (request.available.has(slot.field) or request.stood_for.has(slot.field))
  }

  if is_requested and not is_taken { [Part.literal(words)] } else { [] }
}

// Parts that no dropped section holds are all there, in order.
proof fn kept_whole(start: Int, end: Int, pattern: Pattern, unplaced: [Text], request: Asked) {
  require 0 <= start <= end <= pattern.parts.size
  require every position, section in pattern.sections {
    has_own_fields(pattern, position, unplaced) or section.end <= start or end <= section.start
  }

  decreases end
  claim trimmed_up_to(end, pattern, unplaced, request)
    == trimmed_up_to(start, pattern, unplaced, request) + pattern.parts[start..end]
  claim every at in start..end { not is_replaced(at, pattern, unplaced, request) }

  if start < end { kept_whole(start, end - 1, pattern, unplaced, request) }
}

// An outermost dropped section leaves only what stands in for it.
proof fn dropped_whole(
  position: Int,
  end: Int,
  pattern: Pattern,
  unplaced: [Text],
  request: Asked,
) {
  require 0 <= position < pattern.sections.size

  spec section = pattern.sections[position]

  require section.start < end <= section.end
  require not has_own_fields(pattern, position, unplaced)
  require every earlier in 0..position {
    has_own_fields(pattern, earlier, unplaced) or pattern.sections[earlier].end <= section.start
  }

  decreases end

  claim trimmed_up_to(end, pattern, unplaced, request)
    == trimmed_up_to(section.start, pattern, unplaced, request)
      + stand_in(section, pattern, request)
  claim every at in section.start..end {
    is_replaced(at, pattern, unplaced, request)
      == (not stand_in(section, pattern, request).is_empty())
  }

  prove outermost_dropped(end - 1, pattern, unplaced) == position
  if section.start < end - 1 { dropped_whole(position, end - 1, pattern, unplaced, request) }
}

// The two differ at most in the order of the fields that fallbacks stand for.
pub spec fn are_alike(a: Asked, b: Asked) -> Bool {
  has_same_inputs(a, b) and every field: Text { a.stood_for.has(field) == b.stood_for.has(field) }
}

pub spec fn has_same_inputs(a: Asked, b: Asked) -> Bool {
  identical(a.requested, b.requested)
    and identical(a.available, b.available)
    and identical(a.limits, b.limits)
}

pub proof fn trimmed_alike(pattern: Pattern, unplaced: [Text], a: Asked, b: Asked) {
  require are_alike(a, b)
  claim trimmed_parts(pattern, unplaced, a) == trimmed_parts(pattern, unplaced, b)
  claim shows_fallback(pattern, unplaced, a) == shows_fallback(pattern, unplaced, b)
  claim every field: Text {
    stands_for(field, pattern, unplaced, a) == stands_for(field, pattern, unplaced, b)
  }

  prove every at in 0..pattern.parts.size {
    is_replaced(at, pattern, unplaced, a) == is_replaced(at, pattern, unplaced, b)
  }
}
