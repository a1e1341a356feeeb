// Drops the sections of a pattern that lack a field.
import ./parts { Part, Width, times_shown }
import ./pattern { Pattern, Section }

// What a caller asked for and has. Unlike the fields still to be placed, it's the same each round.
pub data Request { requested: read Map<Text, Width>, available: read Set<Text> }

// What's left of a pattern in one round, and its outermost dropped sections, in the order written.
pub data Trimmed { parts: List<Part>, dropped: List<DroppedSection> }

// `needs` has the section's own fields that weren't still to be placed, in the order written.
pub data DroppedSection { needs: List<Text>, used_fallback: Bool }

pub fn trim(pattern: Pattern, unplaced: Map<Text, Width>, request: Request) -> Trimmed {
  // The parts before `done` have been copied or dropped.
  var parts = List<Part>(), dropped = List<DroppedSection>(), done = 0
  for section in pattern.sections {
    if section.start < done { continue }  // It's inside one that was dropped.
    needs = section.own_fields.filter(field => not unplaced.has(field))
    if needs.is_empty() { continue }

    parts.extend(pattern.parts[done..section.start])
    done = section.end
    fallback = fallback_for(section, pattern, request)
    dropped.push(DroppedSection { needs, used_fallback: fallback is not none })
    if fallback is some(words) { parts.push(:literal(words)) }
  }

  parts.extend(pattern.parts[done..])
  Trimmed { parts, dropped }
}

// A fallback says that something is missing, so it isn't shown for fields that nobody asked for, or
// if one of them is elsewhere in the result.
fn fallback_for(section: Section, pattern: Pattern, request: Request) -> Str? {
  words = try section.fallback
  var is_requested = false
  for part in pattern.parts[section.start..section.end] {
    :slot(slot) = part else continue
    if not request.requested.has(slot.field) { continue }
    if request.available.has(slot.field) { return none }
    is_requested = true
  }

  if is_requested { words } else { none }
}
