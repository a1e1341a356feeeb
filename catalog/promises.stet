// What's promised of a choice, and the terms that the promises use.
part of catalog

// Returns the literals and slots that show each field that is both requested and available. A
// field's limit is the widest width that the caller can write it in.
pub fn Catalog.choose(
  self,
  requested: Map<Text, Width>,
  available: Set<Text>,
  limits: Map<Text, Width> = Map(),
) -> Choice {
  // Each field that is requested and available has exactly one slot, and no other field has any.
  claim every field: Text {
    times_shown(result.parts, field)
      == if requested.has(field) and available.has(field) { 1 } else { 0 }
  }

  // The caller is never asked for a value in a width that's wider than its limit.
  claim every slot: Slot {
    if result.parts.has(:slot(slot)) { can_write(slot.field, slot.width, limits) }
  }

  // The reasons name the closest pattern, then the closest for what it left over, and so on until
  // no field or no usable pattern is left. Only one list does that, so the claims below can rely on
  // it to have every pattern that was used. `used` has each as it was trimmed in its round.
  spec wanted = wanted_fields(requested, available, limits)
  spec asked = Asked { requested, available, limits }
  claim any bare: Map<Text, Width> {
    @win_in_turn(chosen(result.reasons), wanted, asked, bare)
      and @is_finished(
        chosen(result.reasons),
        @request_after(chosen(result.reasons), wanted, asked),
        bare,
      )
  }

  // Each chosen pattern is in the result, whole and unbroken. Only its unlocked widths may differ.
  claim every winner in @used(chosen(result.reasons), wanted, asked) {
    has_run(result.parts, in_widths(winner, wanted))
  }

  // Every literal has the words of a chosen pattern's, of a named join's or of the separator.
  claim every words: Text {
    if result.parts.has(:literal(words)) {
      is_in_any(:literal(words), @used(chosen(result.reasons), wanted, asked))
        or @is_from_joining(words, result.reasons)
    }
  }

  // The locked slots are those of the chosen patterns, unaltered. The rest have the requested
  // widths, or their limits if those are narrower.
  claim every slot: Slot {
    if slot.is_locked {
      result.parts.has(:slot(slot))
        == is_in_any(:slot(slot), @used(chosen(result.reasons), wanted, asked))
    } else if result.parts.has(:slot(slot)) {
      width_for(slot.field, requested, limits) == slot.width
    }
  }

  // No section that has a field in the result can give way to its fallback, in any round.
  claim every pattern in @patterns {
    every section in pattern.sections {
      every at, part in pattern.parts {
        if section.holds(at) and part is :slot(slot) and times_shown(result.parts, slot.field) > 0 {
          every stood_for: List<Text> {
            stand_in(section, pattern, Asked { ..asked, stood_for }).is_empty()
          }
        }
      }
    }
  }

  // No two fallbacks stand for the same field.
  claim every field: Text {
    @fallbacks_for(field, chosen(result.reasons), wanted, asked) <= 1
  }

  // The reasons name just the patterns that only a lock rules out, in the order listed.
  claim passed_over(result.reasons) == @locked_out(wanted, asked)

  // An exact pattern is returned just as it was trimmed.
  claim if @first_exact(wanted, asked) is some(at) {
    result.parts == trimmed_parts(@patterns[at], wanted.keys(), asked)
  }

  // If any pattern that can be used covers everything, the closest one is, and nothing is composed.
  claim if @can_cover(wanted, asked) { @is_closest_cover(result.parts, wanted, asked) }

  claim terminates

  @make_choice(Request { requested, available, limits })
}

// The field's requested width, or its limit if that's narrower.
spec fn width_for(field: Text, requested: Map<Text, Width>, limits: Map<Text, Width>) -> Width? {
  width = try requested.get(field)
  if limits.get(field) is some(limit) and step(limit) < step(width) { limit } else { width }
}

// The patterns that the reasons name as chosen, in order.
spec fn chosen(reasons: [Reason]) -> [Contender] {
  reasons.filter_map(reason => if reason is :chose(winner) { winner } else { none })
}

// The patterns that the reasons name as passed over, in order.
spec fn passed_over(reasons: [Reason]) -> [Text] {
  reasons.filter_map(reason => if reason is :passed_over(lock) { lock.source } else { none })
}

spec fn is_in_any(part: Part, winners: [[Part]]) -> Bool {
  any winner in winners { winner.has(part) }
}

spec fn Catalog.is_from_joining(self, words: Text, reasons: [Reason]) -> Bool {
  (words == @separator and reasons.has(:separated)) or any join in @joins {
    join.has_literal(words) and reasons.has(:joined(join.source))
  }
}

spec fn Catalog.locked_out(self, wanted: Map<Text, Width>, request: Asked) -> [Text] {
  @patterns.filter_map(
    pattern => if is_locked_out(
      trimmed_parts(pattern, wanted.keys(), request),
      wanted,
      request.limits,
    ) {
      pattern.source
    } else {
      none
    }
  )
}

// The parts show only wanted fields, but lock one wider than its limit.
spec fn is_locked_out(parts: [Part], wanted: Map<Text, Width>, limits: Map<Text, Width>) -> Bool {
  shows_only(parts, wanted) and not locks_fit(parts, limits)
}

// Of the exact patterns, the first that shows a fallback, or else the first that drops no section,
// or else the first.
spec fn Catalog.first_exact(self, wanted: Map<Text, Width>, request: Asked) -> Int? {
  fields = wanted.keys()
  with_fallback = @patterns.find_where(
    pattern => is_exact(trimmed_parts(pattern, fields, request), wanted)
      and shows_fallback(pattern, fields, request)
  )
  whole = @patterns.find_where(
    pattern => is_exact(trimmed_parts(pattern, fields, request), wanted)
      and keeps_all(pattern, fields)
  )
  with_fallback
    else whole
    else @patterns.find_where(pattern => is_exact(trimmed_parts(pattern, fields, request), wanted))
}

spec fn Catalog.can_cover(self, wanted: Map<Text, Width>, request: Asked) -> Bool {
  any pattern in @patterns {
    is_usable_cover(trimmed_parts(pattern, wanted.keys(), request), wanted, request.limits)
  }
}

// The parts are those of the closest pattern, which covers everything.
spec fn Catalog.is_closest_cover(
  self,
  parts: [Part],
  wanted: Map<Text, Width>,
  request: Asked,
) -> Bool {
  any at, pattern in @patterns {
    is_closest(at, @patterns, wanted, request, @penalties)
      and covers(trimmed_parts(pattern, wanted.keys(), request), wanted)
      and parts == in_widths(trimmed_parts(pattern, wanted.keys(), request), wanted)
  }
}
