// What's promised of a choice, and the terms that the promises use.
part of catalog

// Returns the literals and slots that show each field that is both requested and available. A
// field's limit is the widest width that the caller can write it in.
pub fn Catalog.choose(
  self,
  requested: Map<Text, Width>,
  available: Set<Text>,
  limits: Map<Text, Width> = Map(),
) -> Choice {
  // Each field that is requested and available has exactly one slot, and no other field has any.
  claim every field: Text {
    times_shown(result.parts, field)
      == if requested.has(field) and available.has(field) { 1 } else { 0 }
  }

  // The caller is never asked for a value in a width that's wider than its limit.
  claim every slot: Slot {
    if result.parts.has(:slot(slot)) { can_write(slot.field, slot.width, limits) }
  }

  // The claims below are about the rounds, as they're replayed from the winners in the reasons.
  spec request = Request { requested, available, limits }
  spec wanted = SpecMap.of(request.wanted())
  spec first = SpecRound { request, unplaced: wanted }
  spec replay = @replay(chosen(result.reasons), first)

  // The reasons name the closest pattern, then the closest for what it left over, and so on until
  // no field or no usable pattern is left. Only one list does that, so the claims below can rely on
  // it to have every pattern that was used.
  claim replay.all_won and @is_finished(replay)

  // Each chosen pattern is in the result, whole and unbroken. Only its unlocked widths may differ.
  claim every parts in replay.used { has_run(result.parts, in_widths(parts, wanted)) }

  // Every literal has the words of a chosen pattern's, of a named join's or of the separator.
  claim every words: Text {
    if result.parts.has(:literal(words)) {
      replay.has(:literal(words)) or @is_from_joining(words, result.reasons)
    }
  }

  // The locked slots are those of the chosen patterns, unaltered. The rest have the requested
  // widths, or their limits if those are narrower.
  claim every slot: Slot {
    if slot.is_locked {
      result.parts.has(:slot(slot)) == replay.has(:slot(slot))
    } else if result.parts.has(:slot(slot)) {
      request.width_for(slot.field) == slot.width
    }
  }

  // No section that has a field in the result can give way to its fallback, in any round.
  claim every pattern in @patterns {
    every section in pattern.sections {
      every at, part in pattern.parts {
        if section.holds(at) and part is :slot(slot) and times_shown(result.parts, slot.field) > 0 {
          every stood_for: List<Text> {
            stand_in(section, pattern, SpecRound { ..first, stood_for }).is_empty()
          }
        }
      }
    }
  }

  // No two fallbacks stand for the same field. A pattern has a field once at most, so two of its
  // own can't.
  claim every field: Text {
    replay.fallbacks.count(stood_for => stood_for.has(field)) <= 1
  }

  // The reasons name just the patterns that only a lock rules out, in the order listed.
  claim passed_over(result.reasons) == @locked_out(first)

  // An exact pattern is returned just as it was trimmed.
  claim if @first_exact(first) is some(at) { result.parts == trimmed_parts(@patterns[at], first) }

  // If any pattern that can be used covers everything, the closest one is, and nothing is composed.
  claim if any pattern in @patterns { can_cover(pattern, first) } {
    @is_closest_cover(result.parts, first)
  }

  claim terminates

  choice = @make_choice(Request { requested, available, limits })
  proof rounds_keep_promises(self, chosen(choice.reasons), first)
  choice
}

// The patterns that the reasons name as chosen, in order.
spec fn chosen(reasons: [Reason]) -> [Contender] {
  reasons.filter_map(reason => if reason is :chose(winner) { winner } else { none })
}

// The patterns that the reasons name as passed over, in order.
spec fn passed_over(reasons: [Reason]) -> [Text] {
  reasons.filter_map(reason => if reason is :passed_over(lock) { lock.source } else { none })
}

spec fn Catalog.is_from_joining(self, words: Text, reasons: [Reason]) -> Bool {
  (words == @separator and reasons.has(:separated)) or any join in @joins {
    join.has_literal(words) and reasons.has(:joined(join.source))
  }
}

spec fn Catalog.locked_out(self, round: SpecRound) -> [Text] {
  @patterns.filter_map(pattern => if is_locked_out(pattern, round) { pattern.source } else { none })
}

// Once it's trimmed, the pattern has only unplaced fields, but locks one wider than its limit.
spec fn is_locked_out(pattern: Pattern, round: SpecRound) -> Bool {
  parts = trimmed_parts(pattern, round)
  shows_only(parts, round.unplaced) and not locks_fit(parts, round.request.limits)
}

// Of the exact patterns, the first that shows a fallback, or else the first that drops no section,
// or else the first.
spec fn Catalog.first_exact(self, round: SpecRound) -> Int? {
  @patterns.find_where(pattern => fits_exactly(pattern, round) and shows_fallback(pattern, round))
    else @patterns.find_where(pattern => fits_exactly(pattern, round) and keeps_all(pattern, round))
    else @patterns.find_where(pattern => fits_exactly(pattern, round))
}

// The parts are those of the closest pattern, which covers everything.
spec fn Catalog.is_closest_cover(self, parts: [Part], round: SpecRound) -> Bool {
  any at, pattern in @patterns {
    is_closest(at, @patterns, round, @penalties)
      and covers(trimmed_parts(pattern, round), round.unplaced)
      and parts == in_widths(trimmed_parts(pattern, round), round.unplaced)
  }
}
