// What "closest" means, in the terms of README.md. Only claims use this. It shares no arithmetic
// with ranking.stet, so that a slip there can't change the rule too.
import ./parts { Part, Width, covers, is_exact, is_usable, is_usable_cover, step, times_shown }
import ./pattern { Pattern }
import ./ranking { Candidate, Fit, Penalties }
import ./round { SpecRound }
import ./trimming { keeps_all, shows_fallback, trimmed_parts }

// Once they're all trimmed, the pattern at this position can be used, and comes before every other
// that can.
pub spec fn is_closest(
  position: Int,
  patterns: [Pattern],
  round: SpecRound,
  penalties: Penalties,
) -> Bool {
  0 <= position < patterns.size
    and can_use(patterns[position], round)
    and every at, rival in patterns {
      if can_use(rival, round) {
        standing(patterns[position], position, round, penalties)
          <= standing(rival, at, round, penalties)
      }
    }
}

pub spec fn can_use(pattern: Pattern, round: SpecRound) -> Bool {
  is_usable(trimmed_parts(pattern, round), round.unplaced, round.request.limits)
}

// Once it's trimmed, the pattern can be used and leaves no field over.
pub spec fn can_cover(pattern: Pattern, round: SpecRound) -> Bool {
  is_usable_cover(trimmed_parts(pattern, round), round.unplaced, round.request.limits)
}

// Once it's trimmed, the pattern has just the unplaced fields, in the requested widths.
pub spec fn fits_exactly(pattern: Pattern, round: SpecRound) -> Bool {
  is_exact(trimmed_parts(pattern, round), round.unplaced)
}

// The lowest standing wins. Each part only matters if those before it tie.
pub spec fn standing(
  pattern: Pattern,
  position: Int,
  round: SpecRound,
  penalties: Penalties,
) -> (Int, Int, Int, Int, Int, Int, Int) {
  parts = trimmed_parts(pattern, round)
  unplaced = round.unplaced
  kind = if is_exact(parts, unplaced) { 0 } else if covers(parts, unplaced) { 1 } else { 2 }
  (
    kind,
    penalty(parts, unplaced, penalties),
    left_over(parts, unplaced),
    mismatches(parts, unplaced),
    if shows_fallback(pattern, round) { 0 } else { 1 },
    if keeps_all(pattern, round) { 0 } else { 1 },
    position,
  )
}

// The trimmed pattern can be used. The candidate has its true score, and says whether it dropped a
// section and whether it shows a fallback.
pub spec fn is_score_of(
  candidate: Candidate,
  pattern: Pattern,
  round: SpecRound,
  penalties: Penalties,
) -> Bool {
  can_use(pattern, round)
    and has_true_counts(candidate, trimmed_parts(pattern, round), round.unplaced, penalties)
    and candidate.has_dropped == (not keeps_all(pattern, round))
    and candidate.shows_fallback == shows_fallback(pattern, round)
}

// The candidate has the parts' true fit, penalty and counts.
pub spec fn has_true_counts(
  candidate: Candidate,
  parts: [Part],
  unplaced: SpecMap<Text, Width>,
  penalties: Penalties,
) -> Bool {
  (candidate.fit != :partial) == covers(parts, unplaced)
    and (candidate.fit == :exact) == is_exact(parts, unplaced)
    and candidate.penalty == penalty(parts, unplaced, penalties)
    and candidate.left_over == left_over(parts, unplaced)
    and candidate.mismatches == mismatches(parts, unplaced)
}

spec fn penalty(parts: [Part], unplaced: SpecMap<Text, Width>, penalties: Penalties) -> Int {
  parts.sum(part => charge(part, unplaced, penalties))
    + left_over(parts, unplaced) * penalties.left_over
}

// What one part of a pattern adds to its penalty.
pub spec fn charge(part: Part, unplaced: SpecMap<Text, Width>, penalties: Penalties) -> Int {
  :slot(slot) = part else return 0
  requested = unplaced.get(slot.field) else return 0
  low = min(step(slot.width), step(requested))
  high = max(step(slot.width), step(requested))
  (high - low) * penalties.width_step
    + (if low <= step(:padded) < high { Int(penalties.number_word) } else { 0 })
    + (if slot.is_locked and low < high { Int(penalties.locked) } else { 0 })
}

spec fn left_over(parts: [Part], unplaced: SpecMap<Text, Width>) -> Int {
  unplaced.keys().count(field => times_shown(parts, field) == 0)
}

spec fn mismatches(parts: [Part], unplaced: SpecMap<Text, Width>) -> Int {
  parts.count(part => part is :slot(slot) and unplaced.get(slot.field) != slot.width)
}

pub proof fn exact_is_free(parts: [Part], unplaced: SpecMap<Text, Width>, penalties: Penalties) {
  require is_exact(parts, unplaced)
  claim penalty(parts, unplaced, penalties) == 0
  claim left_over(parts, unplaced) == 0 and mismatches(parts, unplaced) == 0
}
