// What "closest" means, in the terms of README.md. Only claims use this. It shares no arithmetic
// with ranking.stet, so that a slip there can't change the rule too.
import ./parts { Part, Width, covers, is_exact, is_usable, step, times_shown }
import ./pattern { Pattern }
import ./ranking { Candidate, Fit, Penalties }
import ./trimming { Asked, keeps_all, shows_fallback, trimmed_parts }

// Once they're all trimmed, the pattern at this position can be used, and comes before every other
// that can.
pub spec fn is_closest(
  position: Int,
  patterns: [Pattern],
  unplaced: Map<Text, Width>,
  request: Asked,
  penalties: Penalties,
) -> Bool {
  0 <= position < patterns.size
    and is_usable(
      trimmed_parts(patterns[position], unplaced.keys(), request),
      unplaced,
      request.limits,
    )
    and every at, rival in patterns {
      if is_usable(trimmed_parts(rival, unplaced.keys(), request), unplaced, request.limits) {
        standing(patterns[position], position, unplaced, request, penalties)
          <= standing(rival, at, unplaced, request, penalties)
      }
    }
}

// The lowest standing wins. Each part only matters if those before it tie.
pub spec fn standing(
  pattern: Pattern,
  position: Int,
  unplaced: Map<Text, Width>,
  request: Asked,
  penalties: Penalties,
) -> (Int, Int, Int, Int, Int, Int, Int) {
  parts = trimmed_parts(pattern, unplaced.keys(), request)
  kind = if is_exact(parts, unplaced) { 0 } else if covers(parts, unplaced) { 1 } else { 2 }
  (
    kind,
    penalty(parts, unplaced, penalties),
    left_over(parts, unplaced),
    mismatches(parts, unplaced),
    if shows_fallback(pattern, unplaced.keys(), request) { 0 } else { 1 },
    if keeps_all(pattern, unplaced.keys()) { 0 } else { 1 },
    position,
  )
}

// The trimmed pattern can be used. The candidate has its true score, and says whether it dropped a
// section and whether it shows a fallback.
pub spec fn is_score_of(
  candidate: Candidate,
  pattern: Pattern,
  unplaced: Map<Text, Width>,
  request: Asked,
  penalties: Penalties,
) -> Bool {
  parts = trimmed_parts(pattern, unplaced.keys(), request)
  is_usable(parts, unplaced, request.limits)
    and has_true_counts(candidate, parts, unplaced, penalties)
    and candidate.has_dropped == (not keeps_all(pattern, unplaced.keys()))
    and candidate.shows_fallback == shows_fallback(pattern, unplaced.keys(), request)
}

// The candidate has the parts' true fit, penalty and counts.
pub spec fn has_true_counts(
  candidate: Candidate,
  parts: [Part],
  unplaced: Map<Text, Width>,
  penalties: Penalties,
) -> Bool {
  (candidate.fit != :partial) == covers(parts, unplaced)
    and (candidate.fit == :exact) == is_exact(parts, unplaced)
    and candidate.penalty == penalty(parts, unplaced, penalties)
    and candidate.left_over == left_over(parts, unplaced)
    and candidate.mismatches == mismatches(parts, unplaced)
}

spec fn penalty(parts: [Part], unplaced: Map<Text, Width>, penalties: Penalties) -> Int {
  parts.sum(part => charge(part, unplaced, penalties))
    + left_over(parts, unplaced) * penalties.left_over
}

// What one part of a pattern adds to its penalty.
pub spec fn charge(part: Part, unplaced: Map<Text, Width>, penalties: Penalties) -> Int {
  :slot(slot) = part else return 0
  requested = unplaced.get(slot.field) else return 0
  low = min(step(slot.width), step(requested))
  high = max(step(slot.width), step(requested))
  (high - low) * penalties.width_step
    + (if low <= step(:padded) < high { Int(penalties.number_word) } else { 0 })
    + (if slot.is_locked and low < high { Int(penalties.locked) } else { 0 })
}

spec fn left_over(parts: [Part], unplaced: Map<Text, Width>) -> Int {
  unplaced.keys().count(field => times_shown(parts, field) == 0)
}

spec fn mismatches(parts: [Part], unplaced: Map<Text, Width>) -> Int {
  parts.count(part => part is :slot(slot) and unplaced.get(slot.field) != slot.width)
}
