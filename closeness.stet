// What "closest" means, in the terms of README.md. Only claims use this. It shares no arithmetic
// with ranking.stet, so that a slip there can't change the rule too.
import ./parts { Part, Width, covers, is_exact, is_usable, step, times_shown }
import ./pattern { Pattern }
import ./ranking { Candidate, Fit, Penalties }
import ./trimming { Asked, keeps_all, shows_fallback, trimmed }

// Once they're all trimmed, the pattern at this position can be used, and comes before every other
// that can.
pub spec fn is_closest(
  position: Int,
  patterns: [Pattern],
  wanted: Map<Text, Width>,
  request: Asked,
  penalties: Penalties,
) -> Bool {
  0 <= position < patterns.size
    and is_usable(trimmed(patterns[position], wanted.keys(), request), wanted, request.limits)
    and every at, rival in patterns {
      if is_usable(trimmed(rival, wanted.keys(), request), wanted, request.limits) {
        standing(patterns[position], position, wanted, request, penalties)
          <= standing(rival, at, wanted, request, penalties)
      }
    }
}

// The lowest standing wins. Each part only matters if those before it tie.
pub spec fn standing(
  pattern: Pattern,
  position: Int,
  wanted: Map<Text, Width>,
  request: Asked,
  penalties: Penalties,
) -> (Int, Int, Int, Int, Int, Int, Int) {
  parts = trimmed(pattern, wanted.keys(), request)
  kind = if is_exact(parts, wanted) { 0 } else if covers(parts, wanted) { 1 } else { 2 }
  (
    kind,
    penalty(parts, wanted, penalties),
    left_over(parts, wanted),
    mismatches(parts, wanted),
    if shows_fallback(pattern, wanted.keys(), request) { 0 } else { 1 },
    if keeps_all(pattern, wanted.keys()) { 0 } else { 1 },
    position,
  )
}

// The trimmed pattern can be used. The candidate has its true score, and says whether it dropped a
// section and whether it shows a fallback.
pub spec fn is_score_of(
  candidate: Candidate,
  pattern: Pattern,
  wanted: Map<Text, Width>,
  request: Asked,
  penalties: Penalties,
) -> Bool {
  parts = trimmed(pattern, wanted.keys(), request)
  is_usable(parts, wanted, request.limits)
    and has_true_counts(candidate, parts, wanted, penalties)
    and candidate.has_dropped == (not keeps_all(pattern, wanted.keys()))
    and candidate.shows_fallback == shows_fallback(pattern, wanted.keys(), request)
}

// The candidate has the parts' true fit, penalty and counts.
pub spec fn has_true_counts(
  candidate: Candidate,
  parts: [Part],
  wanted: Map<Text, Width>,
  penalties: Penalties,
) -> Bool {
  (candidate.fit != :partial) == covers(parts, wanted)
    and (candidate.fit == :exact) == is_exact(parts, wanted)
    and candidate.penalty == penalty(parts, wanted, penalties)
    and candidate.left_over == left_over(parts, wanted)
    and candidate.mismatches == mismatches(parts, wanted)
}

spec fn penalty(parts: [Part], wanted: Map<Text, Width>, penalties: Penalties) -> Int {
  parts.sum(part => charge(part, wanted, penalties))
    + left_over(parts, wanted) * penalties.left_over
}

// What one part of a pattern adds to its penalty.
pub spec fn charge(part: Part, wanted: Map<Text, Width>, penalties: Penalties) -> Int {
  :slot(slot) = part else return 0
  requested = wanted.get(slot.field) else return 0
  low = min(step(slot.width), step(requested))
  high = max(step(slot.width), step(requested))
  (high - low) * penalties.width_step
    + (if low <= step(:padded) < high { Int(penalties.number_word) } else { 0 })
    + (if slot.is_locked and low < high { Int(penalties.locked) } else { 0 })
}

spec fn left_over(parts: [Part], wanted: Map<Text, Width>) -> Int {
  wanted.keys().count(field => times_shown(parts, field) == 0)
}

spec fn mismatches(parts: [Part], wanted: Map<Text, Width>) -> Int {
  parts.count(part => part is :slot(slot) and wanted.get(slot.field) != slot.width)
}
