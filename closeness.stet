// What "closest" means, in the terms of README.md. Only claims use this. It shares no arithmetic
// with ranking.stet, so that a slip there can't change the rule too.
import ./parts { Part, Width, times_shown }
import ./pattern { Pattern }
import ./ranking { Candidate, Fit, Penalties }

// The pattern at this position can be used, and comes before every other that can.
pub spec fn is_closest(
  position: Int,
  patterns: [Pattern],
  wanted: Map<Text, Width>,
  penalties: Penalties,
) -> Bool {
  0 <= position < patterns.size
    and patterns[position].is_usable(wanted)
    and every at, rival in patterns {
      if rival.is_usable(wanted) {
        standing(patterns[position], position, wanted, penalties)
          <= standing(rival, at, wanted, penalties)
      }
    }
}

// The lowest standing wins. Each part only matters if those before it tie.
pub spec fn standing(
  pattern: Pattern,
  position: Int,
  wanted: Map<Text, Width>,
  penalties: Penalties,
) -> (Int, Int, Int, Int, Int) {
  kind = if pattern.is_exact(wanted) { 0 } else if pattern.covers(wanted) { 1 } else { 2 }
  (
    kind,
    penalty(pattern, wanted, penalties),
    left_over(pattern, wanted),
    mismatches(pattern, wanted),
    position,
  )
}

// The pattern can be used, and the candidate has its true fit, penalty and counts.
pub spec fn is_score_of(
  candidate: Candidate,
  pattern: Pattern,
  wanted: Map<Text, Width>,
  penalties: Penalties,
) -> Bool {
  pattern.is_usable(wanted)
    and (candidate.fit != :partial) == pattern.covers(wanted)
    and (candidate.fit == :exact) == pattern.is_exact(wanted)
    and candidate.penalty == penalty(pattern, wanted, penalties)
    and candidate.left_over == left_over(pattern, wanted)
    and candidate.mismatches == mismatches(pattern, wanted)
}

spec fn penalty(pattern: Pattern, wanted: Map<Text, Width>, penalties: Penalties) -> Int {
  pattern.parts.sum(part => charge(part, wanted, penalties))
    + left_over(pattern, wanted) * penalties.left_over
}

// What one part of a pattern adds to its penalty.
pub spec fn charge(part: Part, wanted: Map<Text, Width>, penalties: Penalties) -> Int {
  :slot(slot) = part else return 0
  requested = wanted.get(slot.field) else return 0
  low = min(step(slot.width), step(requested))
  high = max(step(slot.width), step(requested))
  (high - low) * penalties.width_step
    + (if low <= step(:padded) < high { Int(penalties.number_word) } else { 0 })
    + (if slot.is_locked and low < high { Int(penalties.locked) } else { 0 })
}

spec fn step(width: Width) -> Int {
  match width {
    :numeric => 0
    :padded => 1
    :narrow => 2
    :short => 3
    :long => 4
  }
}

spec fn left_over(pattern: Pattern, wanted: Map<Text, Width>) -> Int {
  wanted.keys().count(field => times_shown(pattern.parts, field) == 0)
}

spec fn mismatches(pattern: Pattern, wanted: Map<Text, Width>) -> Int {
  pattern.parts.count(part => part is :slot(slot) and wanted.get(slot.field) != slot.width)
}
