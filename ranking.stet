// Scores patterns against the wanted fields, and finds the closest.
import ./closeness { charge, is_closest, is_score_of, standing }
import ./parts { Slot, Width }
import ./pattern { Pattern, covers_by_count }

// What each kind of mismatch costs. The penalties only order patterns that have the same Fit.
pub data Penalties {
  // For each step from a slot's width to the requested one. Short to long is one step.
  width_step: u32 = 1,
  // Added if one of those widths is a number and the other is a word.
  number_word: u32 = 20,
  // Added if those widths differ and the slot is locked.
  locked: u32 = 10,
  // For each wanted field that the pattern doesn't show.
  left_over: u32 = 100,
}

// How a pattern fits the wanted fields, best first. An exact pattern shows them all in the
// requested widths, a near one shows them all but differs in a width, and a partial one shows some.
pub type Fit = exact | near | partial

// A pattern that could be used. `pattern` is its position in the list, and the last two fields
// count the wanted fields that it lacks and its slots whose widths aren't the requested ones. The
// penalty is an i128 since the largest request times the largest penalty doesn't fit in an Int.
pub data Candidate { pattern: Size, fit: Fit, penalty: i128, left_over: Int, mismatches: Int }

pub data Ranking { best: Candidate, runner_up: Candidate? }

// Returns none if no pattern can be used for these fields.
pub fn rank(patterns: [Pattern], wanted: Map<Text, Width>, penalties: Penalties) -> Ranking? {
  claim if result is some(ranked) {
    is_closest(ranked.best.pattern, patterns, wanted, penalties)
      and is_score_of(ranked.best, patterns[ranked.best.pattern], wanted, penalties)
  } else {
    every pattern in patterns { not pattern.is_usable(wanted) }
  }

  claim if result is some(ranked) and ranked.runner_up is some(second) {
    second.pattern < patterns.size
  }

  claim every pattern in patterns {
    if pattern.covers(wanted) {
      result is some(ranked) and patterns[ranked.best.pattern].covers(wanted)
    }
  }

  claim every at, pattern in patterns {
    if pattern.is_exact(wanted) {
      result is some(ranked)
        and ranked.best.pattern <= at
        and patterns[ranked.best.pattern].is_exact(wanted)
    }
  }

  var best: Candidate? = none, runner_up: Candidate? = none
  for position, pattern in patterns {
    invariant if best is some(found) {
      found.pattern < position and found.describes(patterns[found.pattern], wanted, penalties)
    }

    invariant every at in 0..position {
      if patterns[at].is_usable(wanted) {
        best is some(found) and found.key() <= standing(patterns[at], at, wanted, penalties)
      }
    }

    invariant every pattern_before in patterns[..position] {
      if pattern_before.covers(wanted) { best is some(found) and found.fit != :partial }
    }

    candidate = score(pattern, position, wanted, penalties) else continue
    if candidate.beats(best) {
      runner_up = best
      best = candidate
    } else if candidate.beats(runner_up) {
      runner_up = candidate
    }
  }

  Ranking { best: try best, runner_up }
}

// The fit comes first, so that no choice of penalties can unseat an exact pattern.
fn Candidate.beats(self, rival: Candidate?) -> Bool {
  other = rival else return true
  (Int(@fit), @penalty, @left_over, @mismatches, @pattern)
    < (Int(other.fit), other.penalty, other.left_over, other.mismatches, other.pattern)
}

// Returns none if the pattern shows a field that isn't wanted. A pattern without slots can only be
// used when nothing is wanted.
fn score(
  pattern: Pattern,
  position: Size,
  wanted: Map<Text, Width>,
  penalties: Penalties,
) -> Candidate? {
  claim if result is some(candidate) {
    candidate.pattern == position and candidate.describes(pattern, wanted, penalties)
  }

  claim (result is not none) == pattern.is_usable(wanted)
  claim if pattern.covers(wanted) { result is not none }

  var shown = 0, mismatches = 0, penalty: i128 = 0
  proof if pattern.shows_only(wanted) { covers_by_count(pattern, wanted) }
  for at, part in pattern.parts {
    invariant shown == pattern.parts[..at].count(earlier => earlier is :slot(_))
    invariant mismatches == pattern.parts[..at].count(
      earlier => earlier is :slot(each) and wanted.get(each.field) != each.width
    )
    invariant penalty == pattern.parts[..at].sum(earlier => charge(earlier, wanted, penalties))
    invariant if mismatches == 0 { penalty == 0 }

    :slot(slot) = part else continue
    requested = try wanted.get(slot.field)
    shown += 1
    if slot.width != requested {
      mismatches += 1
      penalty += mismatch_penalty(slot, requested, penalties)
    }
  }

  left_over = wanted.size - shown
  if shown == 0 and left_over > 0 { return none }
  penalty += i128(left_over) * penalties.left_over
  fit: Fit = if left_over > 0 { :partial } else if mismatches > 0 { :near } else { :exact }
  Candidate { pattern: position, fit, penalty, left_over, mismatches }
}

fn mismatch_penalty(slot: Slot, requested: Width, penalties: Penalties) -> Int {
  var penalty = (Int(slot.width) - Int(requested)).abs() * penalties.width_step
  if slot.width.is_number != requested.is_number { penalty += penalties.number_word }
  if slot.is_locked { penalty += penalties.locked }
  penalty
}

spec fn Candidate.key(self) -> (Int, Int, Int, Int, Int) {
  (Int(@fit), Int(@penalty), @left_over, @mismatches, Int(@pattern))
}

// The candidate has the pattern's true score, so comparing candidates compares their patterns.
spec fn Candidate.describes(
  self,
  pattern: Pattern,
  wanted: Map<Text, Width>,
  penalties: Penalties,
) -> Bool {
  is_score_of(self, pattern, wanted, penalties)
    and @key() == standing(pattern, @pattern, wanted, penalties)
    and if @fit == :exact { @penalty == 0 and @left_over == 0 and @mismatches == 0 }
}
