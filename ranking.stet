// Scores patterns against the fields that are still to be placed, and finds the closest.
import ./closeness {
  can_cover, can_use, charge, fits_exactly, has_true_counts, is_closest, is_score_of, standing,
}
import ./parts {
  Part, Slot, Width, broken_limit, can_write, covers, covers_by_count, is_usable, is_usable_cover,
  shows_only, times_shown,
}
import ./pattern { Pattern }
import ./round { Round, SpecRound }
import ./trimming { DroppedSection, keeps_all, shows_fallback, trim, trimmed_parts }

// What each kind of mismatch costs. The penalties only order patterns that have the same Fit.
pub data Penalties {
  // For each step from a slot's width to the requested one. Short to long is one step.
  width_step: u32 = 1,
  // Added if one of those widths is a number and the other is a word.
  number_word: u32 = 20,
  // Added if those widths differ and the slot is locked.
  locked: u32 = 10,
  // For each field that's still to be placed, and that the pattern doesn't show.
  left_over: u32 = 100,
}

// How a pattern fits the fields that are still to be placed, best first. An exact pattern shows
// them all in the requested widths, a near one shows them all but differs in a width, and a partial
// one shows some.
pub type Fit = exact | near | partial

// A pattern that could be used, once it's trimmed.
pub data Candidate {
  // Its position in the list.
  pattern: Size,
  fit: Fit,
  // An i128, since the largest request times the largest penalty doesn't fit in an Int.
  penalty: i128,
  // How many of the fields that are still to be placed it lacks.
  left_over: Int,
  // How many of its slots have widths that aren't the requested ones.
  mismatches: Int,
  // Whether it dropped any section.
  has_dropped: Bool = false,
  // Whether any of those gave way to its fallback.
  shows_fallback: Bool = false,
}

// Callers know this as `pattern`. Inside the package, that name always means a Pattern.
internal fn Candidate.position(self) -> Size { @pattern }

// A pattern with its score, so that there's no need to look it up again.
pub data Scored { pattern: read Pattern, score: Candidate }

pub data Ranking { best: Scored, runner_up: Scored? }

// Returns none if no pattern can be used in this round.
pub fn rank(patterns: [Pattern], round: Round, penalties: Penalties) -> Ranking? {
  spec spec_round = round.as_spec()
  spec are_writable = every field, width in round.unplaced {
    can_write(field, width, round.request.limits)
  }

  claim if result is some(ranked) {
    is_closest(ranked.best.score.position(), patterns, spec_round, penalties)
      and ranked.best.pattern == patterns[ranked.best.score.position()]
      and is_score_of(ranked.best.score, ranked.best.pattern, spec_round, penalties)
  } else {
    every pattern in patterns { not can_use(pattern, spec_round) }
  }

  claim if result is some(ranked) and ranked.runner_up is some(second) {
    second.score.position() < patterns.size
  }

  claim every pattern in patterns {
    if can_cover(pattern, spec_round) {
      result is some(ranked)
        and covers(trimmed_parts(ranked.best.pattern, spec_round), spec_round.unplaced)
    }
  }

  // Of the exact patterns, the first that shows a fallback wins, or else the first that dropped no
  // section, or else the first.
  claim every at, pattern in patterns {
    if are_writable and fits_exactly(pattern, spec_round) {
      result is some(ranked)
        and fits_exactly(ranked.best.pattern, spec_round)
        and (
          not shows_fallback(ranked.best.pattern, spec_round),
          not keeps_all(ranked.best.pattern, spec_round),
          ranked.best.score.position(),
        ) <= (not shows_fallback(pattern, spec_round), not keeps_all(pattern, spec_round), at)
    }
  }

  var best: Scored? = none, runner_up: Scored? = none
  for position, pattern in patterns {
    invariant if best is some(found) {
      found.score.position() < position
        and found.pattern == patterns[found.score.position()]
        and found.score.describes(found.pattern, spec_round, penalties)
    }

    invariant every at in 0..position {
      if can_use(patterns[at], spec_round) {
        best is some(found)
          and found.score.key() <= standing(patterns[at], at, spec_round, penalties)
      }
    }

    invariant every pattern_before in patterns[..position] {
      if can_cover(pattern_before, spec_round) {
        best is some(found) and found.score.fit != :partial
      }
    }

    candidate = compete(pattern, position, round, penalties) else continue
    if candidate.beats(best?.score) {
      runner_up = best
      best = Scored { pattern, score: candidate }
    } else if candidate.beats(runner_up?.score) {
      runner_up = Scored { pattern, score: candidate }
    }
  }

  Ranking { best: try best, runner_up }
}

// The fit comes first, so that no choice of penalties can unseat an exact pattern.
fn Candidate.beats(self, rival: Candidate?) -> Bool {
  other = rival else return true
  (Int(@fit), @penalty, @left_over, @mismatches, not @shows_fallback, @has_dropped, @position())
    < (
      Int(other.fit),
      other.penalty,
      other.left_over,
      other.mismatches,
      not other.shows_fallback,
      other.has_dropped,
      other.position(),
    )
}

// Scores the pattern as it is once trimmed. Returns none if that can't be used.
fn compete(pattern: Pattern, position: Size, round: Round, penalties: Penalties) -> Candidate? {
  spec spec_round = round.as_spec()
  claim if result is some(candidate) {
    candidate.position() == position and candidate.describes(pattern, spec_round, penalties)
  }

  claim (result is not none) == can_use(pattern, spec_round)
  claim if can_cover(pattern, spec_round) { result is not none }

  // Trimming copies the parts, which would be slow for each pattern in each round.
  if pattern.sections.is_empty() {
    return score(pattern.parts, [], position, round.unplaced, round.request.limits, penalties)
  }

  trimmed = trim(pattern, round)
  score(trimmed.parts, trimmed.dropped, position, round.unplaced, round.request.limits, penalties)
}

// Returns none if the parts show a field that isn't still to be placed, or lock one wider than its
// limit. Parts without slots can only be used when there's nothing to place.
fn score(
  parts: [Part],
  dropped: [DroppedSection],
  position: Size,
  unplaced: Map<Text, Width>,
  limits: Map<Text, Width>,
  penalties: Penalties,
) -> Candidate? {
  proved require every field: Text { times_shown(parts, field) <= 1 }
  claim if result is some(candidate) {
    candidate.position() == position
      and candidate.has_dropped == (not dropped.is_empty())
      and candidate.shows_fallback == dropped.any(section => section.used_fallback)
      and has_true_counts(candidate, parts, SpecMap.of(unplaced), penalties)
      and if candidate.fit == :exact {
        candidate.penalty == 0 and candidate.left_over == 0 and candidate.mismatches == 0
      }
  }

  claim (result is not none) == is_usable(parts, SpecMap.of(unplaced), limits)
  claim if is_usable_cover(parts, SpecMap.of(unplaced), limits) { result is not none }

  var shown = 0, mismatches = 0, penalty: i128 = 0
  proof if shows_only(parts, SpecMap.of(unplaced)) { covers_by_count(parts, SpecMap.of(unplaced)) }
  for at, part in parts {
    invariant shown == parts[..at].count(earlier => earlier is :slot(_))
    invariant mismatches == parts[..at].count(
      earlier => earlier is :slot(each) and unplaced.get(each.field) != each.width
    )
    invariant penalty
      == parts[..at].sum(earlier => charge(earlier, SpecMap.of(unplaced), penalties))
    invariant if mismatches == 0 { penalty == 0 }

    :slot(slot) = part else continue
    requested = try unplaced.get(slot.field)

    // A lock is never altered, so this slot would ask for a value that the caller can't write.
    if broken_limit(slot, limits) is not none { return none }
    shown += 1
    if slot.width != requested {
      mismatches += 1
      penalty += mismatch_penalty(slot, requested, penalties)
    }
  }

  left_over = unplaced.size - shown
  if shown == 0 and left_over > 0 { return none }
  penalty += i128(left_over) * penalties.left_over
  fit: Fit = if left_over > 0 { :partial } else if mismatches > 0 { :near } else { :exact }
  Candidate {
    pattern: position,
    fit,
    penalty,
    left_over,
    mismatches,
    has_dropped: not dropped.is_empty(),
    shows_fallback: dropped.any(section => section.used_fallback),
  }
}

fn mismatch_penalty(slot: Slot, requested: Width, penalties: Penalties) -> Int {
  var penalty = (Int(slot.width) - Int(requested)).abs() * penalties.width_step
  if slot.width.is_number != requested.is_number { penalty += penalties.number_word }
  if slot.is_locked { penalty += penalties.locked }
  penalty
}

spec fn Candidate.key(self) -> (Int, Int, Int, Int, Int, Int, Int) {
  (
    Int(@fit),
    Int(@penalty),
    @left_over,
    @mismatches,
    Int(not @shows_fallback),
    Int(@has_dropped),
    Int(@position()),
  )
}

// The candidate has the pattern's true score, so comparing candidates compares their patterns.
spec fn Candidate.describes(
  self,
  pattern: Pattern,
  round: SpecRound,
  penalties: Penalties,
) -> Bool {
  is_score_of(self, pattern, round, penalties)
    and @key() == standing(pattern, @position(), round, penalties)
    and if @fit == :exact { @penalty == 0 and @left_over == 0 and @mismatches == 0 }
}
