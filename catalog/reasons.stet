// Makes the reasons about fields, about locks and about each round.
part of catalog

// A reason for each requested field that isn't available, in the order requested.
fn unavailable_reasons(request: Request) -> List<Reason> {
  claim chosen(result).is_empty() and passed_over(result).is_empty()

  request.requested.filter_map((field, _) => if request.available.has(field) {
    none
  } else {
    Reason.unavailable(field)
  })
}

// A reason for each available field that's requested wider than its limit, in the order requested.
fn limit_reasons(request: Request) -> List<Reason> {
  claim chosen(result).is_empty() and passed_over(result).is_empty()

  request.requested.filter_map((field, width) => {
    limit = try request.limits.get(field)
    if not request.available.has(field) or not width.is_wider_than(limit) { return none }
    Reason.limited(LimitedField { field, requested: width, limit })
  })
}

// A reason for each pattern that only a lock rules out, in the order listed. It's enough to look in
// the first round, since a later one keeps no section that the first drops.
fn Catalog.lock_reasons(self, round: Round) -> List<Reason> {
  claim chosen(result).is_empty()
  claim passed_over(result) == @locked_out(round.as_spec())

  if round.request.limits.is_empty() { return [] }
  @patterns.filter_map(pattern => Reason.passed_over(try wide_lock(pattern, round)))
}

// Returns the pattern's first lock that's too wide, if nothing else rules the pattern out.
fn wide_lock(pattern: Pattern, round: Round) -> WideLock? {
  claim (result is not none) == is_locked_out(pattern, round.as_spec())
  claim if result is some(lock) { lock.source == pattern.source }

  if not is_worth_trimming(pattern, round) { return none }
  parts = trim(pattern, round).parts
  if parts.any(part => part is :slot(slot) and not round.unplaced.has(slot.field)) { return none }
  for part in parts {
    if part is :slot(slot) and broken_limit(slot, round.request.limits) is some(limit) {
      return WideLock { source: pattern.source, field: slot.field, limit }
    }
  }

  none
}

// This look for a lock is only for speed, as trimming copies the parts and most patterns have no
// such lock. It can't give the answer, since the lock may be in a section that's then dropped.
fn is_worth_trimming(pattern: Pattern, round: Round) -> Bool {
  pattern.has_lock
    and pattern.parts.any(
      part => part is :slot(slot)
        and broken_limit(slot, round.request.limits) is not none
        and round.unplaced.has(slot.field)
    )
}

// Adds the reasons for one round.
fn explain(
  ranked: Ranking,
  trimmed: Trimmed,
  unplaced: Map<Text, Width>,
  edit reasons: List<Reason>,
) {
  proved require shows_only(trimmed.parts, SpecMap.of(unplaced))
  claim passed_over(reasons) == passed_over(old reasons)
  claim chosen(reasons)
    == chosen(old reasons)
      + [Contender { source: ranked.best.pattern.source, score: ranked.best.score }]

  reasons.push(:chose(contender(ranked.best)))
  if ranked.runner_up is some(second) { reasons.push(:runner_up(contender(second))) }
  for section in trimmed.dropped { reasons.push(:dropped(section)) }
  reasons.append(width_reasons(trimmed, unplaced))
}

fn contender(scored: Scored) -> Contender {
  Contender { source: scored.pattern.source, score: scored.score }
}

// A reason for each slot whose width isn't the requested one, in the order written.
fn width_reasons(trimmed: Trimmed, unplaced: Map<Text, Width>) -> List<Reason> {
  proved require shows_only(trimmed.parts, SpecMap.of(unplaced))
  claim chosen(result).is_empty() and passed_over(result).is_empty()

  trimmed.parts.filter_map(part => {
    :slot(slot) = part else return none

    // Every field is found, by the `proved require`. An index would be a guard that only a long
    // claim removes, and then a strict caller couldn't be released (see fieldpatterns.stet).
    requested = try unplaced.get(slot.field)
    mismatch = Mismatch { field: slot.field, written: slot.width, requested }
    if mismatch.written == mismatch.requested { return none }
    if slot.is_locked { Reason.kept_locked(mismatch) } else { Reason.adjusted(mismatch) }
  })
}
