// Replays the rounds from their winners, for the claims.
part of catalog

// Each winner is the closest pattern for the fields that those before it left over, and the last
// one leaves `unplaced`.
spec fn Catalog.win_in_turn(
  self,
  winners: [Contender],
  wanted: Map<Text, Width>,
  request: Asked,
  unplaced: Map<Text, Width>,
) -> Bool {
  opaque

  decreases winners.size

  last = winners.last() else return identical(unplaced, wanted)
  earlier = winners[..winners.size - 1]
  round = @request_after(earlier, wanted, request)
  any before: Map<Text, Width> {
    @win_in_turn(earlier, wanted, request, before)
      and (earlier.is_empty() or not before.is_empty())
      and @wins(last, before, round)
      and leaves(@parts_of(last, before.keys(), round), before, unplaced)
  }
}

// The winner is the closest pattern, and is quoted and scored correctly.
spec fn Catalog.wins(self, winner: Contender, wanted: Map<Text, Width>, request: Asked) -> Bool {
  @patterns.get(winner.score.position()) is some(pattern)
    and is_closest(winner.score.position(), @patterns, wanted, request, @penalties)
    and is_score_of(winner.score, pattern, wanted, request, @penalties)
    and winner.source == pattern.source
}

// There's always a first round, since a pattern without slots can win when nothing is wanted.
spec fn Catalog.is_finished(
  self,
  winners: [Contender],
  request: Asked,
  unplaced: Map<Text, Width>,
) -> Bool {
  (unplaced.is_empty() and not winners.is_empty()) or every pattern in @patterns {
    not is_usable(trimmed_parts(pattern, unplaced.keys(), request), unplaced, request.limits)
  }
}

// Each winner's pattern, trimmed for the fields that those before it left over.
spec fn Catalog.used(
  self,
  winners: [Contender],
  wanted: Map<Text, Width>,
  request: Asked,
) -> [[Part]] {
  opaque

  last = winners.last() else return []
  earlier = winners[..winners.size - 1]
  round = @request_after(earlier, wanted, request)
  @used(earlier, wanted, request) + [@parts_of(last, @left_by(earlier, wanted, request), round)]
}

// The wanted fields that these winners leave over.
spec fn Catalog.left_by(
  self,
  winners: [Contender],
  wanted: Map<Text, Width>,
  request: Asked,
) -> [Text] {
  opaque

  decreases winners.size

  last = winners.last() else return wanted.keys()
  earlier = winners[..winners.size - 1]
  before = @left_by(earlier, wanted, request)
  not_shown(@parts_of(last, before, @request_after(earlier, wanted, request)), before)
}

// The request, with the fields that these winners' fallbacks stand for.
spec fn Catalog.request_after(
  self,
  winners: [Contender],
  wanted: Map<Text, Width>,
  request: Asked,
) -> Asked {
  opaque

  decreases winners.size
  claim has_same_inputs(result, request)

  last = winners.last() else return request
  earlier = winners[..winners.size - 1]
  unplaced = @left_by(earlier, wanted, request)
  round = @request_after(earlier, wanted, request)
  stood_for = round.stood_for
    + request.requested.keys().filter(field => @has_fallback(last, field, unplaced, round))
  Asked { ..request, stood_for }
}

// How many of these winners show a fallback that stands for the field. A pattern has a field once
// at most, so it can't show two.
spec fn Catalog.fallbacks_for(
  self,
  field: Text,
  winners: [Contender],
  wanted: Map<Text, Width>,
  request: Asked,
) -> Int {
  opaque

  claim 0 <= result <= Int(@request_after(winners, wanted, request).stood_for.has(field))

  last = winners.last() else return 0
  earlier = winners[..winners.size - 1]
  round = @request_after(earlier, wanted, request)
  @fallbacks_for(field, earlier, wanted, request)
    + Int(@has_fallback(last, field, @left_by(earlier, wanted, request), round))
}

// The winner's pattern, trimmed for these fields.
spec fn Catalog.parts_of(self, winner: Contender, unplaced: [Text], request: Asked) -> [Part] {
  pattern = @patterns.get(winner.score.position()) else return []
  trimmed_parts(pattern, unplaced, request)
}

spec fn Catalog.has_fallback(
  self,
  winner: Contender,
  field: Text,
  unplaced: [Text],
  request: Asked,
) -> Bool {
  @patterns.get(winner.score.position()) is some(pattern)
    and stands_for(field, pattern, unplaced, request)
}
