// Replays the rounds, for the claims. A choice doesn't say which fields each round had left, but
// its reasons name the winners, and all the rest follows from those.
part of catalog

// What came of some rounds.
spec data Replay {
  // Whether each winner was the closest pattern for its round.
  all_won: Bool = true,
  // Each winner's parts, as they were trimmed for its round.
  used: List<List<Part>> = [],
  // For each winner, the fields that its fallbacks stand for.
  fallbacks: List<List<Text>> = [],
  // The round that would come next, which has the fields that they all left over.
  next: SpecRound,
}

// Plays one round for each winner, starting from the first round.
spec fn Catalog.replay(self, winners: [Contender], first: SpecRound) -> Replay {
  opaque

  decreases winners.size
  claim identical(result.next.request, first.request)
  claim every field, width in result.next.unplaced { first.unplaced.get(field) == width }

  winner = winners.last() else return Replay { next: first }
  earlier = @replay(winners[..winners.size - 1], first)
  round = earlier.next
  pattern = @patterns.get(winner.score.position()) else return Replay { ..earlier, all_won: false }
  parts = trimmed_parts(pattern, round)
  stood_for = first.request.requested.keys().filter(field => stands_for(field, pattern, round))
  Replay {
    all_won: earlier.all_won and earlier.needs_a_round() and @wins(winner, round),
    used: earlier.used + [parts],
    fallbacks: earlier.fallbacks + [stood_for],
    next: round.after(parts, stood_for),
  }
}

// There's always a first round, since a pattern without slots can win when nothing is wanted.
spec fn Replay.needs_a_round(self) -> Bool { @used.is_empty() or not @next.unplaced.is_empty() }

// The winner is the closest pattern, and is quoted and scored correctly.
spec fn Catalog.wins(self, winner: Contender, round: SpecRound) -> Bool {
  @patterns.get(winner.score.position()) is some(pattern)
    and is_closest(winner.score.position(), @patterns, round, @penalties)
    and is_score_of(winner.score, pattern, round, @penalties)
    and winner.source == pattern.source
}

// No further round is needed, or no pattern could be used in it.
spec fn Catalog.is_finished(self, replay: Replay) -> Bool {
  not replay.needs_a_round() or every pattern in @patterns { not can_use(pattern, replay.next) }
}

// Whether any winner has this part.
spec fn Replay.has(self, part: Part) -> Bool {
  any parts in @used { parts.has(part) }
}

// The winners' parts, with the requested width in each slot that isn't locked.
spec fn Replay.pieces(self, wanted: SpecMap<Text, Width>) -> [Piece] {
  @used.map(parts => in_widths(parts, wanted))
}
