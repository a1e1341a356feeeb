// Steps in the proof of the promises. No promise uses these.
part of catalog

// These winners made these pieces, and led from the first round to this one.
spec fn Catalog.has_reached(
  self,
  round: SpecRound,
  pieces: [Piece],
  winners: [Contender],
  first: SpecRound,
) -> Bool {
  replay = @replay(winners, first)
  replay.all_won
    and replay.needs_a_round()
    and identical(round, replay.next)
    and pieces == replay.pieces(first.unplaced)
}

// These winners made these pieces, and no round can follow. Only the last round's fields are known,
// since `Round.advance` doesn't record its fallbacks.
spec fn Catalog.has_finished(
  self,
  round: SpecRound,
  pieces: [Piece],
  winners: [Contender],
  first: SpecRound,
) -> Bool {
  replay = @replay(winners, first)
  replay.all_won
    and @is_finished(replay)
    and identical(round.unplaced, replay.next.unplaced)
    and pieces == replay.pieces(first.unplaced)
}
