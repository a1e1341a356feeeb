// Steps in the proof of the promises. No promise uses these.
part of catalog

// These winners made these pieces, and led from the first round to this one.
spec fn Catalog.has_reached(
  self,
  round: SpecRound,
  pieces: [Piece],
  winners: [Contender],
  first: SpecRound,
) -> Bool {
  replay = @replay(winners, first)
  replay.all_won
    and replay.needs_a_round()
    and identical(round, replay.next)
    and pieces == replay.pieces(first.unplaced)
}

// These winners made these pieces, and no round can follow. Only the last round's fields are known,
// since `Round.advance` doesn't record its fallbacks.
spec fn Catalog.has_finished(
  self,
  round: SpecRound,
  pieces: [Piece],
  winners: [Contender],
  first: SpecRound,
) -> Bool {
  replay = @replay(winners, first)
  replay.all_won
    and @is_finished(replay)
    and identical(round.unplaced, replay.next.unplaced)
    and pieces == replay.pieces(first.unplaced)
}

// What the code does with a winner is what the replay does with it.
proof fn one_more_round(
  catalog: Catalog,
  winners: [Contender],
  winner: Contender,
  stood_for: [Text],
  first: SpecRound,
) {
  spec before = catalog.replay(winners, first)
  spec after = catalog.replay(winners + [winner], first)
  spec round = before.next

  require before.all_won and before.needs_a_round() and catalog.wins(winner, round)

  spec pattern = catalog.patterns[winner.score.position()]
  spec parts = trimmed_parts(pattern, round)
  spec piece = in_widths(parts, round.unplaced)

  require every field: Text { stood_for.has(field) == stands_for(field, pattern, round) }

  claim after.all_won and not after.used.is_empty()
  claim after.pieces(first.unplaced) == before.pieces(first.unplaced) + [piece]
  claim identical(after.next, round.after(piece, stood_for))
  claim is_usable(piece, round.unplaced, round.request.limits)

  spec requested = first.request.requested.keys()
  prove piece == in_widths(parts, first.unplaced)
  widths_keep_fields(parts, round.unplaced)
  after_alike(
    round,
    piece,
    stood_for,
    parts,
    requested.filter(field => stands_for(field, pattern, round)),
  )
}

// All that the promises need to know of the pieces, once the rounds are over.
proof fn rounds_keep_promises(catalog: Catalog, winners: [Contender], first: SpecRound) {
  spec replay = catalog.replay(winners, first)
  spec pieces = replay.pieces(first.unplaced)

  require replay.all_won and catalog.is_finished(replay)
  require every field, width in first.unplaced { can_write(field, width, first.request.limits) }

  claim replay.accounts_for(first)
  claim replay.has_right_parts(first)
  claim every field: Text {
    replay.fallbacks.count(stood_for => stood_for.has(field)) <= 1
  }

  claim if any pattern in catalog.patterns { can_cover(pattern, first) } {
    replay.next.unplaced.is_empty()
      and pieces.size == 1
      and catalog.is_closest_cover(pieces[0], first)
  } by {
    one_round_is_enough(catalog, winners, first)
  }

  claim if catalog.first_exact(first) is some(at) {
    replay.next.unplaced.is_empty()
      and pieces.size == 1
      and pieces[0] == trimmed_parts(catalog.patterns[at], first)
  } by {
    prove any pattern in catalog.patterns { can_cover(pattern, first) }
    one_round_is_enough(catalog, winners, first)
    exact_wins(catalog, winners[0], first)
  }

  each_field_once(catalog, winners, first)
  parts_are_right(catalog, winners, first)
  each_fallback_once(catalog, winners, first)
}

// Each wanted field is in one piece, or else is still to be placed.
spec fn Replay.accounts_for(self, first: SpecRound) -> Bool {
  every field: Text {
    times_in(@pieces(first.unplaced), field) + Int(@next.unplaced.has(field))
      == Int(first.unplaced.has(field))
  }
}

proof fn each_field_once(catalog: Catalog, winners: [Contender], first: SpecRound) {
  require catalog.replay(winners, first).all_won
  decreases winners.size
  claim catalog.replay(winners, first).accounts_for(first)

  if winners.last() is some(winner) {
    earlier = winners[..winners.size - 1]
    before = catalog.replay(earlier, first)
    parts = trimmed_parts(catalog.patterns[winner.score.position()], before.next)
    each_field_once(catalog, earlier, first)
    widths_keep_fields(parts, first.unplaced)
    prove catalog.replay(winners, first).pieces(first.unplaced)
      == before.pieces(first.unplaced) + [in_widths(parts, first.unplaced)]
  }
}

// The pieces have the winners' literals and locked slots, and the requested width in other slots.
spec fn Replay.has_right_parts(self, first: SpecRound) -> Bool {
  pieces = @pieces(first.unplaced)
  (every words: Text {
    if has_literal(pieces, words) { @has(:literal(words)) }
  })
    and every slot: Slot {
      if slot.is_locked {
        has_slot(pieces, slot) == @has(:slot(slot))
          and if has_slot(pieces, slot) { can_write(slot.field, slot.width, first.request.limits) }
      } else if has_slot(pieces, slot) {
        first.unplaced.get(slot.field) == slot.width
      }
    }
}

proof fn parts_are_right(catalog: Catalog, winners: [Contender], first: SpecRound) {
  require catalog.replay(winners, first).all_won
  decreases winners.size
  claim catalog.replay(winners, first).has_right_parts(first)

  if winners.last() is some(winner) {
    earlier = winners[..winners.size - 1]
    before = catalog.replay(earlier, first)
    parts = trimmed_parts(catalog.patterns[winner.score.position()], before.next)
    parts_are_right(catalog, earlier, first)
    prove shows_only(parts, first.unplaced) and locks_fit(parts, first.request.limits)
    widths_keep_fields(parts, first.unplaced)
    prove catalog.replay(winners, first).used == before.used + [parts]
    prove catalog.replay(winners, first).pieces(first.unplaced)
      == before.pieces(first.unplaced) + [in_widths(parts, first.unplaced)]
  }
}

proof fn widths_keep_fields(parts: [Part], unplaced: SpecMap<Text, Width>) {
  spec piece = in_widths(parts, unplaced)
  claim every field: Text { times_shown(piece, field) == times_shown(parts, field) }
  claim every words: Text { piece.has(:literal(words)) == parts.has(:literal(words)) }
  claim every slot: Slot {
    if slot.is_locked {
      piece.has(:slot(slot)) == parts.has(:slot(slot))
    } else if piece.has(:slot(slot)) and shows_only(parts, unplaced) {
      unplaced.get(slot.field) == slot.width
    }
  }
}

proof fn each_fallback_once(catalog: Catalog, winners: [Contender], first: SpecRound) {
  spec replay = catalog.replay(winners, first)

  decreases winners.size

  claim every field: Text {
    replay.fallbacks.count(stood_for => stood_for.has(field))
      <= Int(first.request.requested.has(field) and replay.next.stood_for.has(field))
  }

  if not winners.is_empty() {
    each_fallback_once(catalog, winners[..winners.size - 1], first)
  }
}

// If any pattern covers everything, the first winner does, and leaves nothing for a second round.
proof fn one_round_is_enough(catalog: Catalog, winners: [Contender], first: SpecRound) {
  spec replay = catalog.replay(winners, first)

  require replay.all_won and (not winners.is_empty() or catalog.is_finished(replay))
  require any pattern in catalog.patterns { can_cover(pattern, first) }
  decreases winners.size

  claim winners.size == 1 and catalog.wins(winners[0], first)
  claim replay.used == [trimmed_parts(catalog.patterns[winners[0].score.position()], first)]
  claim replay.next.unplaced.is_empty()
  claim covers(replay.used[0], first.unplaced)

  prove not winners.is_empty()
  if winners.size > 1 {
    one_round_is_enough(catalog, winners[..winners.size - 1], first)
  }

  prove winners.size == 1
  prove catalog.wins(winners[0], first)
  cover_wins(catalog, winners[0], first)
  spec parts = trimmed_parts(catalog.patterns[winners[0].score.position()], first)
  prove every field: Text { not first.after(parts, []).unplaced.has(field) }
  prove identical(replay.next.unplaced, first.after(parts, []).unplaced)
}

proof fn cover_wins(catalog: Catalog, winner: Contender, round: SpecRound) {
  require catalog.wins(winner, round)
  require any pattern in catalog.patterns { can_cover(pattern, round) }
  claim covers(trimmed_parts(catalog.patterns[winner.score.position()], round), round.unplaced)
}

// If any pattern is exact, the winner is the one that `first_exact` finds.
proof fn exact_wins(catalog: Catalog, winner: Contender, round: SpecRound) {
  spec best = winner.score.position()

  require catalog.wins(winner, round) and catalog.first_exact(round) is not none
  require every field, width in round.unplaced { can_write(field, width, round.request.limits) }

  claim catalog.first_exact(round) == best and fits_exactly(catalog.patterns[best], round)

  prove every at, pattern in catalog.patterns {
    if fits_exactly(pattern, round) {
      can_use(pattern, round)
        and standing(pattern, at, round, catalog.penalties)
          == (
            0,
            0,
            0,
            0,
            Int(not shows_fallback(pattern, round)),
            Int(not keeps_all(pattern, round)),
            at,
          )
    }
  } by {
    exact_is_free(trimmed_parts(pattern, round), round.unplaced, catalog.penalties)
  }

  prove fits_exactly(catalog.patterns[best], round)
  prove every at, pattern in catalog.patterns {
    if fits_exactly(pattern, round) {
      (
        not shows_fallback(catalog.patterns[best], round),
        not keeps_all(catalog.patterns[best], round),
        best,
      ) <= (not shows_fallback(pattern, round), not keeps_all(pattern, round), at)
    }
  }
}
