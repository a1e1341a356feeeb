// What the proof of the rounds needs. No promise uses these.
part of catalog

spec fn has_winners(pieces: [Piece], wanted: Map<Text, Width>, winners: [[Part]]) -> Bool {
  every winner in winners {
    any piece in pieces { piece == in_widths(winner, wanted) }
  }
}

spec fn has_no_other_literal(pieces: [Piece], winners: [[Part]]) -> Bool {
  every words: Text {
    if has_literal(pieces, words) { is_in_any(:literal(words), winners) }
  }
}

spec fn has_right_widths(pieces: [Piece], wanted: Map<Text, Width>, winners: [[Part]]) -> Bool {
  every slot: Slot {
    if slot.is_locked {
      has_slot(pieces, slot) == is_in_any(:slot(slot), winners)
    } else if has_slot(pieces, slot) {
      wanted.get(slot.field) == slot.width
    }
  }
}

// `round` is the request as the code has it, after the earlier winners.
proof fn one_more_round(
  catalog: Catalog,
  earlier: [Contender],
  last: Contender,
  wanted: Map<Text, Width>,
  request: Asked,
  round: Asked,
  before: Map<Text, Width>,
  after: Map<Text, Width>,
) {
  spec parts = catalog.parts_of(last, before.keys(), round)
  spec next = catalog.request_after(earlier + [last], wanted, request)

  require catalog.win_in_turn(earlier, wanted, request, before)
  require earlier.is_empty() or not before.is_empty()
  require are_alike(round, catalog.request_after(earlier, wanted, request))
  require catalog.wins(last, before, round)
  require leaves(parts, before, after)
  require before.keys() == catalog.left_by(earlier, wanted, request)

  claim catalog.win_in_turn(earlier + [last], wanted, request, after)
  claim catalog.left_by(earlier + [last], wanted, request) == not_shown(parts, before.keys())
  claim catalog.used(earlier + [last], wanted, request)
    == catalog.used(earlier, wanted, request) + [parts]
  claim every field: Text {
    next.stood_for.has(field)
      == (round.stood_for.has(field) or catalog.has_fallback(last, field, before.keys(), round))
  }

  wins_alike(catalog, last, before, round, catalog.request_after(earlier, wanted, request))
  trimmed_alike(
    catalog.patterns[last.score.position()],
    before.keys(),
    round,
    catalog.request_after(earlier, wanted, request),
  )
}

// If any pattern covers everything, the winner does.
proof fn first_round(
  catalog: Catalog,
  winner: Contender,
  wanted: Map<Text, Width>,
  request: Asked,
) {
  spec parts = catalog.parts_of(winner, wanted.keys(), request)

  require catalog.wins(winner, wanted, request) and catalog.can_cover(wanted, request)

  claim covers(parts, wanted)
  claim catalog.is_closest_cover(in_widths(parts, wanted), wanted, request)
}

// The exact pattern that comes first by the tie-breaks is the one that `first_exact` finds.
proof fn first_of_exact(catalog: Catalog, best: Int, wanted: Map<Text, Width>, request: Asked) {
  spec fields = wanted.keys()

  require 0 <= best < catalog.patterns.size
  require is_exact(trimmed_parts(catalog.patterns[best], fields, request), wanted)
  require every at, pattern in catalog.patterns {
    if is_exact(trimmed_parts(pattern, fields, request), wanted) {
      (
        not shows_fallback(catalog.patterns[best], fields, request),
        not keeps_all(catalog.patterns[best], fields),
        best,
      ) <= (not shows_fallback(pattern, fields, request), not keeps_all(pattern, fields), at)
    }
  }

  claim catalog.first_exact(wanted, request) == best
}

proof fn nothing_left(parts: [Part], before: Map<Text, Width>, after: Map<Text, Width>) {
  require covers(parts, before) and leaves(parts, before, after)
  claim after.is_empty()
}

proof fn wins_alike(
  catalog: Catalog,
  winner: Contender,
  wanted: Map<Text, Width>,
  a: Asked,
  b: Asked,
) {
  require are_alike(a, b) and catalog.wins(winner, wanted, a)
  claim catalog.wins(winner, wanted, b)

  prove every pattern in catalog.patterns {
    trimmed_parts(pattern, wanted.keys(), a) == trimmed_parts(pattern, wanted.keys(), b)
      and shows_fallback(pattern, wanted.keys(), a) == shows_fallback(pattern, wanted.keys(), b)
  } by {
    trimmed_alike(pattern, wanted.keys(), a, b)
  }
}

proof fn usable_alike(catalog: Catalog, wanted: Map<Text, Width>, a: Asked, b: Asked) {
  claim every pattern in catalog.patterns {
    if are_alike(a, b) {
      trimmed_parts(pattern, wanted.keys(), a) == trimmed_parts(pattern, wanted.keys(), b)
    }
  } by {
    trimmed_alike(pattern, wanted.keys(), a, b)
  }
}
