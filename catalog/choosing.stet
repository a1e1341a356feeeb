// How a choice is made. What's promised of it is in promises.stet.
part of catalog

// Says what can't be had, chooses patterns in rounds, and joins them with whatever they left over.
fn Catalog.make_choice(self, request: Request) -> Choice {
  var round = Round.first(request)
  var reasons = unavailable_reasons(request)
  reasons.append(limit_reasons(request))
  reasons.append(@lock_reasons(round))

  var pieces = @play_rounds(edit round, edit reasons)
  add_bare_slots(edit pieces, round.unplaced, edit reasons)
  parts = @join(pieces, edit reasons)
  Choice { parts, reasons }
}

// Takes the closest pattern, then the closest for the fields that it left over, and so on. Returns
// a piece for each, and leaves in the round the fields that no pattern can show.
fn Catalog.play_rounds(self, edit round: Round, edit reasons: List<Reason>) -> List<Piece> {
  spec first = (old round).as_spec()
  proved require chosen(reasons).is_empty()
  claim @has_finished(round.as_spec(), result, chosen(reasons), first)
  claim passed_over(reasons) == passed_over(old reasons)

  var pieces = List<Piece>()
  while ranking.rank(@patterns, round, @penalties) is some(ranked) {
    decreases round.unplaced.size
    invariant @has_reached(round.as_spec(), pieces, chosen(reasons), first)

    var trimmed = trim(ranked.best.pattern, round)
    proof one_more_round(self, chosen(reasons), contender(ranked.best), trimmed.stood_for, first)
    explain(ranked, trimmed, round.unplaced, edit reasons)
    stood_for = trimmed.stood_for.take()
    piece = trimmed.adjusted(round.unplaced)
    has_next = round.advance(piece, stood_for)
    pieces.push(piece)
    if not has_next { break }
  }

  pieces
}

// Makes a piece of each field that no pattern can show.
fn add_bare_slots(
  edit pieces: List<Piece>,
  unplaced: Map<Text, Width>,
  edit reasons: List<Reason>,
) {
  claim every field: Text {
    times_in(pieces, field) == times_in(old pieces, field) + Int(unplaced.has(field))
  }

  claim every slot: Slot {
    has_slot(pieces, slot)
      == (has_slot(old pieces, slot)
        or (not slot.is_locked and unplaced.get(slot.field) == slot.width))
  }

  claim every words: Text { has_literal(pieces, words) == has_literal(old pieces, words) }
  claim every piece in old pieces { pieces.has(piece) }
  claim if unplaced.is_empty() { pieces == old pieces }
  claim chosen(reasons) == chosen(old reasons) and passed_over(reasons) == passed_over(old reasons)

  for field, width in unplaced {
    reasons.push(:no_pattern(field))
    pieces.push([:slot(Slot { field, width })])
  }
}

// Uses each join in the order listed, and then puts the separator between the pieces that remain.
// One pass is enough: a piece only gains fields, so a join that no longer fits never will again.
fn Catalog.join(self, take pieces: List<Piece>, edit reasons: List<Reason>) -> List<Part> {
  claim every field: Text { times_shown(result, field) == times_in(old pieces, field) }
  claim every slot: Slot { result.has(:slot(slot)) == has_slot(old pieces, slot) }
  claim every piece in old pieces { has_run(result, piece) }
  claim every words: Text {
    if result.has(:literal(words)) {
      has_literal(old pieces, words) or @is_from_joining(words, reasons)
    }
  }

  claim chosen(reasons) == chosen(old reasons)
  claim passed_over(reasons) == passed_over(old reasons)
  claim if (old pieces).size == 1 { result == (old pieces)[0] }

  var has_separator = false
  for join in @joins {
    // A piece stays whole inside whatever it's joined into.
    invariant keeps_runs(pieces, old pieces)
    invariant every words: Text {
      if has_literal(pieces, words) {
        has_literal(old pieces, words)
          or @is_from_joining(words, reasons)
          or (has_separator and words == @separator)
      }
    }

    usage = join.apply(edit pieces, @separator)
    for _ in 0..usage.times { reasons.push(:joined(join.source)) }
    if usage.has_separator { has_separator = true }
  }

  if has_separator or pieces.size > 1 { reasons.push(:separated) }
  joining.separate(pieces, @separator)
}
