// How a choice is made.
part of catalog

fn Catalog.make_choice(self, request: Request) -> Choice {
  var reasons = unavailable_reasons(request.requested, request.available)
  wanted = wanted_fields(request.requested, request.available, request.limits)
  reasons.append(limit_reasons(request.requested, request.available, request.limits))
  reasons.append(@lock_reasons(wanted, request))
  pieces = @cover(wanted, request, edit reasons)
  parts = @join(pieces, edit reasons)
  Choice { parts, reasons }
}

// The fields to show, in the order requested, each in a width that the caller can write.
fn wanted_fields(
  requested: Map<Text, Width>,
  available: Set<Text>,
  limits: Map<Text, Width>,
) -> Map<Text, Width> {
  claim every field: Text {
    if available.has(field) {
      result.get(field) == width_for(field, requested, limits)
    } else {
      not result.has(field)
    }
  }

  var wanted = requested.filter((field, _) => available.has(field))
  for field, limit in limits {
    if edit wanted.get(field) is some(width) and width.is_wider_than(limit) { width = limit }
  }

  wanted
}

// Takes the closest pattern, then the closest for the fields that it left over, and so on. A field
// that no pattern can show becomes a bare slot.
fn Catalog.cover(
  self,
  wanted: Map<Text, Width>,
  request: Request,
  edit reasons: List<Reason>,
) -> List<Piece> {
  spec asked = request.asked()
  proved require chosen(reasons).is_empty()
  proved require every field, width in wanted { can_write(field, width, request.limits) }
  claim every slot: Slot {
    if has_slot(result, slot) { can_write(slot.field, slot.width, request.limits) }
  }

  claim every field: Text { times_in(result, field) == Int(wanted.has(field)) }
  claim any bare: Map<Text, Width> {
    @win_in_turn(chosen(reasons), wanted, asked, bare)
      and @is_finished(chosen(reasons), @request_after(chosen(reasons), wanted, asked), bare)
  }

  claim passed_over(reasons) == passed_over(old reasons)
  claim has_no_other_literal(result, @used(chosen(reasons), wanted, asked))
  claim has_winners(result, wanted, @used(chosen(reasons), wanted, asked))
  claim has_right_widths(result, wanted, @used(chosen(reasons), wanted, asked))
  claim if @first_exact(wanted, asked) is some(at) {
    result.size == 1 and result[0] == trimmed_parts(@patterns[at], wanted.keys(), asked)
  }

  claim if @can_cover(wanted, asked) {
    result.size == 1 and @is_closest_cover(result[0], wanted, asked)
  }

  prove if @first_exact(wanted, asked) is not none { @can_cover(wanted, asked) }
  var pieces = List<Piece>(), unplaced = copy wanted, so_far = copy request
  while ranking.rank(@patterns, unplaced, so_far, @penalties) is some(ranked) {
    decreases unplaced.size
    invariant every field: Text {
      times_in(pieces, field) + Int(unplaced.has(field)) == Int(wanted.has(field))
    }

    // Each pattern so far won its round.
    invariant @win_in_turn(chosen(reasons), wanted, asked, unplaced)

    // So the next is trimmed for just the fields that the claims say it is.
    invariant unplaced.keys() == @left_by(chosen(reasons), wanted, asked)
    invariant has_same_inputs(so_far.asked(), asked)
    invariant are_alike(so_far.asked(), @request_after(chosen(reasons), wanted, asked))
    invariant if @can_cover(wanted, asked) {
      pieces.is_empty() and identical(unplaced, wanted) and identical(so_far.asked(), asked)
    }

    // The rounds add no reason about a lock.
    invariant passed_over(reasons) == passed_over(old reasons)

    // Each of them is a piece, and nothing else has added a literal.
    invariant has_winners(pieces, wanted, @used(chosen(reasons), wanted, asked))
    invariant has_no_other_literal(pieces, @used(chosen(reasons), wanted, asked))

    // Unplaced fields keep their requested widths, so each new piece gets the right ones too.
    invariant every field, width in unplaced { wanted.get(field) == width }

    // Locked slots come unaltered from the patterns chosen so far.
    invariant has_right_widths(pieces, wanted, @used(chosen(reasons), wanted, asked))

    // None of them asks for a width that the caller can't write.
    invariant every slot: Slot {
      if has_slot(pieces, slot) { can_write(slot.field, slot.width, request.limits) }
    }

    var trimmed = trim(ranked.best.pattern, unplaced, so_far)

    // The proof adds this round's winner to those before it.
    spec earlier = chosen(reasons)
    spec before = unplaced
    spec winner = Contender { source: ranked.best.pattern.source, score: ranked.best.score }
    explain(ranked, trimmed, unplaced, edit reasons)
    prove @parts_of(winner, before.keys(), so_far.asked()) == trimmed.parts
    spec parts = trimmed.parts
    spec round = so_far.asked()
    prove @wins(winner, before, round)
    prove is_usable(parts, before, request.limits)

    // A pattern that covers everything leaves nothing for a second round.
    prove if @can_cover(wanted, asked) {
      covers(parts, wanted) and @is_closest_cover(in_widths(parts, wanted), wanted, asked)
    } by {
      first_round(self, winner, wanted, asked)
    }

    prove if @first_exact(wanted, asked) is some(at) {
      at == winner.score.position() and is_exact(parts, wanted)
    } by {
      first_of_exact(self, winner.score.position(), wanted, asked)
    }

    were_left = unplaced.size
    trimmed.place(edit unplaced)
    stood_for = trimmed.stood_for.take()
    pieces.push(trimmed.adjusted(wanted))
    prove every field: Text {
      stood_for.has(field) == @has_fallback(winner, field, before.keys(), round)
    }

    proof one_more_round(self, earlier, winner, wanted, asked, round, before, unplaced)

    prove if @can_cover(wanted, asked) { unplaced.is_empty() } by {
      nothing_left(parts, before, unplaced)
    }

    // A winner places a field unless nothing is wanted. Testing that shows that the loop ends.
    if not (0 < unplaced.size < were_left) { break }
    so_far.record(stood_for)
    prove chosen(reasons) == earlier + [winner]
    prove are_alike(so_far.asked(), @request_after(earlier + [winner], wanted, asked))
  }

  // The last round may not have been recorded, but then nothing is left.
  proof usable_alike(self, unplaced, so_far.asked(), @request_after(chosen(reasons), wanted, asked))

  // Bare slots add no winner, so the list is complete here.
  spec winners = chosen(reasons)
  for field, width in unplaced {
    invariant chosen(reasons) == winners
    invariant passed_over(reasons) == passed_over(old reasons)
    invariant has_no_other_literal(pieces, @used(winners, wanted, asked))
    invariant has_winners(pieces, wanted, @used(winners, wanted, asked))
    invariant every other: Text {
      times_in(pieces, other) + Int(_rest.has(other)) == Int(wanted.has(other))
    }

    reasons.push(:no_pattern(field))
    pieces.push([:slot(Slot { field, width })])
  }

  pieces
}

// One pass is enough: a piece only gains fields, so a join that no longer fits never will again.
fn Catalog.join(self, take pieces: List<Piece>, edit reasons: List<Reason>) -> List<Part> {
  claim every field: Text { times_shown(result, field) == times_in(old pieces, field) }
  claim every slot: Slot { result.has(:slot(slot)) == has_slot(old pieces, slot) }
  claim every piece in old pieces { has_run(result, piece) }
  claim every words: Text {
    if result.has(:literal(words)) {
      has_literal(old pieces, words) or @is_from_joining(words, reasons)
    }
  }

  claim chosen(reasons) == chosen(old reasons)
  claim passed_over(reasons) == passed_over(old reasons)
  claim if (old pieces).size == 1 { result == (old pieces)[0] }

  var has_separator = false
  for join in @joins {
    // A piece stays whole inside whatever it's joined into.
    invariant keeps_runs(pieces, old pieces)
    invariant every words: Text {
      if has_literal(pieces, words) {
        has_literal(old pieces, words)
          or @is_from_joining(words, reasons)
          or (has_separator and words == @separator)
      }
    }

    usage = join.apply(edit pieces, @separator)
    for _ in 0..usage.times { reasons.push(:joined(join.source)) }
    if usage.has_separator { has_separator = true }
  }

  if has_separator or pieces.size > 1 { reasons.push(:separated) }
  joining.separate(pieces, @separator)
}
