// Chooses among a set of patterns, adjusts their widths and joins them.
import ./choice { Choice, Contender, LimitedField, Mismatch, Reason, WideLock }
import ./closeness { is_closest, is_score_of }
import ./joining { Join, Piece, any_has_run, has_literal, has_slot, keeps_runs, times_in }
import ./notation { NotationError }
import ./parts {
  Part, Slot, Width, broken_limit, can_write, covers, has_run, in_widths, is_exact, is_usable,
  is_usable_cover, leaves, locks_fit, not_shown, shows_only, step, times_shown,
}
import ./pattern { Pattern }
import ./ranking { Penalties, Ranking, Scored }
import ./trimming {
  Asked, Request, Trimmed, are_alike, has_same_inputs, keeps_all, shows_fallback, stand_in,
  stands_for, trim, trimmed, trimmed_alike,
}

pub type Catalog {
  patterns: List<Pattern>,
  joins: List<Join>,
  separator: Text,
  penalties: Penalties,
}

// Reads the patterns and the joins, and fails at the first that has a mistake. In both lists, an
// earlier entry takes precedence. The separator goes between pieces that no join fits, and between
// those that one side of a join gathers.
pub fn Catalog.new(
  patterns: [Text],
  joins: [Text] = [],
  separator: Str = " ",
  penalties: Penalties = Penalties {},
) -> Catalog fails NotationError {
  // It's refused only if a pattern or a join can't be read.
  claim succeeds
    == ((every source in patterns { Pattern.parse(source) succeeds })
      and every source in joins { Join.parse(source) succeeds })

  // The catalog holds just what it was given, in the same order.
  claim if succeeds {
    result.patterns.size == patterns.size and every at, source in patterns {
      result.patterns[at].source == source and result.patterns[at] == Pattern.parse(source)
    }
  }

  claim if succeeds {
    result.joins.size == joins.size and every at, source in joins {
      result.joins[at].source == source and identical(result.joins[at], Join.parse(source))
    }
  }

  claim if succeeds {
    result.separator == separator and result.penalties == penalties
  }

  Catalog {
    patterns: patterns.map(source => Pattern.parse(source)),
    joins: joins.map(source => Join.parse(source)),
    separator,
    penalties,
  }
}

// Returns the literals and slots that show each field that is both requested and available. A
// field's limit is the widest width that the caller can write it in.
pub fn Catalog.choose(
  self,
  requested: Map<Text, Width>,
  available: Set<Text>,
  limits: Map<Text, Width> = Map(),
) -> Choice {
  // Each field that is requested and available has exactly one slot, and no other field has any.
  claim every field: Text {
    times_shown(result.parts, field)
      == if requested.has(field) and available.has(field) { 1 } else { 0 }
  }

  // The caller is never asked for a value in a width that's wider than its limit.
  claim every slot: Slot {
    if result.parts.has(:slot(slot)) { can_write(slot.field, slot.width, limits) }
  }

  // The reasons name the closest pattern, then the closest for what it left over, and so on until
  // no field or no usable pattern is left. Only one list does that, so the claims below can rely on
  // it to have every pattern that was used. `used` has each as it was trimmed in its round.
  spec showable = wanted_fields(requested, available, limits)
  spec asked = Asked { requested, available, limits }
  claim any bare: Map<Text, Width> {
    @win_in_turn(chosen(result.reasons), showable, asked, bare)
      and @is_finished(
        chosen(result.reasons),
        @request_after(chosen(result.reasons), showable, asked),
        bare,
      )
  }

  // Each chosen pattern is in the result, whole and unbroken. Only its unlocked widths may differ.
  claim every winner in @used(chosen(result.reasons), showable, asked) {
    has_run(result.parts, in_widths(winner, showable))
  }

  // Every literal has the words of a chosen pattern's, of a named join's or of the separator.
  claim every words: Text {
    if result.parts.has(:literal(words)) {
      is_in_any(:literal(words), @used(chosen(result.reasons), showable, asked))
        or @is_from_joining(words, result.reasons)
    }
  }

  // The locked slots are those of the chosen patterns, unaltered. The rest have the requested
  // widths, or their limits if those are narrower.
  claim every slot: Slot {
    if slot.is_locked {
      result.parts.has(:slot(slot))
        == is_in_any(:slot(slot), @used(chosen(result.reasons), showable, asked))
    } else if result.parts.has(:slot(slot)) {
      width_for(slot.field, requested, limits) == slot.width
    }
  }

  // No section that has a field in the result can give way to its fallback, in any round.
  claim every pattern in @patterns {
    every section in pattern.sections {
      every at, part in pattern.parts {
        if section.holds(at) and part is :slot(slot) and times_shown(result.parts, slot.field) > 0 {
          every stood_for: List<Text> {
            stand_in(section, pattern, Asked { ..asked, stood_for }).is_empty()
          }
        }
      }
    }
  }

  // No two fallbacks stand for the same field.
  claim every field: Text {
    @fallbacks_for(field, chosen(result.reasons), showable, asked) <= 1
  }

  // The reasons name just the patterns that only a lock rules out, in the order listed.
  claim passed_over(result.reasons) == @locked_out(showable, asked)

  // An exact pattern is returned just as it was trimmed.
  claim if @first_exact(showable, asked) is some(at) {
    result.parts == trimmed(@patterns[at], showable.keys(), asked)
  }

  // If any pattern that can be used covers everything, the closest one is, and nothing is composed.
  claim if @can_cover(showable, asked) { @is_closest_cover(result.parts, showable, asked) }

  claim terminates

  var reasons = List<Reason>()
  for field, _ in requested {
    if not available.has(field) { reasons.push(:unavailable(field)) }
  }

  wanted = wanted_fields(requested, available, limits)
  reasons.append(limited_fields(requested, available, limits))
  request = Request { requested, available, limits }
  reasons.append(@wide_locks(wanted, request))
  pieces = @cover(wanted, request, edit reasons)
  parts = @join(pieces, edit reasons)
  Choice { parts, reasons }
}

// The fields to show, in the order requested, each in a width that the caller can write.
fn wanted_fields(
  requested: Map<Text, Width>,
  available: Set<Text>,
  limits: Map<Text, Width>,
) -> Map<Text, Width> {
  claim every field: Text {
    if available.has(field) {
      result.get(field) == width_for(field, requested, limits)
    } else {
      not result.has(field)
    }
  }

  var wanted = requested.filter((field, _) => available.has(field))
  for field, limit in limits {
    if edit wanted.get(field) is some(width) and width.is_wider_than(limit) { width = limit }
  }

  wanted
}

// A reason for each available field that's requested wider than its limit, in the order requested.
fn limited_fields(
  requested: Map<Text, Width>,
  available: Set<Text>,
  limits: Map<Text, Width>,
) -> List<Reason> {
  claim chosen(result).is_empty() and passed_over(result).is_empty()

  requested.filter_map((field, width) => {
    limit = try limits.get(field)
    if not available.has(field) or not width.is_wider_than(limit) { return none }
    Reason.limited(LimitedField { field, requested: width, limit })
  })
}

// A reason for each pattern that only a lock rules out, in the order listed. A later round keeps no
// section that the first drops, so it meets no other such lock.
fn Catalog.wide_locks(self, wanted: Map<Text, Width>, request: Request) -> List<Reason> {
  spec asked = request.asked()
  claim chosen(result).is_empty()
  claim passed_over(result) == @locked_out(wanted, asked)

  if request.limits.is_empty() { return [] }
  @patterns.filter_map(pattern => Reason.passed_over(try wide_lock(pattern, wanted, request)))
}

fn wide_lock(pattern: Pattern, wanted: Map<Text, Width>, request: Request) -> WideLock? {
  spec asked = request.asked()
  claim (result is not none)
    == is_locked_out(trimmed(pattern, wanted.keys(), asked), wanted, request.limits)
  claim if result is some(lock) { lock.source == pattern.source }

  // It would be slow to trim every pattern, or even to go through its parts.
  may_have_one = pattern.has_lock
    and pattern.parts.any(
      part => part is :slot(slot)
        and broken_limit(slot, request.limits) is not none
        and wanted.has(slot.field)
    )
  if not may_have_one { return none }

  parts = trim(pattern, wanted, request).parts
  if parts.any(part => part is :slot(slot) and not wanted.has(slot.field)) { return none }
  for part in parts {
    if part is :slot(slot) and broken_limit(slot, request.limits) is some(limit) {
      return WideLock { source: pattern.source, field: slot.field, limit }
    }
  }

  none
}

// Takes the closest pattern, then the closest for the fields that it left over, and so on. A field
// that no pattern can show becomes a bare slot.
fn Catalog.cover(
  self,
  wanted: Map<Text, Width>,
  request: Request,
  edit reasons: List<Reason>,
) -> List<Piece> {
  spec asked = request.asked()
  proved require chosen(reasons).is_empty()
  proved require every field, width in wanted { can_write(field, width, request.limits) }
  claim every slot: Slot {
    if has_slot(result, slot) { can_write(slot.field, slot.width, request.limits) }
  }

  claim every field: Text { times_in(result, field) == Int(wanted.has(field)) }
  claim any bare: Map<Text, Width> {
    @win_in_turn(chosen(reasons), wanted, asked, bare)
      and @is_finished(chosen(reasons), @request_after(chosen(reasons), wanted, asked), bare)
  }

  claim passed_over(reasons) == passed_over(old reasons)
  claim has_no_other_literal(result, @used(chosen(reasons), wanted, asked))
  claim has_winners(result, wanted, @used(chosen(reasons), wanted, asked))
  claim has_right_widths(result, wanted, @used(chosen(reasons), wanted, asked))
  claim if @first_exact(wanted, asked) is some(at) {
    result.size == 1 and result[0] == trimmed(@patterns[at], wanted.keys(), asked)
  }

  claim if @can_cover(wanted, asked) {
    result.size == 1 and @is_closest_cover(result[0], wanted, asked)
  }

  prove if @first_exact(wanted, asked) is not none { @can_cover(wanted, asked) }
  var pieces = List<Piece>(), unplaced = copy wanted, so_far = copy request
  while ranking.rank(@patterns, unplaced, so_far, @penalties) is some(ranked) {
    decreases unplaced.size
    invariant every field: Text {
      times_in(pieces, field) + Int(unplaced.has(field)) == Int(wanted.has(field))
    }

    // Each pattern so far won its round.
    invariant @win_in_turn(chosen(reasons), wanted, asked, unplaced)

    // So the next is trimmed for just the fields that the claims say it is.
    invariant unplaced.keys() == @left_by(chosen(reasons), wanted, asked)
    invariant has_same_inputs(so_far.asked(), asked)
    invariant are_alike(so_far.asked(), @request_after(chosen(reasons), wanted, asked))
    invariant if @can_cover(wanted, asked) {
      pieces.is_empty() and identical(unplaced, wanted) and identical(so_far.asked(), asked)
    }

    // The rounds add no reason about a lock.
    invariant passed_over(reasons) == passed_over(old reasons)

    // Each of them is a piece, and nothing else has added a literal.
    invariant has_winners(pieces, wanted, @used(chosen(reasons), wanted, asked))
    invariant has_no_other_literal(pieces, @used(chosen(reasons), wanted, asked))

    // Unplaced fields keep their requested widths, so each new piece gets the right ones too.
    invariant every field, width in unplaced { wanted.get(field) == width }

    // Locked slots come unaltered from the patterns chosen so far.
    invariant has_right_widths(pieces, wanted, @used(chosen(reasons), wanted, asked))

    // None of them asks for a width that the caller can't write.
    invariant every slot: Slot {
      if has_slot(pieces, slot) { can_write(slot.field, slot.width, request.limits) }
    }

    var pattern = trim(ranked.best.pattern, unplaced, so_far)

    // The proof adds this round's winner to those before it.
    spec earlier = chosen(reasons)
    spec before = unplaced
    spec winner = Contender { source: ranked.best.pattern.source, score: ranked.best.score }
    explain(ranked, pattern, unplaced, edit reasons)
    prove @parts_of(winner, before.keys(), so_far.asked()) == pattern.parts
    spec parts = pattern.parts
    spec round = so_far.asked()
    prove @wins(winner, before, round)
    prove is_usable(parts, before, request.limits)

    // A pattern that covers everything leaves nothing for a second round.
    prove if @can_cover(wanted, asked) {
      covers(parts, wanted) and @is_closest_cover(in_widths(parts, wanted), wanted, asked)
    } by {
      first_round(self, winner, wanted, asked)
    }

    prove if @first_exact(wanted, asked) is some(at) {
      at == winner.score.pattern and is_exact(parts, wanted)
    } by {
      first_of_exact(self, winner.score.pattern, wanted, asked)
    }

    were_left = unplaced.size
    pattern.place(edit unplaced)
    stood_for = pattern.stood_for.take()
    pieces.push(pattern.adjusted(wanted))
    prove every field: Text {
      stood_for.has(field) == @has_fallback(winner, field, before.keys(), round)
    }

    proof one_more_round(self, earlier, winner, wanted, asked, round, before, unplaced)

    prove if @can_cover(wanted, asked) { unplaced.is_empty() } by {
      nothing_left(parts, before, unplaced)
    }

    // A winner places a field unless nothing is wanted. Testing that shows that the loop ends.
    if not (0 < unplaced.size < were_left) { break }
    so_far.record(stood_for)
    prove chosen(reasons) == earlier + [winner]
    prove are_alike(so_far.asked(), @request_after(earlier + [winner], wanted, asked))
  }

  // The last round may not have been recorded, but then nothing is left.
  proof usable_alike(self, unplaced, so_far.asked(), @request_after(chosen(reasons), wanted, asked))

  // Bare slots add no winner, so the list is complete here.
  spec winners = chosen(reasons)
  for field, width in unplaced {
    invariant chosen(reasons) == winners
    invariant passed_over(reasons) == passed_over(old reasons)
    invariant has_no_other_literal(pieces, @used(winners, wanted, asked))
    invariant has_winners(pieces, wanted, @used(winners, wanted, asked))
    invariant every other: Text {
      times_in(pieces, other) + Int(_rest.has(other)) == Int(wanted.has(other))
    }

    reasons.push(:no_pattern(field))
    pieces.push([:slot(Slot { field, width })])
  }

  pieces
}

// Adds the reasons for one round.
fn explain(ranked: Ranking, winner: Trimmed, wanted: Map<Text, Width>, edit reasons: List<Reason>) {
  proved require shows_only(winner.parts, wanted)
  claim passed_over(reasons) == passed_over(old reasons)
  claim chosen(reasons)
    == chosen(old reasons)
      + [Contender { source: ranked.best.pattern.source, score: ranked.best.score }]

  reasons.push(:chose(contender(ranked.best)))
  if ranked.runner_up is some(second) { reasons.push(:runner_up(contender(second))) }
  for section in winner.dropped { reasons.push(:dropped(section)) }
  reasons.append(mismatches(winner, wanted))
}

fn contender(scored: Scored) -> Contender {
  Contender { source: scored.pattern.source, score: scored.score }
}

fn mismatches(pattern: Trimmed, wanted: Map<Text, Width>) -> List<Reason> {
  proved require shows_only(pattern.parts, wanted)
  claim chosen(result).is_empty() and passed_over(result).is_empty()

  pattern.parts.filter_map(part => {
    :slot(slot) = part else return none
    requested = try wanted.get(slot.field)
    mismatch = Mismatch { field: slot.field, written: slot.width, requested }
    if mismatch.written == mismatch.requested { return none }
    if slot.is_locked { Reason.kept_locked(mismatch) } else { Reason.adjusted(mismatch) }
  })
}

// One pass is enough: a piece only gains fields, so a join that no longer fits never will again.
fn Catalog.join(self, take pieces: List<Piece>, edit reasons: List<Reason>) -> List<Part> {
  claim every field: Text { times_shown(result, field) == times_in(old pieces, field) }
  claim every slot: Slot { result.has(:slot(slot)) == has_slot(old pieces, slot) }
  claim every piece in old pieces { has_run(result, piece) }
  claim every words: Text {
    if result.has(:literal(words)) {
      has_literal(old pieces, words) or @is_from_joining(words, reasons)
    }
  }

  claim chosen(reasons) == chosen(old reasons)
  claim passed_over(reasons) == passed_over(old reasons)
  claim if (old pieces).size == 1 { result == (old pieces)[0] }

  var has_separator = false
  for join in @joins {
    // A piece stays whole inside whatever it's joined into.
    invariant keeps_runs(pieces, old pieces)
    invariant every words: Text {
      if has_literal(pieces, words) {
        has_literal(old pieces, words)
          or @is_from_joining(words, reasons)
          or (has_separator and words == @separator)
      }
    }

    usage = join.apply(edit pieces, @separator)
    for _ in 0..usage.times { reasons.push(:joined(join.source)) }
    if usage.has_separator { has_separator = true }
  }

  if has_separator or pieces.size > 1 { reasons.push(:separated) }
  joining.separate(pieces, @separator)
}

// The field's requested width, or its limit if that's narrower.
spec fn width_for(field: Text, requested: Map<Text, Width>, limits: Map<Text, Width>) -> Width? {
  width = try requested.get(field)
  if limits.get(field) is some(limit) and step(limit) < step(width) { limit } else { width }
}

// The patterns that the reasons name as chosen, in order.
spec fn chosen(reasons: [Reason]) -> [Contender] {
  reasons.filter_map(reason => if reason is :chose(winner) { winner } else { none })
}

// The parts show only wanted fields, but lock one wider than its limit.
spec fn is_locked_out(parts: [Part], wanted: Map<Text, Width>, limits: Map<Text, Width>) -> Bool {
  shows_only(parts, wanted) and not locks_fit(parts, limits)
}

spec fn Catalog.locked_out(self, wanted: Map<Text, Width>, request: Asked) -> [Text] {
  @patterns.filter_map(
    pattern => if is_locked_out(trimmed(pattern, wanted.keys(), request), wanted, request.limits) {
      pattern.source
    } else {
      none
    }
  )
}

// The patterns that the reasons name as passed over, in order.
spec fn passed_over(reasons: [Reason]) -> [Text] {
  reasons.filter_map(reason => if reason is :passed_over(lock) { lock.source } else { none })
}

// Each winner is the closest pattern for the fields that those before it left over, and the last
// one leaves `unplaced`.
spec fn Catalog.win_in_turn(
  self,
  winners: [Contender],
  wanted: Map<Text, Width>,
  request: Asked,
  unplaced: Map<Text, Width>,
) -> Bool {
  opaque

  decreases winners.size

  last = winners.last() else return identical(unplaced, wanted)
  earlier = winners[..winners.size - 1]
  round = @request_after(earlier, wanted, request)
  any before: Map<Text, Width> {
    @win_in_turn(earlier, wanted, request, before)
      and (earlier.is_empty() or not before.is_empty())
      and @wins(last, before, round)
      and leaves(@parts_of(last, before.keys(), round), before, unplaced)
  }
}

// The winner is the closest pattern, and is quoted and scored correctly.
spec fn Catalog.wins(self, winner: Contender, wanted: Map<Text, Width>, request: Asked) -> Bool {
  @patterns.get(winner.score.pattern) is some(pattern)
    and is_closest(winner.score.pattern, @patterns, wanted, request, @penalties)
    and is_score_of(winner.score, pattern, wanted, request, @penalties)
    and winner.source == pattern.source
}

// There's always a first round, since a pattern without slots can win when nothing is wanted.
spec fn Catalog.is_finished(
  self,
  winners: [Contender],
  request: Asked,
  unplaced: Map<Text, Width>,
) -> Bool {
  (unplaced.is_empty() and not winners.is_empty()) or every pattern in @patterns {
    not is_usable(trimmed(pattern, unplaced.keys(), request), unplaced, request.limits)
  }
}

// The winner's pattern, trimmed for these fields.
spec fn Catalog.parts_of(self, winner: Contender, unplaced: [Text], request: Asked) -> [Part] {
  pattern = @patterns.get(winner.score.pattern) else return []
  trimmed(pattern, unplaced, request)
}

// Each winner's pattern, trimmed for the fields that those before it left over.
spec fn Catalog.used(
  self,
  winners: [Contender],
  wanted: Map<Text, Width>,
  request: Asked,
) -> [[Part]] {
  opaque

  last = winners.last() else return []
  earlier = winners[..winners.size - 1]
  round = @request_after(earlier, wanted, request)
  @used(earlier, wanted, request) + [@parts_of(last, @left_by(earlier, wanted, request), round)]
}

// The wanted fields that these winners leave over.
spec fn Catalog.left_by(
  self,
  winners: [Contender],
  wanted: Map<Text, Width>,
  request: Asked,
) -> [Text] {
  opaque

  decreases winners.size

  last = winners.last() else return wanted.keys()
  earlier = winners[..winners.size - 1]
  before = @left_by(earlier, wanted, request)
  not_shown(@parts_of(last, before, @request_after(earlier, wanted, request)), before)
}

// The request, with the fields that these winners' fallbacks stand for.
spec fn Catalog.request_after(
  self,
  winners: [Contender],
  wanted: Map<Text, Width>,
  request: Asked,
) -> Asked {
  opaque

  decreases winners.size
  claim has_same_inputs(result, request)

  last = winners.last() else return request
  earlier = winners[..winners.size - 1]
  unplaced = @left_by(earlier, wanted, request)
  round = @request_after(earlier, wanted, request)
  stood_for = round.stood_for
    + request.requested.keys().filter(field => @has_fallback(last, field, unplaced, round))
  Asked { ..request, stood_for }
}

// How many of these winners show a fallback that stands for the field. A pattern has a field once
// at most, so it can't show two.
spec fn Catalog.fallbacks_for(
  self,
  field: Text,
  winners: [Contender],
  wanted: Map<Text, Width>,
  request: Asked,
) -> Int {
  opaque

  claim 0 <= result <= Int(@request_after(winners, wanted, request).stood_for.has(field))

  last = winners.last() else return 0
  earlier = winners[..winners.size - 1]
  round = @request_after(earlier, wanted, request)
  @fallbacks_for(field, earlier, wanted, request)
    + Int(@has_fallback(last, field, @left_by(earlier, wanted, request), round))
}

spec fn Catalog.has_fallback(
  self,
  winner: Contender,
  field: Text,
  unplaced: [Text],
  request: Asked,
) -> Bool {
  @patterns.get(winner.score.pattern) is some(pattern)
    and stands_for(field, pattern, unplaced, request)
}

spec fn has_winners(pieces: [Piece], wanted: Map<Text, Width>, winners: [[Part]]) -> Bool {
  every winner in winners {
    any piece in pieces { piece == in_widths(winner, wanted) }
  }
}

spec fn has_no_other_literal(pieces: [Piece], winners: [[Part]]) -> Bool {
  every words: Text {
    if has_literal(pieces, words) { is_in_any(:literal(words), winners) }
  }
}

spec fn is_in_any(part: Part, winners: [[Part]]) -> Bool {
  any winner in winners { winner.has(part) }
}

spec fn Catalog.is_from_joining(self, words: Text, reasons: [Reason]) -> Bool {
  (words == @separator and reasons.has(:separated)) or any join in @joins {
    join.has_literal(words) and reasons.has(:joined(join.source))
  }
}

spec fn has_right_widths(pieces: [Piece], wanted: Map<Text, Width>, winners: [[Part]]) -> Bool {
  every slot: Slot {
    if slot.is_locked {
      has_slot(pieces, slot) == is_in_any(:slot(slot), winners)
    } else if has_slot(pieces, slot) {
      wanted.get(slot.field) == slot.width
    }
  }
}

// Of the exact patterns, the first that shows a fallback, or else the first that drops no section,
// or else the first.
spec fn Catalog.first_exact(self, wanted: Map<Text, Width>, request: Asked) -> Int? {
  fields = wanted.keys()
  with_fallback = @patterns.find_where(
    pattern => is_exact(trimmed(pattern, fields, request), wanted)
      and shows_fallback(pattern, fields, request)
  )
  whole = @patterns.find_where(
    pattern => is_exact(trimmed(pattern, fields, request), wanted) and keeps_all(pattern, fields)
  )
  with_fallback
    else whole
    else @patterns.find_where(pattern => is_exact(trimmed(pattern, fields, request), wanted))
}

spec fn Catalog.can_cover(self, wanted: Map<Text, Width>, request: Asked) -> Bool {
  any pattern in @patterns {
    is_usable_cover(trimmed(pattern, wanted.keys(), request), wanted, request.limits)
  }
}

// The parts are those of the closest pattern, which covers everything.
spec fn Catalog.is_closest_cover(
  self,
  parts: [Part],
  wanted: Map<Text, Width>,
  request: Asked,
) -> Bool {
  any at, pattern in @patterns {
    is_closest(at, @patterns, wanted, request, @penalties)
      and covers(trimmed(pattern, wanted.keys(), request), wanted)
      and parts == in_widths(trimmed(pattern, wanted.keys(), request), wanted)
  }
}

// `round` is the request as the code has it, after the earlier winners.
proof fn one_more_round(
  catalog: Catalog,
  earlier: [Contender],
  last: Contender,
  wanted: Map<Text, Width>,
  request: Asked,
  round: Asked,
  before: Map<Text, Width>,
  after: Map<Text, Width>,
) {
  spec parts = catalog.parts_of(last, before.keys(), round)
  spec next = catalog.request_after(earlier + [last], wanted, request)

  require catalog.win_in_turn(earlier, wanted, request, before)
  require earlier.is_empty() or not before.is_empty()
  require are_alike(round, catalog.request_after(earlier, wanted, request))
  require catalog.wins(last, before, round)
  require leaves(parts, before, after)
  require before.keys() == catalog.left_by(earlier, wanted, request)

  claim catalog.win_in_turn(earlier + [last], wanted, request, after)
  claim catalog.left_by(earlier + [last], wanted, request) == not_shown(parts, before.keys())
  claim catalog.used(earlier + [last], wanted, request)
    == catalog.used(earlier, wanted, request) + [parts]
  claim every field: Text {
    next.stood_for.has(field)
      == (round.stood_for.has(field) or catalog.has_fallback(last, field, before.keys(), round))
  }

  wins_alike(catalog, last, before, round, catalog.request_after(earlier, wanted, request))
  trimmed_alike(
    catalog.patterns[last.score.pattern],
    before.keys(),
    round,
    catalog.request_after(earlier, wanted, request),
  )
}

// If any pattern covers everything, the winner does.
proof fn first_round(
  catalog: Catalog,
  winner: Contender,
  wanted: Map<Text, Width>,
  request: Asked,
) {
  spec parts = catalog.parts_of(winner, wanted.keys(), request)

  require catalog.wins(winner, wanted, request) and catalog.can_cover(wanted, request)

  claim covers(parts, wanted)
  claim catalog.is_closest_cover(in_widths(parts, wanted), wanted, request)
}

// The exact pattern that comes first by the tie-breaks is the one that `first_exact` finds.
proof fn first_of_exact(catalog: Catalog, best: Int, wanted: Map<Text, Width>, request: Asked) {
  spec fields = wanted.keys()

  require 0 <= best < catalog.patterns.size
  require is_exact(trimmed(catalog.patterns[best], fields, request), wanted)
  require every at, pattern in catalog.patterns {
    if is_exact(trimmed(pattern, fields, request), wanted) {
      (
        not shows_fallback(catalog.patterns[best], fields, request),
        not keeps_all(catalog.patterns[best], fields),
        best,
      ) <= (not shows_fallback(pattern, fields, request), not keeps_all(pattern, fields), at)
    }
  }

  claim catalog.first_exact(wanted, request) == best
}

proof fn nothing_left(parts: [Part], before: Map<Text, Width>, after: Map<Text, Width>) {
  require covers(parts, before) and leaves(parts, before, after)
  claim after.is_empty()
}

proof fn wins_alike(
  catalog: Catalog,
  winner: Contender,
  wanted: Map<Text, Width>,
  a: Asked,
  b: Asked,
) {
  require are_alike(a, b) and catalog.wins(winner, wanted, a)
  claim catalog.wins(winner, wanted, b)

  prove every pattern in catalog.patterns {
    trimmed(pattern, wanted.keys(), a) == trimmed(pattern, wanted.keys(), b)
      and shows_fallback(pattern, wanted.keys(), a) == shows_fallback(pattern, wanted.keys(), b)
  } by {
    trimmed_alike(pattern, wanted.keys(), a, b)
  }
}

proof fn usable_alike(catalog: Catalog, wanted: Map<Text, Width>, a: Asked, b: Asked) {
  claim every pattern in catalog.patterns {
    if are_alike(a, b) {
      trimmed(pattern, wanted.keys(), a) == trimmed(pattern, wanted.keys(), b)
    }
  } by {
    trimmed_alike(pattern, wanted.keys(), a, b)
  }
}
