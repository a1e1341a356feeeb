// Chooses among a set of patterns, adjusts their widths and joins them.
import ./choice { Choice, Contender, Mismatch, Reason }
import ./joining { Join, Piece, has_slot, same_slots, times_in }
import ./notation { NotationError }
import ./parts { Part, Slot, Width, times_shown }
import ./pattern { Pattern }
import ./ranking { Candidate, Penalties }

pub type Catalog {
  patterns: List<Pattern>,
  joins: List<Join>,
  separator: Text,
  penalties: Penalties,
}

// Reads the patterns and the joins, and fails at the first that has a mistake. In both lists, an
// earlier entry takes precedence. The separator goes between pieces that no join fits.
pub fn Catalog.new(
  patterns: [Text],
  joins: [Text] = [],
  separator: Str = " ",
  penalties: Penalties = Penalties {},
) -> Catalog fails NotationError {
  // It's refused only if a pattern or a join can't be read.
  claim succeeds
    == ((every source in patterns { Pattern.parse(source) succeeds })
      and every source in joins { Join.parse(source) succeeds })

  // The catalog holds just what it was given, in the same order.
  claim if succeeds {
    result.patterns.size == patterns.size and every at, source in patterns {
      result.patterns[at].source == source and result.patterns[at] == Pattern.parse(source)
    }
  }

  claim if succeeds {
    result.joins.size == joins.size and every at, source in joins {
      result.joins[at].source == source and identical(result.joins[at], Join.parse(source))
    }
  }

  claim if succeeds {
    result.separator == separator and result.penalties == penalties
  }

  Catalog {
    patterns: patterns.map(source => Pattern.parse(source)),
    joins: joins.map(source => Join.parse(source)),
    separator,
    penalties,
  }
}

// Returns the literals and slots that show each field that is both requested and available.
pub fn Catalog.choose(self, requested: Map<Text, Width>, available: Set<Text>) -> Choice {
  // Each field that is requested and available has exactly one slot, and no other field has any.
  claim every field: Text {
    times_shown(result.parts, field)
      == if requested.has(field) and available.has(field) { 1 } else { 0 }
  }

  // The locked slots are those of the chosen patterns, unaltered. The rest have the requested
  // widths.
  claim every slot: Slot {
    if slot.is_locked {
      result.parts.has(:slot(slot)) == @is_in_a_chosen_pattern(slot, chosen(result.reasons))
    } else if result.parts.has(:slot(slot)) {
      requested.get(slot.field) == slot.width
    }
  }

  // The first exact pattern is returned as it was written.
  spec showable = wanted_fields(requested, available)
  claim if @first_exact(showable) is some(at) { result.parts == @patterns[at].parts }

  // Nothing is composed if one pattern covers everything.
  claim if @can_cover(showable) {
    any pattern in @patterns {
      pattern.covers(showable) and result.parts == pattern.adjusted(showable)
    }
  }

  claim terminates

  var reasons = List<Reason>()
  for field, _ in requested {
    if not available.has(field) { reasons.push(:unavailable(field)) }
  }

  pieces = @cover(wanted_fields(requested, available), edit reasons)
  parts = @join(pieces, edit reasons)
  Choice { parts, reasons }
}

fn wanted_fields(requested: Map<Text, Width>, available: Set<Text>) -> Map<Text, Width> {
  claim every field: Text {
    if available.has(field) {
      result.get(field) == requested.get(field)
    } else {
      not result.has(field)
    }
  }

  requested.filter((field, _) => available.has(field))
}

// Takes the closest pattern, then the closest for the fields that it left over, and so on. A field
// that no pattern can show becomes a bare slot.
fn Catalog.cover(self, wanted: Map<Text, Width>, edit reasons: List<Reason>) -> List<Piece> {
  proved require chosen(reasons).is_empty()
  claim every field: Text { times_in(result, field) == Int(wanted.has(field)) }
  claim @has_right_widths(result, wanted, chosen(reasons))
  claim if @first_exact(wanted) is some(at) {
    result.size == 1 and result[0] == @patterns[at].parts
  }

  claim if @can_cover(wanted) {
    result.size == 1 and any pattern in @patterns {
      pattern.covers(wanted) and result[0] == pattern.adjusted(wanted)
    }
  }

  var pieces = List<Piece>(), unplaced = copy wanted
  while ranking.rank(@patterns, unplaced, @penalties) is some(ranked) {
    decreases unplaced.size
    invariant every field: Text {
      times_in(pieces, field) + Int(unplaced.has(field)) == Int(wanted.has(field))
    }

    invariant if @can_cover(wanted) { pieces.is_empty() and identical(unplaced, wanted) }

    // Unplaced fields keep their requested widths, so each new piece gets the right ones too.
    invariant every field, width in unplaced { wanted.get(field) == width }

    // Locked slots come unaltered from the patterns chosen so far.
    invariant @has_right_widths(pieces, wanted, chosen(reasons))

    pattern = @patterns[ranked.best.pattern]
    reasons.push(:chose(@contender(ranked.best)))
    if ranked.runner_up is some(second) { reasons.push(:runner_up(@contender(second))) }
    reasons.append(mismatches(pattern, unplaced))
    pieces.push(pattern.adjusted(unplaced))
    unplaced.retain((field, _) => not pattern.shows(field))

    // A pattern that covers everything leaves nothing for a second round.
    prove if @can_cover(wanted) { unplaced.is_empty() } by {
      prove pattern.covers(wanted)
      prove every field: Text { not unplaced.has(field) }
    }

    if unplaced.is_empty() { break }
  }

  for field, width in unplaced {
    invariant every other: Text {
      times_in(pieces, other) + Int(_rest.has(other)) == Int(wanted.has(other))
    }

    invariant @has_right_widths(pieces, wanted, chosen(reasons))

    reasons.push(:no_pattern(field))
    pieces.push([:slot(Slot { field, width })])
  }

  pieces
}

fn Catalog.contender(self, score: Candidate) -> Contender {
  proved require score.pattern < @patterns.size

  Contender { source: @patterns[score.pattern].source, score }
}

fn mismatches(pattern: Pattern, wanted: Map<Text, Width>) -> List<Reason> {
  proved require pattern.shows_only(wanted)
  claim chosen(result).is_empty()

  pattern.parts.filter_map(part => {
    :slot(slot) = part else return none
    mismatch = Mismatch { field: slot.field, written: slot.width, requested: wanted[slot.field] }
    if mismatch.written == mismatch.requested { return none }
    if slot.is_locked { Reason.kept_locked(mismatch) } else { Reason.adjusted(mismatch) }
  })
}

// One pass is enough: a piece only gains fields, so a join that no longer fits never will again.
fn Catalog.join(self, take pieces: List<Piece>, edit reasons: List<Reason>) -> List<Part> {
  claim every field: Text { times_shown(result, field) == times_in(old pieces, field) }
  claim every slot: Slot { result.has(:slot(slot)) == has_slot(old pieces, slot) }
  claim chosen(reasons) == chosen(old reasons)
  claim if (old pieces).size == 1 { result == (old pieces)[0] }

  for join in @joins {
    invariant if (old pieces).size == 1 { pieces == old pieces }
    invariant chosen(reasons) == chosen(old reasons)

    for _ in 0..join.apply(edit pieces) { reasons.push(:joined(join.source)) }
  }

  if pieces.size > 1 { reasons.push(:separated) }
  joining.separate(pieces, @separator)
}

// The reasons that name a chosen pattern.
spec fn chosen(reasons: [Reason]) -> [Reason] { reasons.filter(reason => reason is :chose(_)) }

spec fn Catalog.is_in_a_chosen_pattern(self, slot: Slot, reasons: [Reason]) -> Bool {
  any reason in reasons {
    reason is :chose(contender)
      and @patterns.get(contender.score.pattern) is some(pattern)
      and pattern.parts.has(:slot(slot))
  }
}

spec fn Catalog.has_right_widths(
  self,
  pieces: [Piece],
  wanted: Map<Text, Width>,
  reasons: [Reason],
) -> Bool {
  every slot: Slot {
    if slot.is_locked {
      has_slot(pieces, slot) == @is_in_a_chosen_pattern(slot, reasons)
    } else if has_slot(pieces, slot) {
      wanted.get(slot.field) == slot.width
    }
  }
}

spec fn Catalog.first_exact(self, wanted: Map<Text, Width>) -> Int? {
  @patterns.find_where(pattern => pattern.is_exact(wanted))
}

spec fn Catalog.can_cover(self, wanted: Map<Text, Width>) -> Bool {
  any pattern in @patterns { pattern.covers(wanted) }
}
