// A choice is made in rounds. Each one chooses a pattern for the fields that are still to be
// placed.
import ./parts { Part, Width, is_usable, times_shown }
import ./request { Request }

pub data Round {
  request: Request,
  // The wanted fields that no earlier round placed, in the order requested.
  unplaced: Map<Text, Width>,
  // The fields that a fallback from an earlier round stands for.
  stood_for: Set<Text> = Set(),
}

pub fn Round.first(request: Request) -> Round {
  claim identical(result.as_spec(), SpecRound { request, unplaced: SpecMap.of(request.wanted()) })

  Round { request, unplaced: request.wanted() }
}

// Becomes the next round, after a winner with these parts whose fallbacks stand for these fields.
// Returns false if there's no next round, because every field has been placed.
pub fn Round.advance(edit self, parts: [Part], stood_for: [Text]) -> Bool {
  spec before = (old self).as_spec()
  spec after = before.after(parts, stood_for)
  claim if result { @unplaced.size < (old @unplaced).size }
  claim if result {
    identical(@as_spec(), after) and not after.unplaced.is_empty()
  }

  claim identical(@as_spec().unplaced, after.unplaced)
  claim if is_usable(parts, before.unplaced, before.request.limits) {
    result or after.unplaced.is_empty()
  }

  were_left = @unplaced.size
  @unplaced.retain((field, _) => not shows(parts, field))
  prove @unplaced.entry_list()
    == (old @unplaced).entry_list().filter(entry => not shows(parts, entry.key))
  prove @unplaced.entry_list()
    == (old @unplaced).entry_list().filter(entry => times_shown(parts, entry.key) == 0)
  proof same_entries(SpecMap.of(@unplaced), after.unplaced)

  // A winner always places a field, if there's any. But that takes a long claim to show, which a
  // strict caller can't use, so this test is what shows that the rounds end.
  if not (0 < @unplaced.size < were_left) { return false }

  // A fallback can stand for very many fields, so this is skipped after the last round.
  @stood_for.extend(stood_for)
  true
}

fn shows(parts: [Part], field: Str) -> Bool {
  parts.any(part => part is :slot(slot) and slot.field == field)
}

// A Round as the claims see it. They have to work out each round from the one before, and a proof
// can't build a Map or a Set. `stood_for` is in the order requested, so that it doesn't depend on
// the order in which the code added to its Set.
pub spec data SpecRound {
  request: Request,
  unplaced: SpecMap<Text, Width>,
  stood_for: List<Text> = [],
}

pub spec fn Round.as_spec(self) -> SpecRound {
  SpecRound {
    request: @request,
    unplaced: SpecMap.of(@unplaced),
    stood_for: @request.requested.keys().filter(field => @stood_for.has(field)),
  }
}

// The next round, after a winner with these parts whose fallbacks stand for these fields.
pub spec fn SpecRound.after(self, parts: [Part], stood_for: [Text]) -> SpecRound {
  SpecRound {
    request: @request,
    unplaced: not_shown(parts, @unplaced),
    stood_for: @request.requested.keys()
      .filter(field => @stood_for.has(field) or stood_for.has(field)),
  }
}

// The fields that the parts don't show. SpecMap's own `filter` wouldn't keep them in order.
spec fn not_shown(parts: [Part], unplaced: SpecMap<Text, Width>) -> SpecMap<Text, Width> {
  opaque

  claim result.entry_list()
    == unplaced.entry_list().filter(entry => times_shown(parts, entry.key) == 0)
  claim every field: Text {
    result.get(field) == if times_shown(parts, field) == 0 { unplaced.get(field) } else { none }
  }

  map_of(unplaced.entry_list().filter(entry => times_shown(parts, entry.key) == 0))
}

spec fn map_of(entries: [MapEntry<Text, Width>]) -> SpecMap<Text, Width> {
  opaque

  claim if entries.all_distinct(entry => entry.key) { result.entry_list() == entries }

  last = entries.last() else return SpecMap<Text, Width>()
  map_of(entries[..entries.size - 1]).with_entry(last.key, last.value)
}

proof fn same_entries(a: SpecMap<Text, Width>, b: SpecMap<Text, Width>) {
  require a.entry_list() == b.entry_list()
  claim identical(a, b)
}

// The next round depends only on which fields are shown, and which are stood for.
pub proof fn after_alike(
  round: SpecRound,
  parts: [Part],
  stood_for: [Text],
  other_parts: [Part],
  other_stood_for: [Text],
) {
  require every field: Text { times_shown(parts, field) == times_shown(other_parts, field) }
  require every field: Text { stood_for.has(field) == other_stood_for.has(field) }
  claim identical(round.after(parts, stood_for), round.after(other_parts, other_stood_for))

  same_entries(not_shown(parts, round.unplaced), not_shown(other_parts, round.unplaced))
}
