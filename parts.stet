// Literals and slots, which both patterns and results are made of.
import ./notation

// How fully a field is written. January is 1, 01, J, Jan or January, in this order.
pub table Width | is_number: Bool {
  numeric       | true
  padded        | true
  narrow        | false
  short         | false
  long          | false
}

pub fn Width.is_wider_than(self, other: Width) -> Bool { Int(self) > Int(other) }

// A place for a field's value.
pub data Slot { field: Text, width: Width, is_locked: Bool = false }

// Returns the field's limit, if the slot is locked in a wider width.
pub fn broken_limit(slot: Slot, limits: Map<Text, Width>) -> Width? {
  if not slot.is_locked { return none }
  limit = try limits.get(slot.field)
  if slot.width.is_wider_than(limit) { limit } else { none }
}

pub type Part = literal(Text) | slot(Slot)

// Writes a part as it would appear in a pattern.
pub Part is Shown {
  fn text(self) -> Text {
    match self {
      :literal(words) => words.replace(`{`, `{{`).replace(`}`, `}}`)
      :slot(slot) => {
        lock = if slot.is_locked { "!" } else { "" }
        "\{{notation.write_field_name(slot.field)}:{slot.width.name}{lock}}"
      }
    }
  }
}

pub fn notation_of(parts: [Part]) -> Text { parts.map(part => part.text()).join("") }

// The order of the widths, for claims. It's written out so that it doesn't rely on the table's.
pub spec fn step(width: Width) -> Int {
  match width {
    :numeric => 0
    :padded => 1
    :narrow => 2
    :short => 3
    :long => 4
  }
}

// How many slots there are for a field.
pub spec fn times_shown(parts: [Part], field: Text) -> Int {
  parts.count(part => part is :slot(slot) and slot.field == field)
}

// The same literals and slots in the same order, with the requested width in each unlocked slot.
pub spec fn in_widths(parts: [Part], unplaced: SpecMap<Text, Width>) -> [Part] {
  parts.map(
    part => if part is :slot(slot)
        and not slot.is_locked
        and unplaced.get(slot.field) is some(width) {
      Part.slot(Slot { field: slot.field, width, is_locked: false })
    } else {
      part
    }
  )
}

// All of the run is in the parts, in order and with nothing in between.
pub spec fn has_run(parts: [Part], run: [Part]) -> Bool {
  opaque

  any at in 0..=parts.size - run.size { parts[at..at + run.size] == run }
}

// Adding parts on either side breaks no run.
pub proof fn runs_survive(before: [Part], parts: [Part], after: [Part]) {
  claim every run: List<Part> {
    if has_run(parts, run) { has_run(before + parts + after, run) }
  }

  prove every run: List<Part> {
    every at in 0..=parts.size - run.size {
      if parts[at..at + run.size] == run { has_run(before + parts + after, run) }
    }
  } by {
    run_at(before + parts + after, run, before.size + at)
  }
}

proof fn run_at(parts: [Part], run: [Part], at: Int) {
  require 0 <= at <= parts.size - run.size and parts[at..at + run.size] == run
  claim has_run(parts, run)
}

pub spec fn shows_only(parts: [Part], unplaced: SpecMap<Text, Width>) -> Bool {
  every part in parts {
    if part is :slot(slot) { unplaced.has(slot.field) }
  }
}

// No slot is locked in a width that's wider than its field's limit.
pub spec fn locks_fit(parts: [Part], limits: Map<Text, Width>) -> Bool {
  every part in parts {
    if part is :slot(slot) and slot.is_locked { can_write(slot.field, slot.width, limits) }
  }
}

pub spec fn can_write(field: Text, width: Width, limits: Map<Text, Width>) -> Bool {
  if limits.get(field) is some(limit) { step(width) <= step(limit) }
}

// The caller can fill every slot, and that places at least one field, if there's any to place.
pub spec fn is_usable(
  parts: [Part],
  unplaced: SpecMap<Text, Width>,
  limits: Map<Text, Width>,
) -> Bool {
  shows_only(parts, unplaced)
    and locks_fit(parts, limits)
    and (unplaced.is_empty() or any part in parts { part is :slot(_) })
}

// The parts show all of the unplaced fields, and no others.
pub spec fn covers(parts: [Part], unplaced: SpecMap<Text, Width>) -> Bool {
  shows_only(parts, unplaced) and every field, _ in unplaced { times_shown(parts, field) > 0 }
}

// The parts cover everything, and the caller can write their locked widths.
pub spec fn is_usable_cover(
  parts: [Part],
  unplaced: SpecMap<Text, Width>,
  limits: Map<Text, Width>,
) -> Bool {
  covers(parts, unplaced) and locks_fit(parts, limits)
}

pub spec fn is_exact(parts: [Part], unplaced: SpecMap<Text, Width>) -> Bool {
  covers(parts, unplaced) and every part in parts {
    if part is :slot(slot) { unplaced.get(slot.field) == slot.width }
  }
}

// Counting a pattern's slots is enough to tell how many of the unplaced fields it lacks.
pub proof fn covers_by_count(parts: [Part], unplaced: SpecMap<Text, Width>) {
  require shows_only(parts, unplaced)
  require every field: Text { times_shown(parts, field) <= 1 }
  claim parts.count(part => part is :slot(_)) <= unplaced.size()
  claim covers(parts, unplaced) == (parts.count(part => part is :slot(_)) == unplaced.size())
  claim unplaced.keys().count(field => times_shown(parts, field) == 0)
    == unplaced.size() - parts.count(part => part is :slot(_))

  slots_by_field(parts, unplaced.keys())
}

proof fn slots_by_field(parts: [Part], fields: [Text]) {
  require fields.all_distinct(field => field)
  require every part in parts {
    if part is :slot(slot) { fields.has(slot.field) }
  }

  claim parts.count(part => part is :slot(_)) == fields.sum(field => times_shown(parts, field))

  if parts.last() is some(last) {
    earlier = parts[..parts.size - 1]
    slots_by_field(earlier, fields)
  }
}
