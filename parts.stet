// Literals and slots, which both patterns and results are made of.
import ./notation

// How fully a field is written. January is 1, 01, J, Jan or January, in this order.
pub table Width | is_number: Bool {
  numeric       | true
  padded        | true
  narrow        | false
  short         | false
  long          | false
}

// A place for a field's value.
pub data Slot { field: Text, width: Width, is_locked: Bool = false }

pub type Part = literal(Text) | slot(Slot)

// Writes a part as it would appear in a pattern.
pub Part is Shown {
  fn text(self) -> Text {
    match self {
      :literal(words) => words.replace(`{`, `{{`).replace(`}`, `}}`)
      :slot(slot) => {
        lock = if slot.is_locked { "!" } else { "" }
        "\{{notation.write_field_name(slot.field)}:{slot.width.name}{lock}}"
      }
    }
  }
}

pub fn notation_of(parts: [Part]) -> Text { parts.map(part => part.text()).join("") }

// How many slots there are for a field.
pub spec fn times_shown(parts: [Part], field: Text) -> Int {
  parts.count(part => part is :slot(slot) and slot.field == field)
}

// The same literals and slots in the same order, with the wanted width in each unlocked slot.
pub spec fn in_widths(parts: [Part], wanted: Map<Text, Width>) -> [Part] {
  parts.map(
    part => if part is :slot(slot)
        and not slot.is_locked
        and wanted.get(slot.field) is some(width) {
      Part.slot(Slot { field: slot.field, width, is_locked: false })
    } else {
      part
    }
  )
}

// All of the run is in the parts, in order and with nothing in between.
pub spec fn has_run(parts: [Part], run: [Part]) -> Bool {
  opaque

  any at in 0..=parts.size - run.size { parts[at..at + run.size] == run }
}

// Adding parts on either side breaks no run.
pub proof fn runs_survive(before: [Part], parts: [Part], after: [Part]) {
  claim every run: List<Part> {
    if has_run(parts, run) { has_run(before + parts + after, run) }
  }

  prove every run: List<Part> {
    every at in 0..=parts.size - run.size {
      if parts[at..at + run.size] == run { has_run(before + parts + after, run) }
    }
  } by {
    run_at(before + parts + after, run, before.size + at)
  }
}

proof fn run_at(parts: [Part], run: [Part], at: Int) {
  require 0 <= at <= parts.size - run.size and parts[at..at + run.size] == run
  claim has_run(parts, run)
}
