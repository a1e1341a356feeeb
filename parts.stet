// Literals and slots, which both patterns and results are made of.

// How fully a field is written. January is 1, 01, J, Jan or January, in this order.
pub table Width | is_number: Bool {
  numeric       | true
  padded        | true
  narrow        | false
  short         | false
  long          | false
}

// A place for a field's value.
pub data Slot { field: Text, width: Width, is_locked: Bool = false }

pub type Part = literal(Text) | slot(Slot)

// Writes a part as it would appear in a pattern.
pub Part is Shown {
  fn text(self) -> Text {
    match self {
      :literal(words) => words.replace(`{`, `{{`).replace(`}`, `}}`)
      :slot(slot) => "\{{slot.field}:{slot.width.name}{if slot.is_locked { "!" } else { "" }}}"
    }
  }
}

pub fn notation_of(parts: [Part]) -> Text { parts.map(part => part.text()).join("") }

// How many slots there are for a field.
pub spec fn times_shown(parts: [Part], field: Text) -> Int {
  parts.count(part => part is :slot(slot) and slot.field == field)
}
