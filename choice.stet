// What a catalog chose, and why.
import ./parts { Part, Width }
import ./ranking { Candidate }
import ./trimming { DroppedSection }

pub data Choice { parts: List<Part>, reasons: List<Reason> }

// A runner-up, a dropped section or a mismatch belongs to the `chose` before it. `unavailable` and
// `no_pattern` hold a field's name, and `joined` holds the join as it was written.
pub type Reason =
  | unavailable(Text)
  | limited(LimitedField)
  | passed_over(WideLock)
  | chose(Contender)
  | runner_up(Contender)
  | dropped(DroppedSection)
  | adjusted(Mismatch)
  | kept_locked(Mismatch)
  | no_pattern(Text)
  | joined(Text)
  | separated

// A field that was requested wider than its limit, and so is treated as requested at its limit.
pub data LimitedField { field: Text, requested: Width, limit: Width }

// A pattern as it was written, and the first field that it locks wider than that field's limit.
pub data WideLock { source: Text, field: Text, limit: Width }

// A pattern as it was written, and how it scored against the fields that were still to be placed.
pub data Contender { source: Text, score: Candidate }

// A slot whose width in its pattern isn't the requested one.
pub data Mismatch { field: Text, written: Width, requested: Width }

// Writes the parts in the notation of patterns.
pub Choice is Shown {
  fn text(self) -> Text { parts.notation_of(@parts) }
}

// Fills each slot with what `value_of` returns for its field and its width.
pub fn Choice.render<E>(self, value_of: fn(Str, Width) -> Text fails E) -> Text fails E {
  var rendered: Text = ""
  for part in @parts {
    match part {
      :literal(words) => rendered.add(words)
      :slot(slot) => rendered.add(value_of(slot.field, slot.width))
    }
  }

  rendered
}

pub Reason is Shown {
  fn text(self) -> Text {
    match self {
      :unavailable(field) => "{field} was requested, but isn't available"
      :limited(LimitedField { field, requested, limit }) =>
        "{field} was requested as {requested.name}, but is only available up to {limit.name}"
      :passed_over(WideLock { source, field, limit }) =>
        "passed over \"{source}\", as it locks {field} wider than {limit.name}"
      :chose(contender) => "chose {contender.describe()}"
      :runner_up(contender) => "the runner-up was {contender.describe()}"
      :dropped(section) => {
        ending = if section.used_fallback { ", and used its fallback" } else { "" }
        "dropped a section that needs {section.needs.join(", ")}{ending}"
      }
      :adjusted(slot) => "adjusted {slot.field} from {slot.written.name} to {slot.requested.name}"
      :kept_locked(slot) =>
        "{slot.field} is locked as {slot.written.name}, so isn't {slot.requested.name}"
      :no_pattern(field) => "no pattern could show {field}, so it's a bare slot"
      :joined(source) => "joined two pieces with \"{source}\""
      :separated => "used the separator where no join fitted"
    }
  }
}

fn Contender.describe(self) -> Text {
  fit: Text = match @score.fit {
    :exact => "exact"
    :near => "near, penalty {@score.penalty}"
    :partial =>
      "{@score.left_over.with_noun("field", "fields")} left over, penalty {@score.penalty}"
  }

  "\"{@source}\" ({fit})"
}
