// What a catalog chose, and why.
import ./parts { Part, Width }
import ./ranking { Candidate }

pub data Choice { parts: List<Part>, reasons: List<Reason> }

// Each `chose` is followed by the reasons that concern that pattern. Their Text is a field's name,
// apart from `joined`, which holds the join as it was written.
pub type Reason =
  | unavailable(Text)
  | chose(Contender)
  | runner_up(Contender)
  | adjusted(Mismatch)
  | kept_locked(Mismatch)
  | no_pattern(Text)
  | joined(Text)
  | separated

// A pattern as it was written, and how it scored against the fields that were still to be placed.
pub data Contender { source: Text, score: Candidate }

// A slot whose width in its pattern isn't the requested one.
pub data Mismatch { field: Text, written: Width, requested: Width }

// Writes the parts in the notation of patterns.
pub Choice is Shown {
  fn text(self) -> Text { parts.notation_of(@parts) }
}
