// Chooses the best display pattern for the fields that a caller wants and has. Make a Catalog from
// your patterns, and call its `choose`.

pub module

// No pattern, request or penalty may crash or hang a caller. This covers every module below. A
// strict caller is one that has either of these lines too. Its release has to show them again, so
// no guard or loop may need a long claim, and no `pub` function may have a `proved require`.
// test/strict.sh checks that.
must not panic
must terminate

import ./catalog
import ./choice
import ./notation
import ./parts
import ./ranking
import ./trimming

pub type Catalog = catalog.Catalog
pub type Penalties = ranking.Penalties
pub type NotationError = notation.NotationError
pub type Mistake = notation.Mistake

pub type Choice = choice.Choice
pub type Part = parts.Part
pub type Slot = parts.Slot
pub type Width = parts.Width

pub type Reason = choice.Reason
pub type LimitedField = choice.LimitedField
pub type WideLock = choice.WideLock
pub type Contender = choice.Contender
pub type Candidate = ranking.Candidate
pub type Fit = ranking.Fit
pub type DroppedSection = trimming.DroppedSection
pub type Mismatch = choice.Mismatch
