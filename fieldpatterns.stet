// Chooses the best display pattern for the fields that a caller wants and has.

pub module

import ./notation
import ./parts

pub type Width = parts.Width
pub type Slot = parts.Slot
pub type Part = parts.Part
pub type NotationError = notation.NotationError
pub type Mistake = notation.Mistake
