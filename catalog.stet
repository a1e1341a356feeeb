// A set of patterns and joins to choose from. This file makes one, and its parts do the rest:
// - choosing says how a choice is made, and reasons explains it to the caller.
// - promises has `Catalog.choose`, with all that's proved of its result.
// - replay defines the rounds for those claims, and lemmas has the steps of their proof.
part catalog/choosing, catalog/reasons, catalog/promises, catalog/replay, catalog/lemmas

import ./choice { Choice, Contender, LimitedField, Mismatch, Reason, WideLock }
import ./closeness {
  can_cover, can_use, fits_exactly, is_closest, is_score_of, standing, exact_is_free,
}
import ./joining { Join, Piece, has_literal, has_slot, keeps_runs, times_in }
import ./notation { NotationError }
import ./parts {
  Part, Slot, Width, broken_limit, can_write, covers, has_run, in_widths, is_usable, locks_fit,
  shows_only, times_shown,
}
import ./pattern { Pattern }
import ./ranking { Penalties, Ranking, Scored }
import ./request { Request }
import ./round { Round, SpecRound, after_alike }
import ./trimming { Trimmed, keeps_all, shows_fallback, stand_in, stands_for, trim, trimmed_parts }

pub type Catalog {
  patterns: List<Pattern>,
  joins: List<Join>,
  separator: Text,
  penalties: Penalties,
}

// Reads the patterns and the joins, and fails at the first that has a mistake. In both lists, an
// earlier entry takes precedence. The separator goes between pieces that no join fits, and between
// those that one side of a join gathers.
pub fn Catalog.new(
  patterns: [Text],
  joins: [Text] = [],
  separator: Str = " ",
  penalties: Penalties = Penalties {},
) -> Catalog fails NotationError {
  // It's refused only if a pattern or a join can't be read.
  claim succeeds
    == ((every source in patterns { Pattern.parse(source) succeeds })
      and every source in joins { Join.parse(source) succeeds })

  // The catalog holds just what it was given, in the same order.
  claim if succeeds {
    result.patterns.size == patterns.size and every at, source in patterns {
      result.patterns[at].source == source and result.patterns[at] == Pattern.parse(source)
    }
  }

  claim if succeeds {
    result.joins.size == joins.size and every at, source in joins {
      result.joins[at].source == source and identical(result.joins[at], Join.parse(source))
    }
  }

  claim if succeeds {
    result.separator == separator and result.penalties == penalties
  }

  Catalog {
    patterns: patterns.map(source => Pattern.parse(source)),
    joins: joins.map(source => Join.parse(source)),
    separator,
    penalties,
  }
}
