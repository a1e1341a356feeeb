import ./request { Request }

const free = Penalties { width_step: 0, number_word: 0, locked: 0, left_over: 0 }

data Scores { best: Candidate, runner_up: Candidate? }

// Ranks the patterns for a long month and a numeric day.
fn ranked(sources: [Str], penalties: Penalties = Penalties {}) -> Scores? {
  wanted = Map<Text, Width>.of_pairs([("month", :long), ("day", :numeric)])
  available = Set.of(wanted.keys())
  limits = Map<Text, Width>()
  request = Request { requested: wanted, available, limits }
  patterns = sources.map(source => Pattern.parse(source))
  ranking = try rank(patterns, Round { request, unplaced: wanted }, penalties)
  Scores { best: ranking.best.score, runner_up: ranking.runner_up?.score }
}

fn winner(sources: [Str], penalties: Penalties = Penalties {}) -> Int? {
  (try ranked(sources, penalties)).best.pattern
}

fn penalty_of(source: Str) -> i128? { (try ranked([source])).best.penalty }

test "each mismatch adds its penalty" {
  expect penalty_of(`{month:long!} {day:numeric}`) == 0
  expect penalty_of(`{month:short} {day:numeric}`) == 1
  expect penalty_of(`{month:narrow} {day:padded}`) == 3
  expect penalty_of(`{month:short!} {day:numeric}`) == 11
  expect penalty_of(`{month:numeric}/{day:numeric}`) == 24
  expect penalty_of(`{month:short}`) == 101
}

test "an exact pattern wins whatever the penalties" (penalties: Penalties) {
  sources = [`{month:long}`, `{month:short} {day:numeric}`, `{day:numeric} {month:long}`]
  expect winner(sources, penalties) == 2
}

test "a pattern that covers everything beats one that doesn't" (penalties: Penalties) {
  expect winner([`{month:long}`, `{month:numeric!}/{day:long!}`], penalties) == 1
}

test "the penalties decide between near patterns" {
  sources = [`{month:short!} {day:numeric}`, `{month:narrow} {day:numeric}`]
  expect winner(sources) == 1
  expect winner(sources, Penalties { locked: 0 }) == 0
}

test "a tie goes to fewer mismatches, and then to the first listed" {
  expect winner([`{month:short} {day:padded}`, `{month:narrow} {day:numeric}`]) == 1
  expect winner([`{month:short} {day:numeric}`, `{day:padded} {month:long}`], free) == 0
}

test "dropping no section breaks a tie, after mismatches and before the order listed" {
  dropping = `{month:short} {day:numeric}{[}, {year:numeric}{]}`
  expect winner([dropping, `{month:short}{[} {day:numeric}{]}`], free) == 1
  expect winner([dropping, `{month:short} {day:padded}`], free) == 0
  expect winner([dropping + `{[} {era:long}{]}`, dropping], free) == 0
}

test "a pattern with an unwanted field, or with no field, is passed over" {
  expect ranked([`{month:long} {day:numeric}, {year:numeric}`, "undated"]) is none
  expect ranked([]) is none
}

test "the runner-up is found wherever it is listed" {
  sources = [`{month:long} {day:numeric}`, `{month:short} {day:numeric}`, `{month:long}`]
  order = each([0, 1, 2], [0, 2, 1], [1, 0, 2], [1, 2, 0], [2, 0, 1], [2, 1, 0])
  expect ranked(order.map(at => sources[at])) is some(ranking)
    and order[ranking.best.pattern] == 0
    and ranking.runner_up is some(second)
    and order[second.pattern] == 1
}

test "the largest penalties add up" {
  most = u32.max_value()
  penalties = Penalties { width_step: most, number_word: most, locked: most, left_over: most }
  expect ranked([`{month:numeric!}`], penalties)?.best.penalty == 7 * Int(most)
}
