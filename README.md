# fieldpatterns
Dates, addresses and citations need different wording depending on which parts are present. This is a Stet package that chooses the wording. You give it your patterns, the fields that you want and the fields that you have. It picks the closest pattern, adjusts its widths and attaches whatever is missing. It returns a sequence of literal text and slots for you to fill, with the reasons for its choice.

## Getting started
In your program's folder, run `stet add PATH/TO/THIS/FOLDER local/fieldpatterns`. Then put this example in src/main.stet, and run it with `stet run`. It asks for four fields of a date, but has only three.

```stet
import local/fieldpatterns { Catalog, Width }

fn main() {
  catalog = Catalog.new(
    [`{month:short} {day:numeric}, {year:numeric}`, `{month:short} {year:numeric}`],
    joins: [`{weekday}, {*}`],
  )

  requested = Map<Text, Width>.of_pairs([
    ("weekday", :long),
    ("year", :numeric),
    ("month", :long),
    ("day", :numeric),
  ])

  values = Map<Text, Text>.of_pairs([("weekday", "Fridays"), ("month", "May"), ("year", "2027")])
  choice = catalog.choose(requested, Set.of(values.keys()))

  Console.print(choice.render((field, _width) => values[field]))
  for reason in choice.reasons { Console.print("- {reason}") }
}
```
```text
Fridays, May 2027
- day was requested, but isn't available
- chose "{month:short} {year:numeric}" (1 field left over, penalty 101)
- adjusted month from short to long
- no pattern could show weekday, so it's a bare slot
- joined two pieces with "{weekday}, {*}"
```
The package chooses each field's width, and writing a value in that width is up to you. demo/main.stet shows how, for dates, addresses and citations. To see it, run `stet run demo/main.stet` in this folder.

| Call | What it does |
|-|-|
| `Catalog.new(patterns, joins, separator, penalties)` | It reads your patterns and joins, or fails with a `NotationError`. The last three arguments are optional. |
| `catalog.choose(requested, available, limits)` | It returns a `Choice`, for any request. The limits are optional. |
| `choice.parts` | This is the result, as a list of `:literal(text)` and `:slot(Slot { field, width, is_locked })`. |
| `choice.reasons` | These say what was chosen and why, and what was left out or changed. You can print them, or match on the cases in choice.stet. |
| `choice.render(value_of)` | It fills the slots by calling `value_of(field, width)`, and escapes nothing. |
| `choice.text()` | It writes the parts in the notation of patterns. A requested name that no pattern can hold is percent-encoded after a `!`, as in `{!dc%3Atitle:long}`, and that text is refused as a pattern. |

A program that says `must not panic`, `must terminate` or both can use the package, and be released.

## Patterns and joins
A **pattern** is text with slots, such as `{hour:numeric}:{minute:padded!}`. The fields' names are yours, and a pattern may have each once. A `!` locks a width. Write `{{` and `}}` for literal braces. A pattern with no slots, such as `undated`, is used when there's nothing to show.

The **widths** are `numeric`, `padded`, `narrow`, `short` and `long`, in that order, as in 1, 01, J, Jan and January. The first two are numbers and the rest are words.

A **join** is text with two sides, such as `{month|day|year} at {hour|minute}`. It puts two **pieces** together, when no one pattern has all the fields. A piece is a pattern that was chosen, or a *bare slot* for a field that no pattern can show. A piece fits a side that lists all of its fields, and any piece fits `{*}`. A join is used only if each side has a piece of its own. What it makes is one piece, in the place of the earliest that went into it.

- **If both sides list fields and share none,** each side gathers every piece that fits it, so the join is used once at most. A side's pieces go in the order that it lists their fields, with the separator between them, so a bare month and day give "January 8 at 9:05". A piece of several fields goes by whichever is listed first, and is never split or reordered. A name that's listed twice counts at its first place.
- **With `{*}` on either side, or a field on both,** each side takes one piece, and the join is repeated for as long as two fit. So `{*}, {*}` gives "A, B, C".

An inner join such as `{month}/{day}` belongs before the join that would gather its pieces. After it, they're already part of a larger piece.

## How it chooses
The *wanted* fields are those that are both requested and available. The package places them in rounds, and each round chooses one pattern for the fields that are still to be placed.

1. A pattern is passed over if it has a field that isn't still to be placed. [Optional sections](#optional-sections) let it drop such a field instead, and [limits](#limits) can rule out other patterns.
2. An *exact* pattern, which has all those fields in the requested widths, comes first. Then comes a *near* one, which has them all in other widths, and then one that has only some. Within each kind, the lowest penalty wins.
3. A tie goes to the pattern that leaves fewer fields over, and then to the one with fewer mismatched widths. It goes next to one that shows a section's fallback, then to one that dropped no section, and last to the first listed.
4. The winner's slots take the requested widths, apart from those that it locks.
5. Fields that it left over go to the next round, and each winner makes another piece. A field that no pattern can show becomes a bare slot. A winner is never taken back to suit the leftovers, so list a pattern for any combination whose wording matters.
6. Each join, in the order listed, is used as described above. Pieces that remain are put one after another with the separator, which is a space by default. They keep the order in which they were chosen, with bare slots last in the order requested. If the separator was used there or within a side, the last reason says so, even if the separator is empty.

A pattern's penalty is the sum of these charges, which you can change by passing your own `Penalties`.

| `Penalties` | Default | Charged |
|-|-:|-|
| `width_step` | 1 | for each step between a slot's width and the requested one |
| `number_word` | 20 | if one of those is a number and the other a word |
| `locked` | 10 | if they differ and the slot is locked |
| `left_over` | 100 | for each field that the pattern leaves over |

## Optional sections
A pattern is passed over if a field of it is missing, unless that field is in a **section**. `{[}` opens a section and `{]}` closes it. It may end with `{|}` and plain text, its **fallback**.

```text
{family:long}{[}, {given:narrow!}{]}{[} ({year:numeric}){|} (n.d.){]}.{[} {title:long}.{]}
```
| Fields | Result |
|-|-|
| All four | Okafor, A. (1998). Tide Tables. |
| No given name | Okafor (1998). Tide Tables. |
| The year is requested, but missing | Okafor, A. (n.d.). Tide Tables. |
| Only family and title are requested | Okafor. Tide Tables. |

Sections nest to any depth, as in `{hour:numeric}{[}:{minute:padded!}{[}:{second:padded!}{]}{]}`. A section's *own* slots are those outside its inner sections, and it needs at least one. A field may still appear only once in the whole pattern. A fallback can't be empty, or hold a slot or a mark. Spaces may surround a mark inside its braces, plain brackets are text, and joins have no sections.

In each round, every pattern is *trimmed* afresh by the rules below, and then competes as if you had written it that way. One that has no slots left is used only when there's nothing to show. A join takes a trimmed pattern as one piece, by the fields that it kept.

- **A section is kept** if all its own fields are still to be placed, and any section around it is kept. Otherwise it's dropped whole, with its text and its inner sections. A dropped slot's width and lock have no effect, and if its field is still to be placed, it's left over like any other.
- **A fallback is shown** in place of a dropped section that's inside no other dropped one, if at least one of its fields was requested, none is both requested and available, and no earlier fallback stands for any. Fields of its inner sections count. So "n.d." isn't shown for a year that you didn't request, or that appears elsewhere.
- **A fallback is shown once.** When a chosen pattern shows one, it *stands for* the requested fields of its section, those of inner sections too. If a later pattern drops a section that has any of them, itself or in an inner section, it doesn't show that section's fallback. So two patterns give "Okafor (n.d.). Tide Tables."
- **Each outermost dropped section has a reason,** such as `dropped a section that needs month, year`, which ends `, and used its fallback` if it did. To match on it, write `:dropped(DroppedSection { needs, used_fallback })`.

### Where to put punctuation
Text outside a section always stays, and nothing tidies it afterward. So put each comma, space and bracket in the section of the field that it comes with.

| When | Write | And not | Which can give |
|-|-|-|-|
| The optional field comes later | `{family:long}{[}, {given:narrow}{]}` | `{family:long}, {[}{given:narrow}{]}` | "Okafor, " |
| It comes first | `{[}{given:narrow} {]}{family:long}` | `{[}{given:narrow}{]} {family:long}` | " Okafor" |
| It's in brackets | `{title:long}{[} ({year:numeric}){]}` | `{title:long} ({[}{year:numeric}{]})` | "Tide Tables ()" |
| Both are optional | `{[}{title:long}{[}, {year:numeric}{]}{]}` | `{[}{title:long}{]}{[}, {year:numeric}{]}` | ", 1998" |

In the last, a year with no title is left over, for another pattern or a bare slot. A fallback replaces all of its section, so give it its own space and brackets, as in `{[} ({year:numeric}){|} (n.d.){]}`. The package doesn't see values, so one that ends in a full stop still gets the pattern's too, as in "Okafor, A.. Tide Tables."

## Limits
Some records hold only an initial for a given name, or a number for a month. Give such a field a **limit**, which is the widest width that you can write it in. You have to be able to write every width before that one too. You're never asked for a wider one.

```stet
import local/fieldpatterns { Catalog, Width }

fn main() {
  catalog = Catalog.new([`{given:long} {family:long}`, `{family:long}, {given:narrow}`])
  requested = Map<Text, Width>.of_pairs([("given", :long), ("family", :long)])
  values = Map<Text, Text>.of_pairs([("given", "A."), ("family", "Okafor")])
  limits = Map<Text, Width>.of_pairs([("given", :narrow)])
  choice = catalog.choose(requested, Set.of(values.keys()), limits)

  Console.print(choice.render((field, _width) => values[field]))
  for reason in choice.reasons { Console.print("- {reason}") }
}
```
```text
Okafor, A.
- given was requested as long, but is only available up to narrow
- chose "{family:long}, {given:narrow}" (exact)
- the runner-up was "{given:long} {family:long}" (near, penalty 2)
```
- **A field that's requested wider than its limit counts as requested at its limit,** for exactness, penalties, adjusting, bare slots and the reasons about widths. That's what "the requested width" means throughout this page.
- **Each such field has a reason.** These come in the order requested, right after those about unavailable fields. To match on one, write `:limited(LimitedField { field, requested, limit })`.
- **A pattern that locks a field wider than its limit is passed over,** since a lock is never altered. That goes for a lock in a section that's kept too, as a limit never drops a section. So beside `{given:long!} {family:long}`, list a pattern that suits an initial.
- **Each such pattern has a reason,** like `passed over "{given:long!} {family:long}", as it locks given wider than narrow`, if it has only wanted fields once it's trimmed for all of them. That names its first such slot, and is given whatever is chosen, even that pattern itself in a later round. These come in the order listed, right after the reasons about limits. To match on one, write `:passed_over(WideLock { source, field, limit })`.
- **A limit doesn't make a field requested or available,** and it's ignored for a field that isn't both.

## Speed
The time can grow as the number of fields times the size of the catalog, and as the square of the number of fields. So limit the size of requests and catalogs that come from strangers. These times are rough, and depend on the machine.

| Catalog | Fields | Time to choose |
|-|-:|-:|
| 10,000 patterns | 6 | under 1 ms |
| 10,000 patterns | 1,000 | 0.15 s |
| 10,000 patterns, each with a section | 1,000 | 1 s |
| One pattern with 200,000 sections, nested or side by side | 5,000 | 0.1 s |
| One join that gathers every field | 1,000,000 | 1 s |
| One join that lists every field, and is used once for each | 16,000 | 6 s |

The last also took 3 GB of memory, because each reason holds its own copy of the text that it quotes.

## What's proved
Stet's prover checks the rules in this section for every input, and not just for examples.

**Choosing** keeps these rules for every catalog, request and set of limits. They are the claims on `Catalog.choose`, in catalog/promises.stet. In them, each pattern has been trimmed for the fields that are still to be placed.
- Each field that is requested and available has exactly one slot, and no other field has any.
- No slot, locked or not, is wider than its field's limit.
- If a pattern is exact, an exact one is returned unchanged, whatever the penalties. Of several, it's the first listed that shows a fallback, or else the first that dropped no section, or else the first.
- If a pattern has all the wanted fields and no others, and no lock that's wider than a limit, the result is the closest such pattern, with nothing attached.
- Each chosen pattern is the closest for the fields that were still left, by the penalties and tie-breaks above (closeness.stet). A field is left bare only when no pattern can be used for what's left.
- The `chose` reasons name exactly those patterns, in order, each with its text and its true score.
- Each chosen pattern is in the result unbroken, with its literals and slots in the order that you wrote them. Its locked slots are unaltered, and every other slot has the requested width.
- No text is made up: each literal matches one in a chosen pattern, one in a join that the reasons name, or the separator.
- No two of the chosen patterns show fallbacks that stand for the same field.
- The `passed_over` reasons name just the patterns that only a lock rules out when they're trimmed for all the wanted fields, in the order listed. That this covers every later round too is only tested.

**Trimming** keeps these rules for every pattern that has been read, and every request. They are the claims on `trim`, and one on `Catalog.choose`.
- A literal or a slot is kept just when every section around it has all its own fields still to be placed, and what's kept stays in order.
- Nothing is added but the fallbacks of outermost dropped sections, each in its section's place, and just when "Optional sections" says to show it.
- No section gives way to its fallback if the result shows any of its fields.

**One join** keeps these rules for every list of pieces. They are the claims on `Join.apply`.
- It's used just when each side has a piece of its own that fits. Deciding whether a piece fits is only tested.
- If its sides list fields and share none, it's used once at most. Each side then holds every piece that fitted it, unbroken, and no piece that fits is left outside.

**A new catalog** keeps these rules. They are the claims on `Catalog.new`, `Pattern.parse` and `tokens`.
- It holds the patterns and joins that you gave, in your order, with your separator and penalties. It fails just when one of those patterns or joins is refused. Which ones are refused is only tested.
- If a pattern is accepted, its literals, fields, widths and locks are those that its text spells outside its marks and fallbacks, in order. It has one section for each `{[}`, and they nest properly. Reading where each begins and ends, and its fallback, is only tested, and all that's proved about sections relies on that reading.

**Nothing in the package panics or loops forever,** whatever the texts, the request, the limits and the penalties are. That leaves out running out of memory, and your own `value_of`. A score's `penalty` is an `i128`, so that no sum can overflow.

## What's only tested
tests/generated.tests compares the package with a plain model, on generated catalogs and requests. That is how these are checked:
- A piece fits just the sides that it should, each join gets its turn in order, and a join that doesn't gather takes the right pieces.
- The pieces are in the right order, within a side and in the result, and the separator is in the right places.
- A join's literals and the separator appear as often as they should, and no literal is repeated.
- Where each section begins and ends, and its fallback, are read correctly from a pattern's text.
- A `passed_over` reason names the right field and limit.
- The reasons are in the right order, and those other than `chose` and `passed_over` are right. That includes the limited fields, the runner-up and the dropped sections.

These are tested by examples, and most by generated text too:
- A text with a mistake is refused, and the error names the right mistake.
- A join's sides and literals are read correctly from its text.
- The default penalties and separator are those given above.
- `render` and `text` write the parts correctly, and the reasons and errors are worded as they should be.

test/strict.sh adds the package to a new program, and releases that with `must not panic`, `must terminate` and both. test/readme.sh runs the programs on this page, and test/large.stet times some very large catalogs.

## Working on the package
Run `stet prove` to check the proofs, and `stet test --scripts` to run the tests. To read the code, start at catalog/choosing.stet, which shows how a choice is made. NOTES.md has the rules that a change must keep.
