# Notes

## Rules that must always hold
In these, a pattern is what's left of it once it's trimmed for the fields that are still to be placed. A field that I request wider than its limit counts as requested at its limit, and a pattern that locks one wider than its limit is passed over.

1. Every field that I request and have appears exactly once, and no slot refers to any other.
2. I get the closest pattern by my penalties, and patterns are composed only when none covers everything. If one is exact, I get an exact one with nothing adjusted or attached, whatever the penalties are.
3. A width that a pattern locks is never altered, and every other slot has the width that I requested. No slot is wider than its field's limit.
4. A pattern that is used keeps its wording: its literals and slots stay together, in their order.
5. A section is kept or dropped whole. It's kept just when its own fields are all still to be placed, and any section around it is kept.
6. A fallback never appears in a result that shows any of its section's fields, or when I requested none of them. No two fallbacks in one result stand for the same field.
7. When a join whose sides list fields and share none is used, no piece that fits a side is left outside that side.
8. The reasons name each requested field that I don't have, each pattern that only a lock wider than a limit rules out, every pattern that was used, each outermost section that it dropped, and each use of a join.
9. No pattern, request or penalty makes the package panic or loop forever, however deep its sections nest. A program that says `must not panic`, `must terminate` or both can make a catalog, choose from it, and be released.

## Other rules
- A field's name is compared exactly, apart from spaces of any script around it in a pattern or a join. There it can't be empty, or hold a brace or any of `:|*!`.
- Fields aren't declared, so a misspelled one isn't refused. In a request, it shows in the reasons as unavailable, or as having no pattern. In a pattern, it counts as a field that wasn't requested. In a join or a limit, it matches nothing, and no reason points it out.
- A requested name that no pattern can hold, such as `dc:title`, gets a bare slot and isn't refused.
- There's no limit on the size of a request or a catalog.
- A mark is alone in its braces, apart from spaces of any script. So `{[:long}` is a slot for a field named `[`, and in a join `{[}` is a side that lists it.
- A fallback of only spaces isn't empty.
- If a pattern has several mistakes, one with its braces is reported first, and otherwise the first that's met from the left. A section's lack of a slot, and then an empty fallback, are met at its `{]}`.
- A fallback that's left out because another stands for one of its fields doesn't stand for the rest, so a later pattern can show one for those.
- In the tie-break it doesn't matter how many fallbacks a pattern shows, or how many sections it dropped.
- A lock belongs to its pattern. If that pattern isn't chosen, the lock has no effect on the parts.
- A pattern that's passed over for a lock isn't a runner-up either. If it's listed twice, it has that reason twice.
- A limit goes by the order of the widths alone, so a month that's limited to narrow can still be asked for as a number.
- An unlocked slot is adjusted even from a number to a word, so `{month:numeric}/{day:numeric}` can give January/8 if nothing is closer. A lock prevents that.
- If several pairs fit a join that takes one piece for each side, the earliest piece that can be its left side is used, with the earliest other piece that fits its right.
- A join's reason reads "joined two pieces", however many each side gathered. The separator's reads "where no join fitted", within a side too.
- A literal in a result is never empty, but two may be next to each other, as where a mark stood between them.
- With nothing to show, and no pattern that's left without slots, the result has no parts. A pattern that's trimmed to nothing at all can be chosen then, and gives no parts either. One that's trimmed to just a fallback beats a pattern with no slots, such as `undated`.
