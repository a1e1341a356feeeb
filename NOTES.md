# Notes

## Open questions
- **Should a join order one side's pieces when its other side has none?** Here it does nothing. So with `{month|day|year} at {hour|minute}`, a request for a bare year and day gives "8 2027 at 9" if there's an hour, and "2027 8" if there isn't. Requesting the fields in the order of display avoids that, as does a join such as `{day}, {year}`.

## Rules that must always hold
1. Every field that I request and have appears exactly once.
2. No slot refers to a field that I don't have, or didn't request.
3. If one of my patterns is exact, I get it as I wrote it, whatever the penalties are.
4. A width that a pattern locks is never altered.
5. Every other slot has the width that I requested.
6. Patterns are composed only when none covers everything, and I get the closest one by my penalties.
7. A pattern that is used keeps its wording: its literals and slots stay together, in their order.
8. The reasons name every pattern that was used, each use of a join, and each requested field that I don't have.
9. When a join whose sides list fields and share none is used, no piece that fits a side is left outside that side.
10. No pattern, request or penalty makes the package panic or loop forever.

## Other rules
- A field's name is compared exactly, apart from spaces of any script around it in a pattern or a join. There it can't be empty, or hold a brace or any of `:|*!`.
- Fields aren't declared, so a misspelled one isn't refused. It shows in the reasons as unavailable, or as having no pattern.
- A requested name that no pattern can hold, such as `dc:title`, gets a bare slot and isn't refused.
- There's no limit on the size of a request or a catalog.
- A lock belongs to its pattern. If that pattern isn't chosen, the lock has no effect.
- An unlocked slot is adjusted even from a number to a word, so `{month:numeric}/{day:numeric}` can give January/8 if nothing is closer. A lock prevents that.
- If several pairs fit a join that takes one piece for each side, the earliest piece that can be its left side is used, with the earliest other piece that fits its right.
- A join's reason reads "joined two pieces", however many each side gathered. The separator's reads "where no join fitted", within a side too.
- A literal in a result is never empty, but two may be next to each other.
- With nothing to show, and no pattern without slots, the result has no parts.
