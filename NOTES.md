# Notes

## Open questions
- **May a pattern show a field that is available but wasn't requested?** The spec only rules out absent fields. Here it may not, since a caller who leaves out the street of an address doesn't expect to see it. Such a pattern is passed over, and never trimmed, as nothing says which of its words belong to the field.
- **Is a pattern still in the running when it locks a width other than the requested one?** Here it is, at a penalty, and the reasons say that the lock held.
- **Can a cheap composition beat a costly pattern that covers everything?** Here it can't, because the spec composes only "when none covers everything".

## Rules that must always hold
1. Every field that I request and have appears exactly once.
2. No slot refers to a field that I don't have, or didn't request.
3. If one of my patterns is exact, I get it as I wrote it, whatever the penalties are.
4. A width that a pattern locks is never altered.
5. Every other slot has the width that I requested.
6. Patterns are composed only when none covers everything, and I get the closest one by my penalties.
