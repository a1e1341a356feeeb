# Reviews

## 2027-01-08, at a046538

### Bug: a program that says `must terminate` can't be released with this package
- **Input:** Run `stet new app tool`, remove its sample rules and tests, and add this package with `stet add`. Make src/main.stet the line `must terminate` and then README.md's first example. Run `stet accept` and `stet release`.
- **Right answer:** It's released. README.md said, under "What's proved", "A program that says `must terminate` can use the package."
- **What it did:** It built no release, and printed:
  ```text
  deps/local.fieldpatterns/catalog.stet:215:3: error: may-not-terminate: Can't prove that this loop ends. This is in package `local/fieldpatterns`. Its author needs to fix it. The program has `must terminate`, so a release rejects it.
  ```
- It does the same with an empty cache, and with the package as it was before limits (3b6ee1f) and before sections (e56b3b5). Without that line the program is released, and `stet prove deps` passes with it. No call was seen to hang. README.md now warns of this, and that sentence should change back once it's mended.

### What was tried
All of it was through a separate program that added the package. No wrong parts, wrong reasons or panics were found.
- 100,000 generated catalogs and requests, against a model written afresh in Python. They had nested sections, fallbacks, locks, limits, both kinds of join, ties, penalties of 0 and the largest u32, doubled braces, and names and spaces in several scripts. About a tenth had a mistake and were refused by both. The rest agreed on `text`, `render` and every reason's wording.
- README.md's two examples, matching on reasons, printing errors, and requested names that no pattern can hold.
- Sections a million deep, a million patterns, a million limits and 40 MB of braces, each in about a second or less. One pattern of 40,000 fields took 4 s, and the join `({*}, {*})` on as many took 9 s. That's the square growth that README.md warns of.

### For the owner to decide
These follow README.md and NOTES.md, so they aren't counted as bugs, but each could hurt a user.
1. **One lock that's wider than a limit loses all of a pattern's wording, and no reason says why.** This is the two open questions in NOTES.md. Take `{family:long}{[}, {given:long!}{]}{[} ({year:numeric}){|} (n.d.){]}.{[} {title:long}.{]}`, with all four requested and no year. With no given name it reads "Okafor (n.d.). Tide Tables." With an initial, limited to narrow, it's three bare slots: "Okafor A. Tide Tables". So having more gives a worse citation. The reasons say "no pattern could show family", and never mention the lock.
2. **A limit can put a number in wording that was written for a word.** With month requested long and limited to numeric, `{month:long} {day:numeric}, {year:numeric}` gives "1 8, 2027". The reasons do report it. Locking the month doesn't help, since that gives three bare slots. It takes a numeric pattern with all three fields.
3. **A fallback can be shown twice.** `{family:long}{[} ({year:numeric}){|} (n.d.){]}.`, and the same with title for family, give "Okafor (n.d.). Tide Tables (n.d.)." when the year is missing. With a year, it's shown once.
