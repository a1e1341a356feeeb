# Reviews

## 2027-01-08, at a046538

### Bug: a program that says `must terminate` can't be released with this package
- **Input:** Run `stet new app tool`, remove its sample rules and tests, and add this package with `stet add`. Make src/main.stet the line `must terminate` and then README.md's first example. Run `stet accept` and `stet release`.
- **Right answer:** It's released. README.md said, under "What's proved", "A program that says `must terminate` can use the package."
- **What it did:** It built no release, and printed:
  ```text
  deps/local.fieldpatterns/catalog.stet:215:3: error: may-not-terminate: Can't prove that this loop ends. This is in package `local/fieldpatterns`. Its author needs to fix it. The program has `must terminate`, so a release rejects it.
  ```
- It does the same with an empty cache, and with the package as it was before limits (3b6ee1f) and before sections (e56b3b5). Without that line the program is released, and `stet prove deps` passes with it. No call was seen to hang. README.md now warns of this, and that sentence should change back once it's mended.

### What was tried
All of it was through a separate program that added the package. No wrong parts, wrong reasons or panics were found.
- 100,000 generated catalogs and requests, against a model written afresh in Python. They had nested sections, fallbacks, locks, limits, both kinds of join, ties, penalties of 0 and the largest u32, doubled braces, and names and spaces in several scripts. About a tenth had a mistake and were refused by both. The rest agreed on `text`, `render` and every reason's wording.
- README.md's two examples, matching on reasons, printing errors, and requested names that no pattern can hold.
- Sections a million deep, a million patterns, a million limits and 40 MB of braces, each in about a second or less. One pattern of 40,000 fields took 4 s, and the join `({*}, {*})` on as many took 9 s. That's the square growth that README.md warns of.

### For the owner to decide
These follow README.md and NOTES.md, so they aren't counted as bugs, but each could hurt a user.
1. **One lock that's wider than a limit loses all of a pattern's wording, and no reason says why.** This is the two open questions in NOTES.md. Take `{family:long}{[}, {given:long!}{]}{[} ({year:numeric}){|} (n.d.){]}.{[} {title:long}.{]}`, with all four requested and no year. With no given name it reads "Okafor (n.d.). Tide Tables." With an initial, limited to narrow, it's three bare slots: "Okafor A. Tide Tables". So having more gives a worse citation. The reasons say "no pattern could show family", and never mention the lock.
2. **A limit can put a number in wording that was written for a word.** With month requested long and limited to numeric, `{month:long} {day:numeric}, {year:numeric}` gives "1 8, 2027". The reasons do report it. Locking the month doesn't help, since that gives three bare slots. It takes a numeric pattern with all three fields.
3. **A fallback can be shown twice.** `{family:long}{[} ({year:numeric}){|} (n.d.){]}.`, and the same with title for family, give "Okafor (n.d.). Tide Tables (n.d.)." when the year is missing. With a year, it's shown once.

## 2027-01-08, a second review, at b5ddf3d

### Bug: a program that says `must not panic` can't be released if it calls `choose`
- **Input:** Run `stet new app tool`, remove its sample rules and tests, and add this package with `stet add`. Make src/main.stet this, and run `stet accept` and `stet release`.
  ```stet
  must not panic

  import local/fieldpatterns { Catalog, Width }

  fn main() {
    catalog = Catalog.new([`{month:short} {year:numeric}`])
    requested = Map<Text, Width>.of_pairs([("month", :long), ("year", :numeric)])
    Console.print(catalog.choose(requested, Set.of(requested.keys())).text())
  }
  ```
- **Right answer:** It's released, and prints `{month:long} {year:numeric}`. SPEC.md asks for a package that other programs import, and README.md says that it's proved that "Nothing in the package panics". It doesn't mention callers that say `must not panic`, but they're the ones that rely on that most, and this one has nothing of its own that can panic.
- **What it did:** It built no release, and printed:
  ```text
  src/main.stet:8:25: error: unproved: `choose` may panic, and `must not panic` covers everything that this code calls. It reaches an unproved guard at deps/local.fieldpatterns/catalog.stet:238, and 3 other places that may panic.
  ```
- It does the same with an empty cache, after `stet prove deps` has passed, and with the package as it was before limits (3b6ee1f) and before sections (e56b3b5). It's released without that line, with `must only panic explicitly` in its place, or if it only calls `Catalog.new`. A `must not panic` caller of a small trial package, whose guard also needed a claim, was released too.
- No call was seen to panic. This is like the `must terminate` bug above, which is still open, but README.md doesn't warn of this one.

### What was tried
All of it was through callers that aren't committed. No wrong parts, wrong reasons or panics were found.
- NOTES.md's rules 13 and 15, against the old code itself: 50,000 generated cases each against builds of e56b3b5 and 3b6ee1f.
- Changes that should make no difference, on 50,000 cases each: limits of `long`, limits on unwanted fields, extra or reordered available fields, and every pattern and join listed twice. Each result's `text`, fed back as the first pattern, was exact and came out the same.
- A caller built as JavaScript and as Wasm. Both agreed with the native build on 20,000 cases with limits, mistakes and names in several scripts, and took sections 100,000 deep.
- A catalog that's a constant, that's copied, or that 64 tasks share, and a `value_of` that fails, prints or calls `render` again. A million rounds of making a catalog, choosing and being refused used no more memory than a thousand.
- Fourteen shapes of large input, each doubled twice, such as 400,000 tied patterns, unused joins or fallbacks. None grew faster than README.md says, and the slowest took 2 s.

### For the owner to decide
These aren't counted as bugs, but each could hurt a user.
1. **A misspelled field in a join or a limit is named in no reason.** NOTES.md says that a misspelled field "shows in the reasons as unavailable, or as having no pattern", which isn't so for these. With patterns for the date and the time, the join `{mnoth|day} at {hour|minute}` gives "January 8 9:05", and the only hint is "used the separator where no join fitted". A limit on `Given` is ignored, as the ticket asks, so `given` is asked for as long.
2. **An invisible character in a slot makes it another field.** Put a right-to-left mark (U+200F), as a translator's editor might, just before `year` in `{family:long}{[} ({year:numeric}){|} (n.d.){]}.` It's accepted, and gives "Okafor. 1998", with a reason that looks like "dropped a section that needs year" although there is one. NOTES.md does say that names are compared exactly.
3. **A plainer pattern hides a fallback, even if it's listed later.** With that pattern, less the mark, and then `{family:long}.`, a year that's requested and missing gives "Okafor." and not "Okafor (n.d.).". That's the tie-break in NOTES.md, where showing a fallback counts as dropping a section.
