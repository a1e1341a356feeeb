import ./notation { Mistake }

fn mistake_in(source: Str) -> Mistake? {
  _ = Pattern.parse(source) catch e {
    expect e.source == source
    return e.mistake
  }

  none
}

test "a pattern is read as literals and slots" {
  expect Pattern.parse(`{hour:numeric} h {minute:padded!}`).parts == [
    :slot(Slot { field: "hour", width: :numeric }),
    :literal(" h "),
    :slot(Slot { field: "minute", width: :padded, is_locked: true }),
  ]
}

test "names and literals may be in any script" {
  expect Pattern.parse(`{年:numeric}年`).parts
    == [:slot(Slot { field: "年", width: :numeric }), :literal("年")]
}

test "a name may hold anything but the notation's punctuation" {
  byte = u8(each(0..128))
  field = "A{Char(byte)}z"
  source = "\{{field}:long}"
  if `{}:|*!`.has(byte) {
    expect mistake_in(source) is not none
  } else {
    expect Pattern.parse(source).parts == [:slot(Slot { field, width: :long })]
  }
}

test "spaces in a placeholder are ignored" {
  expect Pattern.parse(`{ post code : short ! }`).parts
    == [:slot(Slot { field: "post code", width: :short, is_locked: true })]
}

test "a doubled brace is a literal one" {
  expect Pattern.parse(`\cite{{{key:short}}}`).parts
    == [:literal(`\cite{`), :slot(Slot { field: "key", width: :short }), :literal(`}`)]
}

test "each mistake is named" {
  expect mistake_in(`{day:long`) == :unclosed_brace
  expect mistake_in(`{day:long {year:long}`) == :unclosed_brace
  expect mistake_in(`day:long}`) == :unopened_brace
  expect mistake_in(`{}`) == :bad_field_name("")
  expect mistake_in(`{day|year:long}`) == :bad_field_name("day|year")
  expect mistake_in(`{day}`) == :missing_width("day")
  expect mistake_in(`{day:huge}`) == :unknown_width("huge")
  expect mistake_in(`{day:long!!}`) == :unknown_width("long!")
  expect mistake_in(`{day:long} {day:short}`) == :repeated_field("day")
}

test "a failure's message quotes the pattern" {
  expect NotationError { source: `{day}`, mistake: :missing_width("day") }.text()
    == `in "{day}": day has no width`
}

fn message_for(source: Str) -> Text? {
  NotationError { source: "…", mistake: try mistake_in(source) }.text()
}

test "each mistake has its own message" {
  expect message_for(`{`) == `in "…": a { isn't closed (write {{ for a literal one)`
  expect message_for(`}`) == `in "…": a } wasn't opened (write }} for a literal one)`
  expect message_for(`{day!:long}`) == `in "…": "day!" can't be a field's name`
  expect message_for(`{day:Long}`) == `in "…": "Long" isn't a width`
  expect message_for(`{day:long}{ day :long}`) == `in "…": day appears twice`
  expect NotationError { source: "and", mistake: :not_two_sides }.text()
    == `in "and": a join needs exactly two placeholders`
}

test "what is written reads back the same" (
  before: Text,
  width: Width,
  is_locked: Bool,
  after: Text,
) {
  written: List<Part> = [
    :literal(before),
    :slot(Slot { field: "day", width, is_locked }),
    :literal(after),
  ]
  expect Pattern.parse(parts.notation_of(written)).parts
    == written.filter(part => part != :literal(""))
}

test "a pattern may be empty, and its slots may touch and have long names" {
  name = "é".repeat(each(1, 1000))
  slots =
    List.filled_by(each(0, 1, 2, 100), n => Part.slot(Slot { field: "{name}{n}", width: :long }))
  expect Pattern.parse(parts.notation_of(slots)).parts == slots
}

table Scrap | written: Str {
  open      | `{`
  close     | `}`
  colon     | ":"
  lock      | "!"
  name      | "é"
  width     | "long"
  inside    | "day:long"
}

test "any text is either refused or read without loss" (scraps: List<Scrap>) {
  source = scraps.map(scrap => scrap.written).join("")
  pattern = Pattern.parse(source) catch _ { return }
  expect parts.notation_of(pattern.parts) == source
}

// A request can name any field, so a bare slot may have a name that no pattern can hold.
test "a written slot is never read as anything else" (
  scraps: List<Scrap>,
  words: Text,
  width: Width,
) {
  name = each(scraps.map(scrap => scrap.written).join(""), words)
  field = each("", " ", "\u{a0}", `{`, `a:long}{`) + name + each("", "\u{3000}")
  slot = Part.slot(Slot { field, width })
  expect slot.text().count(`{`) == 1 and slot.text().count(`}`) == 1
  pattern = Pattern.parse(slot.text()) catch e {
    expect e.mistake is :bad_field_name(_)
    return
  }

  expect pattern.parts == [slot]
}

test "a section is a range of the parts, with its own fields and its fallback" {
  pattern = Pattern.parse(`<{[}{[}{a:long}{|}no a{]}{c:long}{[}-{d:long}{]}{b:long}{|}{{none}}{]}>`)
  expect parts.notation_of(pattern.parts) == `<{a:long}{c:long}-{d:long}{b:long}>`
  expect pattern.sections == [
    Section { start: 1, end: 6, own_fields: ["c", "b"], fallback: `{none}` },
    Section { start: 1, end: 2, own_fields: ["a"], fallback: "no a" },
    Section { start: 3, end: 5, own_fields: ["d"] },
  ]
}

test "any script's spaces may surround a mark, and may be a fallback" {
  space = each(" ", "\t", "\u{a0}", "\u{3000}")
  expect Pattern.parse(`{_[_}{a:long}{_|_}_{_]_}`.replace("_", space)).sections
    == [Section { start: 0, end: 1, own_fields: ["a"], fallback: space }]
}

test "a bracket is a mark only when it's alone in single braces" {
  source = each(`[{a:long}|x]`, `{{[}}{a:long}{{|}}x{{]}}`, `{[:long}{a:long}{]:long}`)
  pattern = Pattern.parse(source)
  expect parts.notation_of(pattern.parts) == source
  expect pattern.sections.is_empty()
  expect mistake_in(`{[[}`) == :missing_width("[[")
  expect mistake_in(`{|]}`) == :bad_field_name("|]")
}

test "each mistake with a section is named" {
  expect mistake_in(`{[}{a:long}`) == :unclosed_section
  expect mistake_in(`{[}{a:long}{|}x`) == :unclosed_section
  expect mistake_in(`{[}{a:long}{[}{b:long}{]}`) == :unclosed_section
  expect mistake_in(`{a:long}{]}`) == :unopened_section
  expect mistake_in(`{[}{a:long}{]}{]}`) == :unopened_section
  expect mistake_in(`{[}x{]}`) == :section_without_slot
  expect mistake_in(`{[}{[}{a:long}{]}{]}`) == :section_without_slot
  expect mistake_in(`{[}{a:long}{[}{]}{]}`) == :section_without_slot
  expect mistake_in(`{a:long}{|}x`) == :fallback_outside_section
  expect mistake_in(`{[}{a:long}{]}{|}x`) == :fallback_outside_section
  expect mistake_in(`{[}{a:long}{|}{]}`) == :empty_fallback
  expect mistake_in(`{[}{a:long}{|}{b:long}{]}`) == :slot_in_fallback
  expect mistake_in(`{[}{a:long}{|}x{b:long}{]}`) == :slot_in_fallback
  expect mistake_in(`{[}{a:long}{|}x{[}{b:long}{]}{]}`) == :section_in_fallback
  expect mistake_in(`{[}{a:long}{|}x{|}y{]}`) == :second_fallback
  expect mistake_in(`{[}{a:long}{|}{|}y{]}`) == :second_fallback
  expect mistake_in(`{a:long}{[}{a:short}{]}`) == :repeated_field("a")
  expect mistake_in(`{[}{a:long}{]}{[}{b:long}{[}{a:long}{]}{]}`) == :repeated_field("a")
}

test "of several mistakes, one with braces is reported first, and then the first that's met" {
  expect mistake_in(`{]}{a:long`) == :unclosed_brace
  expect mistake_in(`{]}{a}`) == :unopened_section
  expect mistake_in(`{[}{a}`) == :missing_width("a")
  expect mistake_in(`{[}{|}{]}`) == :section_without_slot
}

test "each mistake with a section has its own message" {
  expect message_for(`{[}{a:long}`) == `in "…": a section isn't closed with {]}`
  expect message_for(`{]}`) == `in "…": a {]} closes no section`
  expect message_for(`{[}x{]}`) == `in "…": a section has no slot of its own`
  expect message_for(`{|}x`) == `in "…": a {|} is outside any section`
  expect message_for(`{[}{a:long}{|}{]}`) == `in "…": a fallback is empty`
  expect message_for(`{[}{a:long}{|}{b:long}{]}`) == `in "…": a fallback can't hold a slot`
  expect message_for(`{[}{a:long}{|}{[}`) == `in "…": a fallback can't hold a section`
  expect message_for(`{[}{a:long}{|}x{|}y{]}`) == `in "…": a fallback can't hold another {|}`
}

// In a shape, `s` stands for a slot, `x` for text, and the marks for themselves. It's well formed
// if taking out an innermost section, again and again, leaves no mark.
fn is_well_formed(shape: Str) -> Bool {
  (before, after) = shape.cut(']')
  rest = after else return not shape.has('[') and not shape.has('|')
  (outside, inside) = before.cut_last('[')
  (body, fallback) = (inside else return false).cut('|')
  if fallback is some(words) and (words.is_empty() or words != "x".repeat(words.size)) {
    return false
  }

  // The `o` stands for the section, which is neither a slot nor text.
  body.has('s') and is_well_formed("{outside}o{rest}")
}

test "every short run of marks, slots and text is accepted just if it's well formed" {
  for size in 0..=6 {
    for number in 0..Int(5).pow(size) {
      var shape: Text = "", source: Text = ""
      for at in 0..size {
        symbol = ["[", "|", "]", "s", "x"][number / Int(5).pow(at) % 5]
        shape.add(symbol)
        source.add(match symbol {
          "s" => "\{f{at}:long}"
          "x" => "x"
          else => "\{{symbol}}"
        })
      }

      expect (source, mistake_in(source) is none) == (source, is_well_formed(shape))
    }
  }
}
