import ./helpers { mode_layout }

// Semicolons stand for line breaks.
fn parsed(lines: Str) -> Layout { parse(lines.replace(";", "\n")) }

fn mistake_in(lines: Str) -> Text {
  _ = parsed(lines) catch mistake { return "{mistake.line_number}: {mistake.message}" }
  "no mistake"
}

test "a byte order applies to the fields after it, unless they have their own" {
  fields = parsed("a u16; order big # from here on;; order i24; c u32 little; d text 0x10").fields
  expect fields.map(field => field.content) == [
    :value(:number(Format { width: 2 })),
    :value(:number(Format { width: 3, is_signed: true, order: :big })),
    :value(:number(Format { width: 4 })),
    :value(:text(16)),
  ]
}

test "a count is a number, or the nearest earlier field of that name" {
  result = parsed(`n u8; r[2] {; a[n] u8; n u8; s {; b[n] u8; }; }; c[n] u8`)
  expect result.top.members == [0, 1, 6]
  expect result.fields.map(field => field.repeat) == [
    :once,
    :times(2),
    :counted_by(0, none),
    :once,
    :once,
    :counted_by(3, none),
    :counted_by(0, none),
  ]
}

test "a bad type is reported with its line" {
  line = each("b", "b u7", "b u8 middle", "b text", "order middle")
  expect mistake_in("a u8; {line}").starts_with("2: expected a name and a type")
}

test "only one unsigned number can be a count" {
  counter = each("n i8", "n text 1", "n[1] u8")
  expect mistake_in("{counter}; a[n] u8")
    == "2: n can't be a count, since it isn't one unsigned number"
}

expect mistake_in("a u8; a u8") == "2: there's already a field named a"
expect mistake_in("a[n] u8; n u8") == "1: there's no earlier field named n"
expect mistake_in(`r {; n u8; }; a[n] u8`) == "4: there's no earlier field named n"
expect mistake_in("a[-1] u8") == "1: a count is an unsigned number or a field's name"
expect mistake_in("a[1 u8") == "1: expected NAME[COUNT], with no spaces"
expect mistake_in("a bytes 0").starts_with("1: expected a length")
expect mistake_in("1a u8").starts_with("1: a name has")
expect mistake_in(`r {; a u8`) == "1: this record is never closed"
expect mistake_in(`a u8; }`) == "2: there's no record to close"
expect mistake_in(`r {;`.repeat(101)) == "101: records can only be nested 100 deep"

test "a checksum comes after the ones that it covers" {
  rules = parsed("all u8 = ~sum all..c; a u8; b u8 = -sum a; c u8; end u16 big=sum").top.checksums
  expect rules.map(rule => (rule.field, rule.method, rule.first, rule.last))
    == [(2, :negated, 1, 1), (0, :inverted, 0, 3), (4, :plain, 0, 3)]
}

expect mistake_in("a u8 = sum b; b u8 = sum a") == "1: checksums can't cover each other"
expect mistake_in("a u8 = sum") == "1: this checksum covers no other field"
expect mistake_in("a u8 = sum a") == "1: this checksum covers no other field"
expect mistake_in("a u8; b u8; c u8 = sum b..a") == "3: this range runs backward"
expect mistake_in("a u8; b i8 = sum") == "2: a checksum is one unsigned number"
expect mistake_in("a u8; b u8 = crc").starts_with("2: expected sum, -sum or ~sum")
expect mistake_in("a u8; b u8 = sum a .. b").starts_with("2: expected sum, -sum or ~sum")
expect mistake_in(`a u8; r {; b u8 = sum a; }`).starts_with("3: a checksum's range has to name")
expect mistake_in("a u8; n u8 = sum; b[n] u8") == "3: a checksum can't be a count"

test "parts keep the layout's order, and may leave gaps" {
  result = parsed(`m[2] u16 big {; top bit 0xf # a flag;; order bits 3..6 signed; }; top u8`)
  expect result.fields.map(field => field.name) == ["m", "top"]
  expect result.fields[0].content == :value(:number(Format { width: 2, order: :big }))
  expect result.fields[0].parts == [
    Part { name: "top", bits: Bits { low: 15, high: 15 } },
    Part { name: "order", bits: Bits { low: 3, high: 6, is_signed: true } },
  ]
}

fn mistake_in_part(line: Str) -> Text { mistake_in("m u16 \{; a bits 4..7; {line}; }") }

test "a part has to lie inside its number" {
  line = each("b bit 16", "b bits 15..16", "b bit -1", "b bit 64", "b bit {"9".repeat(30)}")
  expect mistake_in_part(line) == "3: this part lies outside its number, which has bits 0..15"
}

test "parts can't share a bit" {
  line = each("b bits 0..4", "b bits 7..8", "b bit 5", "b bits 0..15")
  expect mistake_in_part(line) == "3: this part shares a bit with a"
}

test "only parts go between a number's braces" {
  line =
    each("b", "signed", "b signed", "b u8", "b bits 1", "b bit 0..1", "b bits 0..", "order big")
  expect mistake_in_part(line).starts_with("3: expected a name and its bits")
}

expect mistake_in_part("b bits 0..3; c bits 8..8 signed") == "no mistake"
expect mistake_in_part("b bits 9..8") == "3: this part runs backward"
expect mistake_in_part("a bit 0") == "3: there's already a part named a"
expect mistake_in_part("b[2] bit 0").starts_with("3: a name has")
expect mistake_in_part("b bit 0 = sum").starts_with("3: expected a name and its bits")
expect mistake_in(`r {; m u8 {; a bit 0`) == "2: these braces are never closed"

test "only an unsigned number has parts" {
  expect mistake_in("m {each("i8", "text 1", "bytes 1")} \{; a bit 0; }")
    == "1: only an unsigned number can have parts"
  expect mistake_in(`r {; a bit 0; }`) == "2: only an unsigned number can have parts"
  expect mistake_in("a u8; c u8 {each(`= sum {`, `{ = sum`)}; a bit 0; }")
    == "2: a checksum can't have parts"
}

test "a number's braces can't be empty" {
  expect mistake_in("m u8 " + each(`{;; }`, `{}`, `{ }`)) == "1: these braces have no parts in them"
}

test "a part can't be an end of a checksum's range" {
  expect mistake_in("m u8 \{; a bit 0; }; c u8 = sum {each("m.a", "m.a..c", "m..m.a")}")
    == "4: a part can't be an end of a checksum's range"
}

test "an unsigned part is a count wherever its number could be" {
  result = parsed(`n u8; m u8 {; a bits 1..2; }; r[m.a] {; b[m.a] u8; }`)
  counted: Repeat = :counted_by(1, Bits { low: 1, high: 2 })
  expect result.fields.map(field => field.repeat) == [:once, :once, counted, counted]
}

expect mistake_in(`m u8 {; a bit 0; }; b[m.c] u8`) == "4: there's no part named m.c"
expect mistake_in(`m u8 {; a bit 0; }; b[a] u8`) == "4: there's no earlier field named a"
expect mistake_in(`m[m.a] u8 {; a bit 0; }`) == "1: there's no earlier field named m"
expect mistake_in(`m u8 {; a bit 0; }; r {; m u8; b[m.a] u8; }`) == "6: there's no part named m.a"

expect mistake_in(`m u8 {; a bit 0 signed; }; b[m.a] u8`)
  == "4: m.a can't be a count, since it's signed"

expect mistake_in(`m[1] u8 {; a bit 0; }; b[m.a] u8`).starts_with("4: m can't be a count")
expect mistake_in(`r {; n u8; }; b[r.n] u8`).starts_with("4: r can't be a count")

test "a number or a part may end with choices" {
  fields =
    parsed(`a[2] i16 big (auto -1,on +1 , On 0x10) # (x; m u8 {; b bit 7 signed(on -1); }`).fields
  expect fields[0].choices == [
    Choice { name: "auto", value: -1 },
    Choice { name: "on", value: 1 },
    Choice { name: "On", value: 16 },
  ]
  expect fields[1].choices == []
    and fields[1].parts[0].choices == [Choice { name: "on", value: -1 }]
}

test "a choice has to fit" {
  (line, range): (Str, Str) = each(
    ("u8 (x 256)", "0 to 255"),
    ("u8 (x -1)", "0 to 255"),
    ("i8 (x 0xff)", "-128 to 127"),
    ("u64 (x 0x10000000000000000)", "0 to 18446744073709551615"),
    (`u8 {; b bits 1..2 (x 4); }`, "0 to 3"),
    (`u8 {; b bits 1..2 signed (x 2); }`, "-2 to 1"),
  )
  expect mistake_in("a {line}").ends_with(": x doesn't fit, since the range is {range}")
}

test "each choice is a name and a value" {
  list = each("x", "x 1,", ", x 1", "x 1 y 2", "x y", "x=1", "x 1.5")
  expect mistake_in("a u8 ({list})") == "1: expected choices such as (off 0, on 1)"
}

test "text, bytes and records have no choices" {
  line = each("a text 1 (x 1)", "a bytes 1 (x 1)", `a (x 1) {; }`, `a { (x 1); }`, `r {; } (x 1)`)
  expect mistake_in(line).ends_with(": only a number or a part can have choices")
}

test "a checksum has no choices" {
  expect mistake_in("a u8; c u8 " + each("= sum (x 1)", "(x 1) = sum"))
    == "2: a checksum can't have choices"
}

test "a number can't have both parts and choices" {
  lines = each(`(x 1) {; b bit 0; }`, `{ (x 1); b bit 0; }`, `{; b bit 0; } (x 1)`)
  expect mistake_in("a u8 {lines}").ends_with(": a number can't have both parts and choices")
}

expect mistake_in("a u8 (x 0, y 255); b u8 (x 0); c[a] u8") == "no mistake"
expect mistake_in("a u8 (x 0, x 1)") == "1: there's already a choice named x"
expect mistake_in("a u8 (x 16, y 0x10)") == "1: there's already a choice with the value 16"
expect mistake_in("a u8 (1x 0)").starts_with("1: a name has")
expect mistake_in("a u8 ( )") == "1: these parentheses have no choices in them"
expect mistake_in("a u8 (x 0,; y 1)") == "1: these parentheses are never closed"
expect mistake_in("a u8 (x 0) big") == "1: choices come at the end of their line"
expect mistake_in("a u8; (x 0)") == "2: choices go on the line of their number or part"

test "a line with choices is read as a field, whatever its words are" {
  expect mistake_in(each("order big", "a bit 0") + " (x 1)")
    .starts_with("1: expected a name and a type")
}

test "a mistake in a part or a choice refuses the layout at its line" {
  (good, bad, line_number, reason): (Str, Str, Size, Str) = each(
    ("bit 15", "bit 16", 2, "lies outside its number"),
    ("bits 7..9", "bits 9..7", 3, "runs backward"),
    ("bits 3..6", "bits 3..7", 4, "shares a bit with band"),
    ("(no 0, yes 1)", "(no 0, yes 2)", 2, "yes doesn't fit"),
    ("(no 0, yes 1)", "(no 0, off 0)", 2, "already a choice with the value 0"),
    ("mode u16", "mode i16", 1, "only an unsigned number"),
    ("[mode.count]", "[mode.trim]", 7, "since it's signed"),
    ("= sum", "= sum mode.band..power", 9, "a part can't be an end"),
  )
  _ = parse(mode_layout.replace(good, bad)) catch mistake {
    expect mistake.line_number == line_number and mistake.message.contains(reason)
    return
  }

  panic("it was accepted")
}

// With so few names and forms, the lines often refer to each other.
type Name = a | b | c

type Line =
  | number(Name)
  | counted(Name, Name)
  | checksum(Name)
  | ranged(Name, Name, Name)
  | with_parts(Name, Name?)
  | counted_by_part(Name, Name)
  | open(Name, Name?)
  | close

test "whatever the parser accepts keeps the rules on a Layout" (lines: List<Line>) {
  var text = "", depth = 0
  for line in lines {
    (next, deeper) = match line {
      :number(name) => ("{name.name} u8;", 0)
      :counted(name, count) => ("{name.name}[{count.name}] u8;", 0)
      :checksum(name) => ("{name.name} u8 = sum;", 0)
      :ranged(name, first, last) => ("{name.name} u8 = sum {first.name}..{last.name};", 0)
      :with_parts(name, count) =>
        ("{name.name}{count.map(by => "[{by.name}]") else ""} u8 \{;p bit 0;};", 0)
      :counted_by_part(name, count) => ("{name.name}[{count.name}.p] u8 (x 1);", 0)
      :open(name, count) => ("{name.name}[{count?.name else "2"}] \{;", 1)
      :close => ("};", -1)
    }

    // Building the Layout panics if it breaks one. A line that's refused is left out.
    accepted = parsed(text + next + "};".repeat(max(depth + deeper, 0))) catch _ { continue }
    (text, depth) = (text + next, depth + deeper)
    expect accepted.fields.size == text.count(";") - text.count("}") - text.count("p bit")
  }
}
