import random
import ./bits { Bits }
import ./helpers { layout_of }
import ./model { Sample }

// Describes each row as NAME@OFFSET, or as NAME! if it runs past the end.
fn rows(lines: Str, bytes: [u8]) -> Text {
  described = layout_of(lines)
  placed = place(described, bytes)
  List
    .filled_by(placed.row_count(), index => {
      row = placed.row(described, bytes.size, index)
      if row.slot is none { "{row.name}!" } else { "{row.name}@{row.span.start}" }
    })
    .join(" ")
}

test "a count moves the fields after it, and those past the end are flagged" {
  lines = "n u8; a[n] u16; z u8"
  expect rows(lines, [0, 0, 0, 0]) == "n@0 z@1"
  expect rows(lines, [1, 0, 0, 0]) == "n@0 a[0]@1 z@3"
  expect rows(lines, [2, 0, 0, 0]) == "n@0 a[0]@1 a[1]! z!"
  expect rows(lines, [200, 0, 0, 0]) == "n@0 a[0]@1 a[1]! a[2..199]! z!"
  expect rows(lines, []) == "n! a[?]! z!"
}

test "each record can have a count of its own" {
  expect rows(`r[5] {; n u8; a[n] u8; }`, [1, 9, 0, 2, 9])
    == "r[0].n@0 r[0].a[0]@1 r[1].n@2 r[2].n@3 r[2].a[0]@4 r[2].a[1]! r[3..4]!"
}

test "parts follow their number, unless it runs past the end" {
  lines = `r[2] {; k[2] u16 {; b bit 9; a bit 0; }; }`
  expect rows(lines, [0; 7])
    == "r[0].k[0]@0 r[0].k[0].b@0 r[0].k[0].a@0 r[0].k[1]@2 r[0].k[1].b@2 r[0].k[1].a@2 "
      + "r[1].k[0]@4 r[1].k[0].b@4 r[1].k[0].a@4 r[1].k[1]!"
}

test "each record can be counted by a part of its own number" {
  lines = `r[2] {; m u8 {; n bits 4..5; }; a[m.n] u8; }`
  expect rows(lines, [0xdf, 9, 0xcf]) == "r[0].m@0 r[0].m.n@0 r[0].a[0]@1 r[1].m@2 r[1].m.n@2"
  expect rows(lines, [0xdf, 9]) == "r[0].m@0 r[0].m.n@0 r[0].a[0]@1 r[1].m! r[1].a[?]!"
}

test "the largest count takes no time" {
  expect rows(`n u64; r[n] {; a[n] u64; }`, [0xff; 8])
    == "n@0 r[0].a[0..18446744073709551614]! r[1..18446744073709551614]!"
  expect rows(`n u64; r[n] {; s[n] {; a[0] u8; }; }; z u8`, [0xff; 9]) == "n@0 z@8"
}

test "a field with no bytes isn't past the end" {
  expect rows(`a u16; b[0] u8; r[3] {; }`, [0]) == "a!"
}

type Small = u8 where it <= 3

test "every byte is in the field that reading the file by hand gives" (small: List<Small>) {
  bytes = small.map(byte => u8(byte))
  described = layout_of(`n u8; r[n] {; m u8; a[m] u16; b[n] u8; }; z text 3`)

  // The name that each byte would have, in a file that went on for ever.
  var owners: List<Text> = ["n"]
  n = Int(bytes.get(0) else 0)
  for record in 0..n {
    m = Int(bytes.get(owners.size) else 0)
    owners.push("r[{record}].m")
    for index in 0..m { owners.grow_by(2, "r[{record}].a[{index}]") }
    for index in 0..n { owners.push("r[{record}].b[{index}]") }
  }

  owners.grow_by(3, "z")

  placed = place(described, bytes)
  expect placed.overruns.is_empty() == (owners.size <= bytes.size)
  for offset in 0..bytes.size {
    owner = owners.get(offset) else {
      expect placed.row_at(described, offset) is none
      continue
    }

    row = placed.row(
      described,
      bytes.size,
      placed.row_at(described, offset) else panic("it has no row"),
    )
    expect row.name == owner and row.span.has(offset)
    expect (row.slot is none) == (owners.get(bytes.size) == owner)
  }
}

test "any layout has the rows that a plain reading gives" (seed: u64) {
  var rng = random.new(seed)
  for _ in 0..10 {
    sample = Sample(edit rng)
    (described, bytes) = (layout_of(sample.layout_text()), sample.opened)
    (placed, reading) = (place(described, bytes), sample.read(bytes))
    expect placed.fitting_rows == reading.values.size and placed.overruns == reading.flagged

    for index, value in reading.values {
      row = placed.row(described, bytes.size, index)
      expect row.name == value.name and row.span == Span { start: value.start, end: value.end }
      bits: Bits? = if row.slot?.shape is some(:part(_, found)) { found } else { none }
      expect bits == value.part.map(part => Bits {
        low: part.low,
        high: part.high,
        is_signed: part.is_signed,
      })

      // A byte belongs to the whole number.
      if value.part is not none { continue }
      for offset in value.start..value.end {
        expect placed.row_at(described, offset) == index and not placed.is_cut_short(offset)
      }
    }

    for index, name in reading.flagged {
      row = placed.row(described, bytes.size, reading.values.size + index)
      expect row.name == name and row.slot is none
    }

    for offset in reading.end..bytes.size {
      expect placed.is_cut_short(offset) == not reading.flagged.is_empty()
    }
  }
}
