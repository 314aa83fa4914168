const sale = Report { machine: "lobby", generation: 1, sequence: 42, effect: :change("A3", -12) }

test "spacing, line endings, leading zeros and a byte-order mark make no difference" {
  expect parse("lobby 1 42 A3 -12\n") == sale
  expect parse("  lobby\t1  42 A3 -12 \r\n") == sale
  expect parse("lobby 01 0042 A3 -12\n") == sale
  expect parse("\u{feff}lobby 1 42 A3 -12\n") == sale
  expect parse("café 0 1 棚 +5\n")
    == Report { machine: "café", generation: 0, sequence: 1, effect: :change("棚", 5) }
}

test "a blank line holds no report" {
  expect parse(each("\n", " \t\r\n", " ", "\u{feff}\n")) is none
}

test "a line that's cut short anywhere is rejected" {
  line = "lobby 1 42 A3 -12\n"
  expect parse(line.bytes[..each(1..line.size)]) fails :unfinished
}

test "each malformed line gets its own reason" {
  expect parse([0xff, '\n']) fails :not_utf8
  expect parse(each("m 1 1 A\n", "m 1 1 A 1 1\n")) fails :field_count
  expect parse(
    each("m\u{1b} 1 1 A 1\n", "m 1 1 A\u{a0} 1\n", "m\u{feff} 1 1 A 1\n")
  ) fails :bad_name
  expect parse("m {each("-1", "x", "9223372036854775808")} 1 A 1\n") fails :bad_generation
  expect parse("m 1 {each("0", "-1", "1.0", "9223372036854775808")} A 1\n") fails :bad_sequence
  expect parse("m 1 1 A {each("-", "1e3", "-9223372036854775809")}\n") fails :bad_change
}

test "a stocktake has the range and forms of a generation" {
  number = each("0", "-0", "+7", "007", "9223372036854775807")
  report = parse("m {number} 1 A ={number}\n") else panic("the line is blank")
  expect report.effect == :stocktake("A", report.generation)

  bad = each("", "-1", "+", "=1", "1.0", "1e3", "x", "9223372036854775808")
  expect parse("m 1 1 A ={bad}\n") fails :bad_stocktake
}

test "four fields are an emptying only if the last is exactly `emptied`" {
  expect parse(each("lobby 1 42 emptied\n", "\u{feff} lobby\t01 +42  emptied \r\n"))
    == Report { ..sale, effect: :emptied }
  word = each("Emptied", "emptie", "emptied.", "emptied\u{200b}", "=0")
  expect parse("m 1 {each("1", "0")} {word}\n") fails :field_count
}

test "a bad emptying gets the same reason as any report" {
  expect parse("m 1 1 emptied") fails :unfinished
  expect parse(each("m 1 emptied\n", "m 1 1 emptied 1 1\n")) fails :field_count
  expect parse("m\u{200b} x 0 emptied\n") fails :bad_name
  expect parse("m -1 0 emptied\n") fails :bad_generation
  expect parse("m 1 0 emptied\n") fails :bad_sequence
}

test "in five fields, `emptied` is an ordinary word" {
  expect parse("lobby 1 42 emptied 3\n") == Report { ..sale, effect: :change("emptied", 3) }
  expect parse("lobby 1 42 emptied =3\n") == Report { ..sale, effect: :stocktake("emptied", 3) }
  expect parse("lobby 1 42 A3 emptied\n") fails :bad_change
}

test "a form feed or a stray carriage return is rejected wherever it is" {
  char = each('\u{c}', '\r')
  line = "lobby 1 42 A3 -12"
  at = each(0..=line.size)
  expect parse("{line[..at]}{char}{line[at..]}\r\n") fails :bad_separator
  expect parse("{char}\r\n") fails :bad_separator
}

test "no byte but a space or a tab separates fields" {
  for byte in u8(0)..=255 {
    parsed = parse(concat(["lobby", [byte], "1 42 A3 -12\n"])) catch _ { none }
    expect (parsed is not none) == (byte is ' ' | '\t')
  }
}

test "a name with an invisible character is rejected" {
  char = each(
    '\u{ad}',     // soft hyphen
    '\u{34f}',    // combining grapheme joiner
    '\u{200b}',   // zero-width space
    '\u{200d}',   // zero-width joiner
    '\u{202e}',   // right-to-left override
    '\u{2060}',   // word joiner
    '\u{2800}',   // braille blank
    '\u{3164}',   // Hangul filler
    '\u{fe0f}',   // variation selector
    '\u{fff9}',   // annotation anchor
    '\u{e0041}',  // tag letter
  )

  name = each("{char}m", "m{char}n", "m{char}", "{char}")
  expect parse(each("{name} 1 1 A 1\n", "m 1 1 {name} 1\n")) fails :bad_name
}

test "a name may have any visible ASCII, or another script's letters and accents" {
  for byte in u8('!')..=u8('~') { expect parse_name("{Char(byte)}") succeeds }
  name = each("cafe\u{301}", "вход", "مدخل", "द्वार", "로비", "🍫")
  expect parse("{name} 1 42 {name} -12\n")
    == Report { ..sale, machine: name, effect: :change(name, -12) }
}

test "any numbers in range are read back" (
  generation: Generation,
  sequence: Sequence,
  change: Int,
  quantity: Quantity,
) {
  expect parse("m {generation} {sequence} A {change}\n")
    == Report { machine: "m", generation, sequence, effect: :change("A", change) }
  expect parse("m {generation} {sequence} A ={quantity}\n")
    == Report { machine: "m", generation, sequence, effect: :stocktake("A", quantity) }
}

test "no line makes the parser panic" (start: List<u8>) {
  _ = parse(concat([start, "\n"])) catch _ { none }
}
