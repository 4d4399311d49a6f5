test "case, separators and leading zeros make no difference" {
  label = each("AHU3 SAT", "ahu-03.sat", "  Ahu_003/(Sat) ", "AHU#3SAT", "ahu\u{a0}3\tsat")
  expect split(label) == ["ahu", "3", "sat"]
}

test "a change of case doesn't end a word" { expect split("SupAirT_3") == ["supairt", "3"] }

test "a number keeps its other zeros, however long it is" {
  expect split("000 0100") == ["0", "100"]
  expect split("0" + "9".repeat(40)) == ["9".repeat(40)]
}

test "a label may have no words" { expect split(each("", " ", "-_/")).is_empty() }

test "other characters are spelled out, so they still tell labels apart" {
  expect split(each("Küche", "KÜCHE", "ku\u{308}che")) == ["k_fc_che"]
  expect split("Köche") == ["k_f6_che"]
  expect split("Fan %") == ["fan", "_25_"]
  expect split("温度1") == ["_6e29__5ea6_", "1"]
}

test "any label's words fit in an identifier" (label: Text) {
  for word in split(label) {
    expect word.size > 0
    expect word.bytes.all(byte => "abcdefghijklmnopqrstuvwxyz0123456789_".has(byte))
  }
}

fn is_listed_separator(char: Char) -> Bool {
  char.is_space()
    or `-_.,:;/\|#()[]{}*`.char_list().has(char)
    or Int(char) is 0..=0x1f | 0x7f | 0x200b | 0xfeff | 0x2010..=0x2015 | 0x2212
    or char == '\u{37e}'  // Unicode defines the Greek question mark as a spelling of ;
}

test "of all characters, just those that README.md lists separate words as a space does" {
  set_time_limit(120s)
  for code in 0..=0x10_ffff {
    char = Char.of(u32(code)) else continue
    expect (split("{char}x{char}y{char}") == ["x", "y"]) == is_listed_separator(char)
  }
}

fn is_listed_invisible(char: Char) -> Bool {
  Int(char) is 0xad | 0x34f | 0x61c | 0x200c..=0x200f | 0x202a..=0x202e
    or Int(char) is 0x2060..=0x2069 | 0xfe00..=0xfe0f
}

test "of all characters, just those that README.md lists are read as if they weren't there" {
  set_time_limit(120s)
  for code in 0..=0x10_ffff {
    char = Char.of(u32(code)) else continue
    expect (split("{char}x{char}y 1{char}2") == ["xy", "12"]) == is_listed_invisible(char)
  }
}

// Joining these makes numbers with leading zeros, accented letters and a Hangul syllable.
const joining_pieces = ["a", "E", "0", "1", " ", "\u{301}", "\u{323}", "Σ", "\u{1100}", "\u{1161}"]

test "wherever invisible characters are added, a label's words stay the same" (
  start: Text,
  choices: List<(u8, List<u8>)>,
) {
  invisible =
    List.filled_by(0x1_0000, code => Char.of(u32(code)) else ' ').filter(is_listed_invisible)
  var plain = copy start, marked = copy start
  for (piece, added) in choices {
    for choice in added { marked.push_char(invisible[choice % invisible.size]) }
    plain.add(joining_pieces[piece % joining_pieces.size])
    marked.add(joining_pieces[piece % joining_pieces.size])
  }

  expect split(marked) == split(plain)
}

test "each ASCII character separates words, or is a part of one, as README.md says" {
  for code in 0..128 {
    char = Char(u8(code))
    expected: List<Text> = if is_listed_separator(char) {
      ["x", "y"]
    } else if char is '0'..='9' {
      ["x", "{char}", "y"]
    } else if char is 'a'..='z' | 'A'..='Z' {
      ["x{char.lower_ascii()}y"]
    } else {
      ["x_{code.hex(2)}_y"]
    }

    expect split("x{char}y").join(" ") == expected.join(" ")
  }
}

type Spelling = plain | capitals | padded

test "a label's words come back in order, however it's spelled" (
  points: List<(u8, u16, Spelling)>,
) {
  var label = "", expected = List<Text>()
  for (choice, number, spelling) in points {
    name = ["ahu", "vav", "z"][choice % 3]
    expected.extend([copy name, "{number}"])
    label.add(match spelling {
      :plain => "{name} {number} "
      :capitals => "{name.upper_ascii()}{number}"
      :padded => "_{name}-00{number}/"
    })
  }

  expect split(label).join(" ") == expected.join(" ")
}
