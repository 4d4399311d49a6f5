test "case, separators and leading zeros make no difference" {
  label = each("AHU3 SAT", "ahu-03.sat", "  Ahu_003/(Sat) ", "AHU#3SAT", "ahu\u{a0}3\tsat")
  expect split(label) == ["ahu", "3", "sat"]
}

test "a change of case doesn't end a word" { expect split("SupAirT_3") == ["supairt", "3"] }

test "a number keeps its other zeros, however long it is" {
  expect split("000 0100") == ["0", "100"]
  expect split("0" + "9".repeat(40)) == ["9".repeat(40)]
}

test "a label may have no words" { expect split(each("", " ", "-_/")).is_empty() }

test "other characters are spelled out, so they still tell labels apart" {
  expect split(each("Küche", "KÜCHE", "ku\u{308}che")) == ["k_fc_che"]
  expect split("Köche") == ["k_f6_che"]
  expect split("Fan %") == ["fan", "_25_"]
  expect split("温度1") == ["_6e29__5ea6_", "1"]
}

test "any label's words fit in an identifier" (label: Text) {
  for word in split(label) {
    expect word.size > 0
    expect word.bytes.all(byte => "abcdefghijklmnopqrstuvwxyz0123456789_".has(byte))
  }
}
