// Most of these were once parts of words. The last two can be spelled so as to look like a
// separator's code, as in _fc_feff_fc_.
const pieces = [
  "a",
  "%",
  "\u{0}",
  "\u{7f}",
  "\u{200b}",
  "\u{2013}",
  "\u{feff}",
  "\u{ad}",
  "ü",
  "feff",
]

test "whatever words a rule was saved as, it matches as its text does now" (
  first: u8,
  rest: List<u8>,
) {
  text = ([first] + rest).map(choice => pieces[choice % pieces.size]).join("")
  source = Source(text.first_bytes(255))
  saved = RuleV1 {
    definition: Definition { rank: 0, pattern: source, template: "x" },
    pattern: pattern.parse("stale words"),
    template: template.parse("x", []),
  }

  rule = Rule.upgrade(saved)
  expect rule.definition == saved.definition
  expect rule.apply(Map(), words.split(source)) == "x"
  expect rule.apply(Map(), words.split(each("stale words", "{source} more"))) is none
}
