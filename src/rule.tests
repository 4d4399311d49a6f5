import ./words

type Piece = site | underscore | seven | unit | point | zone

table source_of(piece: Piece) -> Str {
  :site       => "site"
  :underscore => "_"
  :seven      => "07"
  :unit       => `{unit}`
  :point      => `{point}`
  :zone       => `{zone}`
}

// The proofs say what an accepted template builds, and not that any is accepted.
test "a well-formed template is accepted, and each name gets its own word" (
  segments: List<(Piece, List<Piece>)>,
) {
  var template = "top"
  for (first, rest) in segments.first_items(6) {
    template.add("/{source_of(first)}")
    for piece in rest.first_items(4) { template.add(source_of(piece)) }
  }

  rule = Rule(Definition { rank: 0, pattern: `{zone} * ahu {unit:number} {point}`, template })
  expected = template.replace(`{zone}`, "east").replace(`{unit}`, "3").replace(`{point}`, "sat")
  expect rule.apply(Map(), words.split("East wing 2 AHU-03 SAT")) == some(expected)
  expect rule.count_segments(Map()) == 1 + min(segments.size, 6)
}
