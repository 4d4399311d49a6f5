import ./rule { Definition }
import ./vocabulary { Terms, Vocabulary }

// Each rule is its name, rank, pattern and template.
fn book_of(rules: [(Str, Int, Str, Str)]) -> Rulebook {
  var book = Rulebook()
  for (name, rank, pattern, template) in rules {
    book.put(name, Rule(Definition { rank, pattern, template }))
  }

  book
}

test "the spec's three labels get one identifier" {
  supply_temp = `site/ahu{unit}/supply_air/temp`
  book = book_of([
    ("short", 1, `ahu {unit:number} sat`, supply_temp),
    ("long", 1, `ahu {unit:number} supply air temp`, supply_temp),
    ("packed", 1, `supairt {unit:number}`, supply_temp),
  ])
  outcome = map_label(book, each("AHU3 SAT", "ahu-03 supply air temp", "SupAirT_3"))
  expect outcome is :mapped("site/ahu3/supply_air/temp", _)
}

test "a label that no rule matches is refused" {
  expect map_label(book_of([]), each("", "sat")) == :no_match
  expect map_label(book_of([("oat", 1, "oat", "oat")]), each("", "sat")) == :no_match
}

test "a conflict names all of the best rules, and no others" {
  book = book_of([
    ("c", 5, "sat", "x"),
    ("low", 4, "sat", "z"),
    ("b", 5, "*", "y"),
    ("elsewhere", 5, "oat", "z"),
    ("a", 5, "sat *", "x"),
  ])
  expect map_label(book, "SAT") == :conflict(rules: ["a", "b", "c"])
}

test "tied rules that agree map the label" {
  book = book_of([("b", 5, `{point}`, `site/{point}`), ("a", 5, "sat", "site/sat")])
  expect map_label(book, "SAT") == :mapped(identifier: "site/sat", rules: ["a", "b"])
}

test "a higher rule settles a conflict below it, at any rank" {
  (low, high) = each((Int.min_value(), -1), (-1, 0), (Int.max_value() - 1, Int.max_value()))
  book = book_of([("a", low, "*", "x"), ("top", high, "*", "z"), ("b", low, "*", "y")])
  expect map_label(book, "SAT") == :mapped(identifier: "z", rules: ["top"])
}

test "a single best rule maps any label at all" (label: Text) {
  book = book_of([("first_word", 1, `{word} *`, `site/{word}`), ("rest", 0, "*", "site/unnamed")])
  expect map_label(book, label) is :mapped(_, [_])
}

const gaps = " \u{0}\u{1}\u{1f}\u{7f}\u{200b}\u{feff}\u{2010}\u{2013}\u{2015}\u{2212}"

fn gap_of(choice: u8) -> Char { gaps.char_list()[choice % gaps.char_count()] }

test "however a label and a pattern are padded or joined, the sensor has one identifier" (
  name: Text,
  in_pattern: u8,
  in_label: u8,
) {
  (a, b) = (gap_of(in_pattern), gap_of(in_label))
  template = `site/vav{n}/{p}`
  plain = book_of([("vav", 1, `vav {n:number} {p} *`, template)])
  padded = book_of([("vav", 1, "{a}vav{a}\{n:number}{a}\{p}{a}*{a}{a}", template)])
  expect map_label(padded, "{b}VAV{b}7{b}{name}{b}{b}") == map_label(plain, "VAV 7 {name}")
}

// Returns the text with a soft hyphen before the byte that's chosen, or at its end.
fn marked(text: Str, choice: u8) -> Text {
  at = choice % (text.size + 1)
  "{text[..at]}\u{ad}{text[at..]}"
}

test "an invisible character in a label, a spelling or a pattern's text changes no result" (
  in_label: u8,
  in_spelling: u8,
  in_pattern: u8,
) {
  var book = Rulebook()
  var terms = Terms()
  terms["co2"] = [marked("CO 02 level", in_spelling)]
  book.put_vocabulary("v", Frozen.of(Vocabulary(terms)))
  pattern = marked("* bldg 010 vav", in_pattern) + `{n:number} {p:@v}`
  book.put("vav", Rule(Definition { rank: 0, pattern, template: `vav{n}/{p}` }))
  expect map_label(book, marked("Bldg10 VAV-012 CO2 Level", in_label))
    == :mapped(identifier: "vav12/co2", rules: ["vav"])
}

type Few = Int where 0 <= it <= 2

test "the order in which rules were written makes no difference" (choices: List<(Few, Few, Few)>) {
  (patterns, templates) = ([`{a} *`, `* {a}`, `oat {a}`], [`{a}`, "sat", "other"])
  var rules = List<(Text, Rule)>()
  for index, (rank, pattern, template) in choices.first_items(20) {
    definition = Definition { rank, pattern: patterns[pattern], template: templates[template] }
    rules.push(("r{index}", Rule(definition)))
  }

  var forward = Rulebook(), backward = Rulebook()
  for (name, rule) in rules { forward.put(name, rule) }
  for (name, rule) in rules.reversed() { backward.put(name, rule) }
  for label in ["sat", "ahu sat", "oat 1", ""] {
    expect map_label(forward, label) == map_label(backward, label)
  }
}

// Returns none if the vocabulary is refused. Each entry is a term and one of its spellings.
fn book_with_spellings(entries: [(Text, Text)]) -> Rulebook? {
  var terms = Terms(), book = Rulebook()
  for (term, spelling) in entries { terms.get_or_insert(term, []).push(spelling) }
  book.put_vocabulary("v", Frozen.of(Vocabulary(terms) catch _ { return none }))
  book.put("pair", Rule(Definition { rank: 0, pattern: `* {x:@v} {y:@v} *`, template: `{x}/{y}` }))
  book
}

type Entries = List<(Few, Few, Few)> where it.size <= 5

test "the order of terms and spellings makes no difference" (choices: Entries) {
  entries = choices.map(((term, first, rest)) => {
    (Text(["p", "q", "p/q"][term]), "{["a", "A", "b"][first]} {["", "a", "b a"][rest]}")
  })

  (forward, backward) = (book_with_spellings(entries), book_with_spellings(entries.reversed()))
  expect (forward is none) == (backward is none)
  if forward is some(one) and backward is some(another) {
    for code in 0..32 {
      label = List.filled_by(5, bit => Text(["a", "b"][(code >> bit) % 2])).join(" ")
      expect map_label(one, label) == map_label(another, label)
    }
  }
}
