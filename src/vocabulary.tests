import json

fn read(source: Str) -> Vocabulary { Vocabulary(json.decode<Terms>(source)) }

fn one_term(term: Str, spelling: Str) -> Vocabulary {
  Vocabulary(Map.of_pairs([(Text(term), [Text(spelling)])]))
}

fn Vocabulary.look_up(self, label: Str) -> Term? { @term_for(words.split(label)) }

test "a spelling is split into words as a label is, and has to be given whole" {
  point = read(`{"supply_air/temp": ["SAT", "supply air temp"], "zone/co2": ["CO2"]}`)
  expect point.look_up(each("sat", "Supply-Air.Temp")) == "supply_air/temp"
  expect point.look_up("co_02") == "zone/co2"
  expect point.look_up(each("", "satx", "sat sp", "supply air", "supplyair temp", "co")) is none
}

test "braces and stars in a spelling only separate its words" {
  odd = one_term("x", `{a} * b`)
  expect odd.look_up("a b") == "x"
  expect odd.look_up(each("c b", "a c b")) is none
}

test "its depth is that of its deepest term, and its spellings are counted as written" {
  point = read(`{"a/b": ["x", "x", "X"], "a/b/c": ["y"], "a": ["z"]}`)
  expect point.depth == 3 and point.spelling_count == 5
}

test "a term has the form of an identifier, and up to 255 bytes" {
  term = each("", "Supply", "a//b", "a/", "/a", "/", "a b", "a-b", "é", `{a}`, "a".repeat(256))
  expect one_term(term, "x") fails :bad_term(_, _)
  expect one_term("_/0/".repeat(63) + "a_9", "x").depth == 127
}

test "a spelling has a word, and up to 255 bytes" {
  expect one_term("a", each("", "--", "*", "\u{200b}", "é".repeat(128))) fails :bad_term("a", _)
  longest = "a1".repeat(127) + "a"
  expect one_term("a", longest).look_up(longest) == "a"
}

test "a vocabulary needs a term, and a term needs a spelling" {
  expect read(`{}`) fails :no_terms
  expect read(`{"a": ["x"], "b": []}`) fails :bad_term("b", _)
}

test "the same words may be repeated under one term, but not under two" {
  expect read(`{"supply": ["SA-T", "sa t"], "space": ["sat"]}`).look_up("sa t") == "supply"
  expect read(`{"supply": ["SA-T"], "zone": ["z"], "space": ["s", "sa t"]}`) fails :same_words(
    "space",
    "supply",
  )
}
