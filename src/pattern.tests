import ./vocabulary { Vocabulary }

// The vocabulary `v`. Its spellings overlap, and "b 1" ends inside "a b 1 a", which starts earlier.
const spellings: [(Str, Str)] = [
  ("a", "one"),
  ("a a", "two"),
  ("a b", "two"),
  ("a b 1 a", "x/four"),
  ("b 1", "x/y/z"),
]

fn just_v() -> Vocabularies {
  var terms = vocabulary.Terms()
  for (spelling, term) in spellings { terms.get_or_insert(term, []).push(spelling) }

  var vocabularies = Vocabularies()
  vocabularies["v"] = Frozen.of(Vocabulary(terms))
  vocabularies
}

// Returns the captures with spaces between them, or none if the label doesn't match.
fn captured(source: Str, label: Str) -> Text? {
  (try parse(source).captures(just_v(), words.split(label))).join(" ")
}

test "a pattern's text is split into words as a label is" {
  expect captured(`AHU-{unit} SAT`, each("AHU3 SAT", "ahu-03.sat")) == "3"
  expect captured(`SupAirT_{unit}`, "supairt 3") == "3"
  expect captured("ahu 03", "AHU3") == ""
}

test "a pattern has to match the whole label" {
  expect captured(`ahu {unit} sat`, each("ahu3", "ahu3 sat sp", "b1 ahu3 sat", "")) is none
}

test "a placeholder takes one word of its kind" {
  expect captured(`{a:letters} {b:number} {c} {d}`, "vav 07 x 1") == "vav 7 x 1"
  expect captured(`{a:number}`, "vav") is none
  expect captured(`{a:letters}`, "7") is none
  expect captured(`{a}`, each("", "vav 7")) is none
}

test "a * takes as few words as it can" {
  expect captured("*", each("", "any 3 words")) == ""
  expect captured(`* ahu {unit} *`, "b1 ahu3 feeds ahu4") == "3"
  expect captured(`* ahu {unit}`, "b1 ahu3 feeds ahu4") == "4"
}

test "many stars don't make a match slow" {
  expect captured("* a ".repeat(60) + "b", "a ".repeat(127)) is none
}

test "a vocabulary takes the longest spelling that lets the rest match" {
  expect captured(`{x:@v} *`, "A-B 01 a") == "x/four"
  expect captured(`{x:@v} {n:number} *`, "a b 1 a") == "two 1"
  expect captured(`{x:@v} {y:@v}`, "a a a") == "two one"
  expect captured(`{x:@v} {y:@v}`, "a a") == "one one"
  expect captured(`{x:@v}`, each("", "b", "a b 1", "aa")) is none
}

test "a * before a vocabulary is settled first" {
  expect captured(`* {x:@v} *`, "c a c a a") == "one"
  expect captured(`* {x:@v}`, "c a c a a") == "two"
}

test "many vocabularies don't make a match slow" {
  source = List.filled_by(30, index => "\{{index}:@v}").join("")
  expect captured(source + each(" b", `{n:number}`), "a ".repeat(126) + "b") is none
  expect captured(source + "* b", "a ".repeat(45) + "b")
    == "two ".repeat(15) + "one ".repeat(14) + "one"
}

test "a vocabulary's name has to be well formed" {
  expect parse(
    each(`{a:@}`, `{a:@V}`, `{a:@v w}`, `{a:v}`, `{@v}`, "\{a:@{"v".repeat(65)}}")
  ) fails Mistake { .. }
}

test "a pattern that can't be read is refused" {
  source = each("", " - ", `ahu {unit`, `ahu }`, `{}`, `{Unit}`, `{a{b}}`, `{a:text}`, `{a} {a}`)
  expect parse(source) fails Mistake { .. }
}

// The matching rules written the slow way, for words that are separated by single spaces.
fn model_captures(parts: [Text], label: [Text]) -> List<Text>? {
  part = parts.first() else return if label.is_empty() { [] } else { none }
  if part == "*" {
    for skipped in 0..=label.size {
      if model_captures(parts[1..], label[skipped..]) is some(found) { return found }
    }

    return none
  }

  if part.ends_with(":@v}") {
    for taken in reverse 0..=label.size {
      for (spelling, term) in spellings {
        if label[..taken].join(" ") == spelling
            and model_captures(parts[1..], label[taken..]) is some(rest) {
          return [Text(term)] + rest
        }
      }
    }

    return none
  }

  word = try label.first()
  rest = try model_captures(parts[1..], label[1..])
  if not part.starts_with(`{`) {
    return if part == word { rest } else { none }
  }

  if part.ends_with(if word.to_int() is none { ":number}" } else { ":letters}" }) { return none }
  [copy word] + rest
}

// Returns every list of up to `max_size` of the choices.
fn all_lists(choices: [Text], max_size: Int) -> List<List<Text>> {
  var lists: List<List<Text>> = [[]]
  if max_size == 0 { return lists }
  for rest in all_lists(choices, max_size - 1) {
    for choice in choices { lists.push([copy choice] + rest) }
  }

  lists
}

test "every small pattern and label agree with the model" {
  set_time_limit(120s)
  vocabularies = just_v()
  labels = all_lists(["a", "b", "1"], 5)
  for shape in all_lists(["*", "a", "1", `{#}`, `{#:number}`, `{#:letters}`, `{#:@v}`], 4) {
    if shape.is_empty() { continue }
    parts = List.filled_by(shape.size, index => shape[index].replace("#", "p{index}"))
    pattern = parse(parts.join(" "))
    for label in labels {
      found = pattern.captures(vocabularies, label.map(word => Word(word)))
      expect found.map(each => each.join(" "))
        == model_captures(parts, label).map(each => each.join(" "))
    }
  }
}
