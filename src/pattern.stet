// A pattern says which labels a rule matches, as in `ahu {unit:number} sat *`. It's compared with
// the whole label, a word at a time.
part proofs/pattern

import server/store
import ./placeholders { Mistake }
import ./words { Word }

type Part = literal(Word) | capture(Capture) | star
data Capture { name: Text, kind: Kind }
type Kind = number | letters | either

pub type Pattern { parts: List<Part> }
pub Pattern is Equal

pub Pattern is store.Row {
  version = 2

  // This can leave no parts, and the pattern then matches the labels that have no words.
  fn upgrade(take old: PatternV1) -> Pattern { Pattern { parts: old.parts.flat_map(split_again) } }
}

// In this version, control characters, U+200B, U+FEFF and dashes other than - were parts of words.
data PatternV1 { parts: List<Part> }
pub PatternV1 is store.Row

fn split_again(part: Part) -> List<Part> {
  :literal(word) = part else return [part]
  words.split_again(word).map(each => Part.literal(each))
}

// Fails with a Mistake.
pub fn parse(source: Str) -> Pattern {
  var parts = List<Part>(), names = Set<Text>()
  for piece in placeholders.scan(source) {
    match piece {
      :text(text) => for index, between_stars in text.split('*').list() {
        if index > 0 { parts.push(:star) }
        for word in words.split(between_stars) { parts.push(:literal(word)) }
      }
      :placeholder(inside) => {
        capture = parse_capture(inside)
        if not names.add(capture.name) { fail Mistake { message: "uses a name twice" } }
        parts.push(:capture(capture))
      }
    }
  }

  if parts.is_empty() {
    fail Mistake { message: "needs a word, a placeholder or a *" }
  }

  Pattern { parts }
}

fn parse_capture(inside: Str) -> Capture {
  (name, kind_name) = inside.cut(':')
  if not words.is_segment(name) {
    fail Mistake { message: "must name each placeholder with a-z, 0-9 and _" }
  }

  kind: Kind = match kind_name {
    none => :either
    some("number") => :number
    some("letters") => :letters
    some(_) => fail Mistake { message: "has a placeholder whose kind isn't number or letters" }
  }

  Capture { name, kind }
}

pub fn Pattern.capture_count(self) -> Size { @parts.count(part => part is :capture(_)) }

// The placeholders' names, in the order in which `captures` returns their words.
pub fn Pattern.names(self) -> List<Text> {
  claim result.size == @capture_count()
  claim every index, part in @parts {
    if part is :capture(capture) {
      result[@parts[..index].count(earlier => earlier is :capture(_))] == capture.name
    }
  }

  @parts.filter_map(part => if part is :capture(capture) { some(copy capture.name) } else { none })
}

table Kind.accepts(self, is_number: Bool) -> Bool {
  :number  | true  => true
  :letters | false => true
  :either  | _     => true
  _        | _     => false
}

// What it means to match, written the slow way: the words that the parts from `part` on capture
// from the words from `word` on, or none if they don't match.
pub spec fn Pattern.match_from(self, label: [Word], part: Int, word: Int) -> List<Word>? {
  decreases @parts.size - part + label.size - word

  if not (0 <= part <= @parts.size and 0 <= word <= label.size) { return none }
  if part == @parts.size {
    return if word == label.size { [] } else { none }
  }

  // A * takes no more words if the rest can match without, and otherwise it takes one more.
  if @parts[part] is :star {
    if @match_from(label, part + 1, word) is some(found) { return found }
    return if word < label.size { @match_from(label, part, word + 1) } else { none }
  }

  if word == label.size or not fits(@parts[part], label[word]) { return none }
  rest = try @match_from(label, part + 1, word + 1)
  if @parts[part] is :capture(_) { [label[word]] + rest } else { rest }
}

spec fn fits(part: Part, word: Word) -> Bool {
  match part {
    :literal(literal) => literal == word
    :capture(capture) => match capture.kind {
      :number => '0' <= word[0] <= '9'
      :letters => not ('0' <= word[0] <= '9')
      :either => true
    }
    :star => true
  }
}

// Where a match has got to, and how many words it has captured on the way.
data Progress { part: Size = 0, word: Size = 0, captured: Size = 0 }

// Returns the word for each placeholder, or none if the label doesn't match. If it can match in
// several ways, each * takes as few words as it can, starting with the first.
pub fn Pattern.captures(self, label: [Word]) -> List<Word>? {
  claim result == @match_from(label, 0, 0)
  claim if result is some(found) { found.size == @capture_count() }
  claim terminates

  var at = Progress {}, positions = List<Size>()

  // Only the latest * is ever given another word. Lengthening an earlier one can't help, so this
  // takes no more than parts × words steps.
  var after_star: Progress? = none

  while at.word < label.size {
    invariant @is_reachable(at, label) and positions.size == at.captured
    invariant if after_star is some(star) {
      @is_reachable(star, label) and star.captured <= at.captured and star.word <= at.word
    }

    invariant @has_lost_no_match(label, at, after_star, positions)
    decreases (label.size - (after_star?.word else 0), @parts.size - at.part)

    proof later_match_advances(self, label, at.part, at.word + 1)
    proof star_matches_later(self, label, at.part, at.word + 1)
    proof star_matches_later(self, label, at.part, at.word)
    word = label[at.word]
    match @parts.get(at.part) {
      some(:star) => {
        at.part += 1
        after_star = at
      }
      some(:literal(literal)) if literal == word => {
        at = Progress { ..at, part: at.part + 1, word: at.word + 1 }
      }
      some(:capture(capture)) if capture.kind.accepts(words.is_number(word)) => {
        positions.push(at.word)
        at = Progress { part: at.part + 1, word: at.word + 1, captured: at.captured + 1 }
      }
      else => {
        at = try after_star
        proof star_matches_later(self, label, at.part - 1, at.word + 2)
        at.word += 1
        after_star = at
        positions.truncate(at.captured)
      }
    }
  }

  proof only_stars_match_nothing(self, label, at.part)
  if not @parts[at.part..].all(part => part is :star) { return none }
  positions.map(position => copy label[position])
}
