// A pattern says which labels a rule matches, as in `ahu {unit:number} {p:@point} *`. It's compared
// with the whole label, a word at a time.
part pattern_search, proofs/pattern, proofs/pattern_search, upgrades/pattern

import server/store
import ./placeholders { Mistake }
import ./segments { Name }
import ./vocabulary { Term, Vocabularies, are_within }
import ./words { Word }

type Part = literal(Word) | capture(Capture) | star
data Capture { name: Text, kind: Kind }
type Kind = number | letters | either | spelling(Name)

pub type Pattern { parts: List<Part> }
pub Pattern is Equal

// Fails with a Mistake.
pub fn parse(source: Str) -> Pattern {
  parts = parse_parts(source)
  if parts.is_empty() {
    fail Mistake { message: "needs a word, a placeholder or a *" }
  }

  Pattern { parts }
}

fn parse_parts(source: Str) -> List<Part> {
  var parts = List<Part>(), names = Set<Text>()
  for piece in placeholders.scan(source) {
    match piece {
      :text(text) => for index, between_stars in text.split('*').list() {
        if index > 0 { parts.push(:star) }
        for word in words.split(between_stars) { parts.push(:literal(word)) }
      }
      :placeholder(inside) => {
        capture = parse_capture(inside)
        if not names.add(capture.name) { fail Mistake { message: "uses a name twice" } }
        parts.push(:capture(capture))
      }
    }
  }

  parts
}

fn parse_capture(inside: Str) -> Capture {
  (name, kind_name) = inside.cut(':')
  if not segments.is_segment(name) {
    fail Mistake { message: "must name each placeholder with a-z, 0-9 and _" }
  }

  kind: Kind = match kind_name {
    none => :either
    some("number") => :number
    some("letters") => :letters
    some(other) if other.strip_prefix("@") is some(used) => :spelling(
      Name.of(used)
        else fail Mistake { message: "must name each vocabulary with 1 to 64 of a-z, 0-9 and _" }
    )
    some(_) => fail Mistake {
      message: "has a placeholder whose kind isn't number, letters or @ and a vocabulary",
    }
  }

  Capture { name, kind }
}

pub fn Pattern.capture_count(self) -> Size { @parts.count(part => part is :capture(_)) }

// The placeholders' names, in the order in which `captures` returns what they took.
pub fn Pattern.names(self) -> List<Text> {
  claim result.size == @capture_count()
  claim every index, part in @parts {
    if part is :capture(capture) {
      result[@parts[..index].count(earlier => earlier is :capture(_))] == capture.name
    }
  }

  @parts.filter_map(part => if part is :capture(capture) { some(copy capture.name) } else { none })
}

pub fn Pattern.uses(self, name: Str) -> Bool {
  @parts.any(part => part is :capture(capture) and capture.kind is :spelling(used) and used == name)
}

// Whether every vocabulary that it uses is among these.
pub fn Pattern.is_covered_by(self, vocabularies: Vocabularies) -> Bool {
  @parts.all(part => {
    part is not :capture(capture) or capture.kind is not :spelling(used) or vocabularies.has(used)
  })
}

// The most segments that each placeholder can capture.
pub spec fn Pattern.max_depths(self, vocabularies: Vocabularies) -> [Size] {
  claim result.size == @capture_count()

  depths_in(@parts, vocabularies)
}

spec fn depths_in(parts: [Part], vocabularies: Vocabularies) -> [Size] {
  parts.filter(part => part is :capture(_)).map(part => max_depth_of(part, vocabularies))
}

spec fn max_depth_of(part: Part, vocabularies: Vocabularies) -> Size {
  if part is :capture(capture) and capture.kind is :spelling(name) {
    vocabularies.get(name)?.depth else 1
  } else {
    1
  }
}

pub fn Pattern.depths(self, vocabularies: Vocabularies) -> List<Size> {
  claim result == @max_depths(vocabularies)

  @parts.filter_map(part => if part is :capture(capture) {
    some(capture.kind.depth(vocabularies))
  } else {
    none
  })
}

fn Kind.depth(self, vocabularies: Vocabularies) -> Size {
  if self is :spelling(name) and vocabularies.get(name) is some(used) { used.depth } else { 1 }
}

table Kind.accepts(self, is_number: Bool) -> Bool {
  :number  | true  => true
  :letters | false => true
  :either  | _     => true
  _        | _     => false
}

// What it means to match, written the slow way: the words and terms that the parts from `part` on
// capture from the words from `word` on, or none if they don't match.
pub spec fn Pattern.match_from(
  self,
  vocabularies: Vocabularies,
  label: [Word],
  part: Int,
  word: Int,
) -> List<Term>? {
  decreases (@parts.size - part, 1, label.size - word)

  if not (0 <= part <= @parts.size and 0 <= word <= label.size) { return none }
  if part == @parts.size {
    return if word == label.size { [] } else { none }
  }

  // A * takes no more words if the rest can match without, and otherwise it takes one more.
  if @parts[part] is :star {
    if @match_from(vocabularies, label, part + 1, word) is some(found) { return found }
    return if word < label.size { @match_from(vocabularies, label, part, word + 1) } else { none }
  }

  if @parts[part] is :capture(capture) and capture.kind is :spelling(name) {
    return @match_spelling(vocabularies, label, part, name, word, label.size)
  }

  if word == label.size or not fits(@parts[part], label[word]) { return none }
  rest = try @match_from(vocabularies, label, part + 1, word + 1)
  if @parts[part] is :capture(_) { [Term(label[word])] + rest } else { rest }
}

// A vocabulary takes the words up to `end` if they're a spelling and the rest can match, and
// otherwise it tries one fewer.
spec fn Pattern.match_spelling(
  self,
  vocabularies: Vocabularies,
  label: [Word],
  part: Int,
  name: Name,
  word: Int,
  end: Int,
) -> List<Term>? {
  decreases (@parts.size - part, 0, end)

  if not (0 <= part < @parts.size and 0 <= word < end <= label.size) { return none }
  if vocabularies.get(name)?.meaning(label[word..end]) is some(term)
      and @match_from(vocabularies, label, part + 1, end) is some(rest) {
    return [term] + rest
  }

  @match_spelling(vocabularies, label, part, name, word, end - 1)
}

spec fn fits(part: Part, word: Word) -> Bool {
  match part {
    :literal(literal) => literal == word
    :capture(capture) => match capture.kind {
      :number => '0' <= word[0] <= '9'
      :letters => not ('0' <= word[0] <= '9')
      :either => true
      :spelling(_) => false
    }
    :star => true
  }
}

// A match depends on nothing in the vocabularies but what words mean there.
pub proof fn same_meanings_same_match(
  pattern: Pattern,
  one: Vocabularies,
  another: Vocabularies,
  label: [Word],
  part: Int,
  word: Int,
) {
  require vocabulary.mean_the_same(one, another), label.size <= Size.max_items()
  decreases (pattern.parts.size - part, 1, label.size - word)

  claim pattern.match_from(one, label, part, word) == pattern.match_from(another, label, part, word)

  if 0 <= part < pattern.parts.size and 0 <= word <= label.size {
    same_meanings_same_match(pattern, one, another, label, part + 1, word)
    same_meanings_same_match(pattern, one, another, label, part + 1, word + 1)
    if word < label.size {
      same_meanings_same_match(pattern, one, another, label, part, word + 1)
    }

    if pattern.parts[part] is :capture(capture) and capture.kind is :spelling(name) {
      same_meanings_same_spelling(pattern, one, another, label, part, name, word, label.size)
    }
  }
}

// Where a match has got to, and how many words it has captured on the way.
data Progress { part: Size = 0, word: Size = 0, captured: Size = 0 }

// Returns the word or term for each placeholder, or none if the label doesn't match. If it can
// match in several ways, the parts are settled from the left. Each * takes as few words as it can,
// and each vocabulary as many.
pub fn Pattern.captures(self, vocabularies: Vocabularies, label: [Word]) -> List<Term>? {
  claim result == @match_from(vocabularies, label, 0, 0)
  claim if result is some(found) { found.size == @capture_count() }
  claim if result is some(found) { are_within(found, @max_depths(vocabularies)) }
  claim terminates

  proof rest_fits(self, vocabularies, label, 0, 0)
  var at = Progress {}, positions = List<Size>()

  // Only the latest * is ever given another word. Lengthening an earlier one can't help, so this
  // takes no more than parts × words steps.
  var after_star: Progress? = none

  while at.word < label.size {
    invariant @is_reachable(at, label) and positions.size == at.captured
    invariant if after_star is some(star) {
      @is_reachable(star, label) and star.captured <= at.captured and star.word <= at.word
    }

    invariant @has_lost_no_match(vocabularies, label, at, after_star, positions)
    decreases (label.size - (after_star?.word else 0), @parts.size - at.part)

    proof later_match_advances(self, vocabularies, label, at.part, at.word + 1)
    proof star_matches_later(self, vocabularies, label, at.part, at.word + 1)
    proof star_matches_later(self, vocabularies, label, at.part, at.word)
    word = label[at.word]
    match @parts.get(at.part) {
      some(:star) => {
        at.part += 1
        after_star = at
      }
      some(:literal(literal)) if literal == word => {
        at = Progress { ..at, part: at.part + 1, word: at.word + 1 }
      }
      // Spellings differ in length, so with those, lengthening an earlier * can help after all.
      some(:capture(capture)) if capture.kind is :spelling(_) => return @search(vocabularies, label)
      some(:capture(capture)) if capture.kind.accepts(words.is_number(word)) => {
        positions.push(at.word)
        at = Progress { part: at.part + 1, word: at.word + 1, captured: at.captured + 1 }
      }
      else => {
        at = try after_star
        proof star_matches_later(self, vocabularies, label, at.part - 1, at.word + 2)
        at.word += 1
        after_star = at
        positions.truncate(at.captured)
      }
    }
  }

  proof only_stars_match_nothing(self, vocabularies, label, at.part)
  if not @parts[at.part..].all(part => part is :star) { return none }
  positions.map(position => Term(label[position]))
}
