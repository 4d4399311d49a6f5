// A pattern says which labels a rule matches, as in `ahu {unit:number} sat *`. It's compared with
// the whole label, a word at a time.
import server/store
import ./placeholders { Mistake }
import ./words { Word }

type Part = literal(Word) | capture(Capture) | star
data Capture { name: Text, kind: Kind }
type Kind = number | letters | either

pub type Pattern { parts: List<Part> }
pub Pattern is store.Row
pub Pattern is Equal

// Fails with a Mistake.
pub fn parse(source: Str) -> Pattern {
  var parts = List<Part>(), names = Set<Text>()
  for piece in placeholders.scan(source) {
    match piece {
      :text(text) => for index, between_stars in text.split('*').list() {
        if index > 0 { parts.push(:star) }
        for word in words.split(between_stars) { parts.push(:literal(word)) }
      }
      :placeholder(inside) => {
        capture = parse_capture(inside)
        if not names.add(capture.name) { fail Mistake { message: "uses a name twice" } }
        parts.push(:capture(capture))
      }
    }
  }

  if parts.is_empty() {
    fail Mistake { message: "needs a word, a placeholder or a *" }
  }

  Pattern { parts }
}

fn parse_capture(inside: Str) -> Capture {
  (name, kind_name) = inside.cut(':')
  if not words.is_segment(name) {
    fail Mistake { message: "must name each placeholder with a-z, 0-9 and _" }
  }

  kind: Kind = match kind_name {
    none => :either
    some("number") => :number
    some("letters") => :letters
    some(_) => fail Mistake { message: "has a placeholder whose kind isn't number or letters" }
  }

  Capture { name, kind }
}

pub fn Pattern.capture_count(self) -> Size { @parts.count(part => part is :capture(_)) }

// The placeholders' names, in the order in which `captures` returns their words.
pub fn Pattern.names(self) -> List<Text> {
  claim result.size == @capture_count()

  @parts.filter_map(part => if part is :capture(capture) { some(copy capture.name) } else { none })
}

table Kind.accepts(self, is_number: Bool) -> Bool {
  :number  | true  => true
  :letters | false => true
  :either  | _     => true
  _        | _     => false
}

// Where a match has got to, and how many words it has captured on the way.
data Progress { part: Size = 0, word: Size = 0, captured: Size = 0 }

spec fn Pattern.is_reachable(self, at: Progress, label: [Word]) -> Bool {
  at.part <= @parts.size
    and at.word <= label.size
    and at.captured == @parts[..at.part].count(part => part is :capture(_))
}

// Returns the word for each placeholder, or none if the label doesn't match. If it can match in
// several ways, each * takes as few words as it can, starting with the first.
pub fn Pattern.captures(self, label: [Word]) -> List<Word>? {
  claim if result is some(found) { found.size == @capture_count() }
  claim terminates

  var at = Progress {}, positions = List<Size>()

  // Only the latest * is ever given another word. Lengthening an earlier one can't help, so this
  // takes no more than parts × words steps.
  var after_star: Progress? = none

  while at.word < label.size {
    invariant @is_reachable(at, label) and positions.size == at.captured
    invariant if after_star is some(star) {
      @is_reachable(star, label) and star.captured <= at.captured and star.word <= at.word
    }

    decreases (label.size - (after_star?.word else 0), @parts.size - at.part)

    word = label[at.word]
    match @parts.get(at.part) {
      some(:star) => {
        at.part += 1
        after_star = at
      }
      some(:literal(literal)) if literal == word => {
        at = Progress { ..at, part: at.part + 1, word: at.word + 1 }
      }
      some(:capture(capture)) if capture.kind.accepts(words.is_number(word)) => {
        positions.push(at.word)
        at = Progress { part: at.part + 1, word: at.word + 1, captured: at.captured + 1 }
      }
      else => {
        at = try after_star
        at.word += 1
        after_star = at
        positions.truncate(at.captured)
      }
    }
  }

  if not @parts[at.part..].all(part => part is :star) { return none }
  positions.map(position => copy label[position])
}
