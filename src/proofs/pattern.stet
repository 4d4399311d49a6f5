// Why `Pattern.captures` finds the match that `Pattern.match_from` describes, though it only ever
// goes back to the latest *.
part of pattern

spec fn Pattern.is_reachable(self, at: Progress, label: [Word]) -> Bool {
  at.part <= @parts.size
    and at.word <= label.size
    and at.captured == @parts[..at.part].count(part => part is :capture(_))
}

// The parts from `part` on match the words from `word` on, or from some later one.
spec fn Pattern.matches_later(
  self,
  vocabularies: Vocabularies,
  label: [Word],
  part: Int,
  word: Int,
) -> Bool {
  decreases label.size + 1 - word

  word <= label.size
    and (@match_from(vocabularies, label, part, word) is not none
      or @matches_later(vocabularies, label, part, word + 1))
}

spec fn words_at(label: [Word], positions: [Size]) -> List<Term> {
  positions.map(position => Term(label.get(position) else "_"))
}

// The match that has the words at these positions, and goes on from `part` and `word`.
spec fn Pattern.completed(
  self,
  vocabularies: Vocabularies,
  label: [Word],
  positions: [Size],
  part: Int,
  word: Int,
) -> List<Term>? {
  rest = try @match_from(vocabularies, label, part, word)
  words_at(label, positions) + rest
}

// The match that's left to try if the latest * is given another word.
spec fn Pattern.retried(
  self,
  vocabularies: Vocabularies,
  label: [Word],
  positions: [Size],
  after_star: Progress?,
) -> List<Term>? {
  star = try after_star
  @completed(
    vocabularies,
    label,
    positions.first_items(star.captured),
    star.part - 1,
    star.word + 1,
  )
}

// The answer is the match that's being tried, or else the one that's left to try. That one can only
// succeed where the parts from here on match at a later word, so it's safe to drop at the next *.
spec fn Pattern.has_lost_no_match(
  self,
  vocabularies: Vocabularies,
  label: [Word],
  at: Progress,
  after_star: Progress?,
  positions: [Size],
) -> Bool {
  retried = @retried(vocabularies, label, positions, after_star)
  (every position in positions { position < label.size })
    and (after_star is not some(star)
      or (0 < star.part <= @parts.size and @parts[star.part - 1] is :star))
    and (retried is none or @matches_later(vocabularies, label, at.part, at.word + 1))
    and @match_from(vocabularies, label, 0, 0)
      == (@completed(vocabularies, label, positions, at.part, at.word) else retried)
}

// A match that starts later is still later after a part that takes one word, unless a * takes up
// the gap.
proof fn later_match_advances(
  pattern: Pattern,
  vocabularies: Vocabularies,
  label: [Word],
  part: Int,
  word: Int,
) {
  require 0 <= part, 0 <= word

  claim if pattern.matches_later(vocabularies, label, part, word) and part < pattern.parts.size {
    if pattern.parts[part] is :star {
      pattern.match_from(vocabularies, label, part, word) is not none
    } else {
      (pattern.parts[part] is :capture(capture) and capture.kind is :spelling(_))
        or pattern.matches_later(vocabularies, label, part + 1, word + 1)
    }
  }
}

proof fn star_matches_later(
  pattern: Pattern,
  vocabularies: Vocabularies,
  label: [Word],
  part: Int,
  word: Int,
) {
  require 0 <= part, 0 <= word

  claim if part < pattern.parts.size and pattern.parts[part] is :star {
    (pattern.match_from(vocabularies, label, part, word) is not none)
      == pattern.matches_later(vocabularies, label, part + 1, word)
  }
}

proof fn only_stars_match_nothing(
  pattern: Pattern,
  vocabularies: Vocabularies,
  label: [Word],
  part: Int,
) {
  require 0 <= part <= pattern.parts.size

  claim pattern.match_from(vocabularies, label, part, label.size)
    == if pattern.parts[part..].all(each => each is :star) { some(List<Term>()) } else { none }
}

proof fn same_meanings_same_spelling(
  pattern: Pattern,
  one: Vocabularies,
  another: Vocabularies,
  label: [Word],
  part: Int,
  name: Name,
  word: Int,
  end: Int,
) {
  require vocabulary.mean_the_same(one, another), label.size <= Size.max_items()
  decreases (pattern.parts.size - part, 0, end)

  claim pattern.match_spelling(one, label, part, name, word, end)
    == pattern.match_spelling(another, label, part, name, word, end)

  if 0 <= part < pattern.parts.size and 0 <= word < end <= label.size {
    same_meanings_same_match(pattern, one, another, label, part + 1, end)
    same_meanings_same_spelling(pattern, one, another, label, part, name, word, end - 1)
  }
}
