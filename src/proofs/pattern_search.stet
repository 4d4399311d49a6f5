// Why `Pattern.search` finds the match that `Pattern.match_from` describes.
part of pattern

spec fn Pattern.is_row(
  self,
  vocabularies: Vocabularies,
  label: [Word],
  part: Int,
  row: [Size?],
) -> Bool {
  row.size == label.size + 1
    and every start, cell in row { @is_cell(vocabularies, label, part, start, cell) }
}

spec fn Pattern.is_cell(
  self,
  vocabularies: Vocabularies,
  label: [Word],
  part: Int,
  start: Int,
  cell: Size?,
) -> Bool {
  match cell {
    some(end) => @match_from(vocabularies, label, part, start) is not none
      and (part == @parts.size or @is_step(vocabularies, label, part, start, end))
    none => @match_from(vocabularies, label, part, start) is none
  }
}

// The match from `start` is what this part takes up to `end`, and then the next part's match.
spec fn Pattern.is_step(
  self,
  vocabularies: Vocabularies,
  label: [Word],
  part: Int,
  start: Int,
  end: Int,
) -> Bool {
  if not (0 <= part < @parts.size and 0 <= start <= end <= label.size) { return false }

  whole = @match_from(vocabularies, label, part, start) else return false
  rest = @match_from(vocabularies, label, part + 1, end) else return false
  match @parts[part] {
    :star => whole == rest
    :literal(literal) => start < end and label[start] == literal and whole == rest
    :capture(capture) if capture.kind is :spelling(name) =>
      vocabularies.get(name)?.meaning(label[start..end]) is some(term) and whole == [term] + rest
    :capture(_) => start < end and whole == [Term(label[start])] + rest
  }
}

proof fn row_shows_matches(
  pattern: Pattern,
  vocabularies: Vocabularies,
  label: [Word],
  part: Int,
  row: [Size?],
) {
  require pattern.is_row(vocabularies, label, part, row)

  claim every word in 0..=label.size {
    (row[word] is none) == (pattern.match_from(vocabularies, label, part, word) is none)
  }
}

// A * takes each word from which the rest can't match.
proof fn star_skips(
  pattern: Pattern,
  vocabularies: Vocabularies,
  label: [Word],
  part: Int,
  start: Int,
  end: Int,
) {
  require 0 <= part < pattern.parts.size, pattern.parts[part] is :star
  require 0 <= start <= end <= label.size + 1
  require every word in start..end {
    pattern.match_from(vocabularies, label, part + 1, word) is none
  }

  decreases end - start

  claim pattern.match_from(vocabularies, label, part, start)
    == pattern.match_from(vocabularies, label, part, end)

  if start < end {
    star_skips(pattern, vocabularies, label, part, start + 1, end)
  }
}

// A vocabulary passes over each end at which there's no spelling, or from which the rest can't
// match.
proof fn spelling_skips(
  pattern: Pattern,
  vocabularies: Vocabularies,
  label: [Word],
  part: Int,
  name: Name,
  start: Int,
  end: Int,
  furthest: Int,
) {
  require 0 <= part < pattern.parts.size, 0 <= start <= end <= furthest <= label.size
  require every word in end + 1..=furthest {
    vocabularies.get(name)?.meaning(label[start..word]) is none
      or pattern.match_from(vocabularies, label, part + 1, word) is none
  }

  decreases furthest - end

  claim pattern.match_spelling(vocabularies, label, part, name, start, furthest)
    == pattern.match_spelling(vocabularies, label, part, name, start, end)

  if end < furthest {
    spelling_skips(pattern, vocabularies, label, part, name, start, end, furthest - 1)
  }
}

// Where this part ends, if there's a match from `start`.
spec fn Pattern.end_of(
  self,
  vocabularies: Vocabularies,
  label: [Word],
  part: Int,
  start: Int,
) -> Int {
  decreases label.size - start

  claim if part < @parts.size and @match_from(vocabularies, label, part, start) is not none {
    @is_step(vocabularies, label, part, start, result)
  }

  match @parts.get(part) {
    some(:star)
      if start >= label.size or @match_from(vocabularies, label, part + 1, start) is not none =>
        start
    some(:star) => @end_of(vocabularies, label, part, start + 1)
    some(:capture(capture)) if capture.kind is :spelling(name) =>
      @spelling_end(vocabularies, label, part, name, start, label.size)
    else => start + 1
  }
}

spec fn Pattern.spelling_end(
  self,
  vocabularies: Vocabularies,
  label: [Word],
  part: Int,
  name: Name,
  start: Int,
  end: Int,
) -> Int {
  decreases end

  claim if @match_spelling(vocabularies, label, part, name, start, end) is some(whole) {
    0 <= start < result <= label.size
      and vocabularies.get(name)?.meaning(label[start..result]) is some(term)
      and @match_from(vocabularies, label, part + 1, result) is some(rest)
      and whole == [term] + rest
  }

  if not (0 <= start < end <= label.size) { return end }
  if vocabularies.get(name)?.meaning(label[start..end]) is not none
      and @match_from(vocabularies, label, part + 1, end) is not none {
    return end
  }

  @spelling_end(vocabularies, label, part, name, start, end - 1)
}

proof fn literals_are_needed(
  pattern: Pattern,
  vocabularies: Vocabularies,
  label: [Word],
  part: Int,
  start: Int,
) {
  require 0 <= part
  decreases pattern.parts.size - part

  claim if pattern.match_from(vocabularies, label, part, start) is not none {
    every later in part..pattern.parts.size {
      if pattern.parts[later] is :literal(word) { label.has(word) }
    }
  }

  if part < pattern.parts.size {
    literals_are_needed(
      pattern,
      vocabularies,
      label,
      part + 1,
      pattern.end_of(vocabularies, label, part, start),
    )
  }
}

proof fn every_part_is_needed(
  pattern: Pattern,
  vocabularies: Vocabularies,
  label: [Word],
  part: Int,
  start: Int,
  later: Int,
) {
  require 0 <= part <= later <= pattern.parts.size
  require every word in 0..=label.size {
    pattern.match_from(vocabularies, label, later, word) is none
  }

  decreases later - part

  claim pattern.match_from(vocabularies, label, part, start) is none

  if part < later {
    every_part_is_needed(
      pattern,
      vocabularies,
      label,
      part + 1,
      pattern.end_of(vocabularies, label, part, start),
      later,
    )
  }
}

proof fn rest_fits(
  pattern: Pattern,
  vocabularies: Vocabularies,
  label: [Word],
  part: Int,
  start: Int,
) {
  require 0 <= part <= pattern.parts.size
  decreases pattern.parts.size - part

  claim if pattern.match_from(vocabularies, label, part, start) is some(found) {
    are_within(found, depths_in(pattern.parts[part..], vocabularies))
  }

  if part < pattern.parts.size {
    rest_fits(
      pattern,
      vocabularies,
      label,
      part + 1,
      pattern.end_of(vocabularies, label, part, start),
    )
  }
}
