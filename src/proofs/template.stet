// Why terms can be put side by side, or joined by slashes, and still make an identifier.
part of template

// It has the form of an identifier, with exactly this many segments.
spec fn has_segments(text: [u8], count: Int) -> Bool {
  is_identifier(text, count) and text.parts('/').size == count
}

proof fn slashes_part(text: [u8]) {
  decreases text.size

  claim text.parts('/').size == text.count(byte => byte == '/') + 1

  if text.find('/') is some(at) {
    prove text == text[..at] + ['/'] + text[at + 1..]
    parts_join(text[..at], '/', text[at + 1..])
    slashes_part(text[at + 1..])
  } else {
    parts_one(text, '/')
  }
}

proof fn term_has_segments(term: Term) {
  claim has_segments(term, depth_of(term))

  slashes_part(term)
}

proof fn slash_joins(one: [u8], count: Int, other: [u8], other_count: Int) {
  require has_segments(one, count), has_segments(other, other_count)

  claim has_segments(one + ['/'] + other, count + other_count)

  parts_join(one, '/', other)
}

proof fn slash_cuts(text: [u8], count: Int, at: Int) {
  require has_segments(text, count), text.find('/') == some(at)

  claim text == text[..at] + ['/'] + text[at + 1..]
  claim has_segments(text[..at], 1) and has_segments(text[at + 1..], count - 1)

  prove text == text[..at] + ['/'] + text[at + 1..]

  parts_join(text[..at], '/', text[at + 1..])
  prove text.parts('/')[0] == text[..at]
  prove text.parts('/')[1..] == text[at + 1..].parts('/')
}

// The last segment of one runs into the first of the other.
proof fn run_together(one: [u8], count: Int, other: [u8], other_count: Int) {
  require has_segments(one, count), has_segments(other, other_count)
  decreases one.size + other.size

  claim has_segments(one + other, count + other_count - 1)

  if one.find('/') is some(at) {
    slash_cuts(one, count, at)
    run_together(one[at + 1..], count - 1, other, other_count)
    slash_joins(one[..at], 1, one[at + 1..] + other, count + other_count - 2)
    prove one + other == one[..at] + ['/'] + (one[at + 1..] + other)
  } else if other.find('/') is some(at) {
    slash_cuts(other, other_count, at)
    run_together(one, count, other[..at], 1)
    slash_joins(one + other[..at], count, other[at + 1..], other_count - 1)
    prove one + other == (one + other[..at]) + ['/'] + other[at + 1..]
  } else {
    parts_one(one, '/')
    parts_one(other, '/')
    parts_one(one + other, '/')
  }
}

proof fn part_has_segments(part: Part, captures: [Term]) {
  require part is not :captured(index) or index < captures.size

  claim has_segments(filled_part(part, captures), 1 + slashes_in(part, captures.map(depth_of)))

  match part {
    :literal(text) => parts_one(text, '/')
    :captured(index) => term_has_segments(captures[index])
  }
}

proof fn segment_has_segments(parts: [Part], captures: [Term]) {
  spec depths = captures.map(depth_of)

  require parts.size > 0
  require every part in parts { part is not :captured(index) or index < captures.size }
  decreases parts.size

  claim has_segments(filled_segment(parts, captures), segment_depth(parts, depths))

  (earlier, last) = (parts[..parts.size - 1], parts[parts.size - 1])
  prove parts == earlier + [last]
  prove filled_segment(parts, captures)
    == filled_segment(earlier, captures) + filled_part(last, captures)
  prove segment_depth(parts, depths) == segment_depth(earlier, depths) + slashes_in(last, depths)
  part_has_segments(last, captures)
  if earlier.size > 0 {
    segment_has_segments(earlier, captures)
    run_together(
      filled_segment(earlier, captures),
      segment_depth(earlier, depths),
      filled_part(last, captures),
      1 + slashes_in(last, depths),
    )
  }
}

proof fn joined_have_segments(pieces: [[u8]], counts: [Int]) {
  require pieces.size == counts.size, pieces.size > 0
  require every index, piece in pieces { has_segments(piece, counts[index]) }
  decreases pieces.size

  claim has_segments(pieces.join("/"), counts.sum())

  if pieces.size > 1 {
    joined_have_segments(pieces[1..], counts[1..])
    prove pieces.join("/") == pieces[0] + ['/'] + pieces[1..].join("/")
    prove counts.sum() == counts[0] + counts[1..].sum()
    slash_joins(pieces[0], counts[0], pieces[1..].join("/"), counts[1..].sum())
  } else {
    prove pieces.join("/") == pieces[0] and counts.sum() == counts[0]
  }
}

proof fn filled_has_segments(template: Template, captures: [Term]) {
  spec depths = captures.map(depth_of)

  require captures.size == template.capture_count

  claim has_segments(template.filled_with(captures), template.depth_with(depths))

  prove every parts in template.segments {
    has_segments(filled_segment(parts, captures), segment_depth(parts, depths))
  } by {
    segment_has_segments(parts, captures)
  }

  joined_have_segments(
    template.segments.map(parts => filled_segment(parts, captures)),
    template.segments.map(parts => segment_depth(parts, depths)),
  )
}
