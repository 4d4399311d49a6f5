// Why terms can be put side by side, or joined by slashes, and still make an identifier.
part of template

// It has the form of an identifier, with exactly this many segments.
spec fn has_segments(text: [u8], count: Int) -> Bool {
  is_identifier(text, count) and text.parts('/').size == count
}

proof fn term_has_segments(term: Term) { claim has_segments(term, depth_of(term)) }

// The last segment of one runs into the first of the other.
proof fn run_together(one: [u8], count: Int, other: [u8], other_count: Int) {
  require has_segments(one, count), has_segments(other, other_count)
  decreases one.size + other.size

  claim has_segments(one + other, count + other_count - 1)

  if one.find('/') is some(at) {
    run_together(one[at + 1..], count - 1, other, other_count)
  } else if other.find('/') is some(at) {
    run_together(one, count, other[..at], 1)
  }
}

proof fn part_has_segments(part: Part, captures: [Term]) {
  require part is not :captured(index) or index < captures.size

  claim has_segments(filled_part(part, captures), 1 + slashes_in(part, captures.map(depth_of)))

  match part {
    :literal(text) => parts_one(text, '/')
    :captured(index) => term_has_segments(captures[index])
  }
}

proof fn segment_has_segments(parts: [Part], captures: [Term]) {
  spec depths = captures.map(depth_of)

  require parts.size > 0
  require every part in parts { part is not :captured(index) or index < captures.size }
  decreases parts.size

  claim has_segments(filled_segment(parts, captures), segment_depth(parts, depths))

  (earlier, last) = (parts[..parts.size - 1], parts[parts.size - 1])
  part_has_segments(last, captures)
  if earlier.size > 0 {
    segment_has_segments(earlier, captures)
    run_together(
      filled_segment(earlier, captures),
      segment_depth(earlier, depths),
      filled_part(last, captures),
      1 + slashes_in(last, depths),
    )
  }
}

proof fn joined_have_segments(pieces: [[u8]], counts: [Int]) {
  require pieces.size == counts.size, pieces.size > 0
  require every index, piece in pieces { has_segments(piece, counts[index]) }
  decreases pieces.size

  claim has_segments(pieces.join("/"), counts.sum())

  if pieces.size > 1 { joined_have_segments(pieces[1..], counts[1..]) }
}

proof fn filled_has_segments(template: Template, captures: [Term]) {
  spec depths = captures.map(depth_of)

  require captures.size == template.capture_count

  claim has_segments(template.filled_with(captures), template.depth_with(depths))

  prove every parts in template.segments {
    has_segments(filled_segment(parts, captures), segment_depth(parts, depths))
  } by {
    segment_has_segments(parts, captures)
  }

  joined_have_segments(
    template.segments.map(parts => filled_segment(parts, captures)),
    template.segments.map(parts => segment_depth(parts, depths)),
  )
}
