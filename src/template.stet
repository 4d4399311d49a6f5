// A template builds an identifier from the words and terms that a pattern captured, as in
// `site/ahu{unit}/supply_air/temp`. All that could spoil an identifier is refused as the template
// is read, so building one can't fail.
part proofs/template

import server/store
import ./placeholders { Mistake, braced }
import ./segments { Segment, depth_of }
import ./vocabulary { Term, are_within }

type Part = literal(Segment) | captured(Size)

pub type Template { segments: List<List<Part>>, pub readonly capture_count: Size }
  claim not @segments.is_empty()
  claim every parts in @segments { is_buildable(parts, @capture_count) }

pub Template is store.Row
pub Template is Equal

fn is_buildable(parts: [Part], capture_count: Int) -> Bool {
  not parts.is_empty() and parts.all(part => part is not :captured(index) or index < capture_count)
}

// The template's text, with `fillings[i]` wherever it has the pattern's placeholder number i.
pub spec fn Template.filled_with(self, fillings: [[u8]]) -> [u8] {
  @segments.map(parts => filled_segment(parts, fillings)).join("/")
}

spec fn filled_segment(parts: [Part], fillings: [[u8]]) -> [u8] {
  parts.flat_map(part => filled_part(part, fillings))
}

spec fn filled_part(part: Part, fillings: [[u8]]) -> [u8] {
  match part {
    :literal(text) => text
    :captured(index) => fillings.get(index) else []
  }
}

// `names` are those of the pattern's placeholders. Fails with a Mistake.
pub fn parse(source: Str, names: [Text]) -> Template {
  claim if succeeds { result.capture_count == names.size }

  // Putting each placeholder back gives the source, so `build` puts each capture where it was
  // named.
  claim if succeeds {
    result.filled_with(names.map(name => braced(name))) == source
  }

  var segments = List<List<Part>>()
  for segment in source.split('/').list() { segments.push(parse_segment(segment, names)) }

  proof parts_rejoin(source, source.parts('/'), "/")
  Template { segments, capture_count: names.size }
}

fn parse_segment(source: Str, names: [Text]) -> List<Part> {
  claim if succeeds { is_buildable(result, names.size) }
  claim if succeeds {
    filled_segment(result, names.map(name => braced(name))) == source
  }

  var parts = List<Part>()
  for piece in placeholders.scan(source) {
    parts.push(match piece {
      :text(text) => :literal(Segment.of(text)
        else fail Mistake { message: "may have only a-z, 0-9, _ and / outside its placeholders" })
      :placeholder(name) => :captured(names.find(name)
        else fail Mistake { message: "has a placeholder that the pattern doesn't name" })
    })
  }

  if parts.is_empty() { fail Mistake { message: "has an empty segment" } }
  parts
}

// How many segments it builds, if the pattern's placeholder number i captures `depths[i]` of them.
// Each slash in a capture adds one.
pub spec fn Template.depth_with(self, depths: [Size]) -> Int {
  @segments.sum(parts => segment_depth(parts, depths))
}

spec fn segment_depth(parts: [Part], depths: [Size]) -> Int {
  1 + parts.sum(part => slashes_in(part, depths))
}

spec fn slashes_in(part: Part, depths: [Size]) -> Int {
  if part is :captured(index) and depths.get(index) is some(depth) { depth - 1 } else { 0 }
}

pub fn Template.count_segments(self, depths: [Size]) -> Int {
  require depths.size == @capture_count

  claim result == @depth_with(depths)

  var depth: Int = @segments.size
  for parts in @segments {
    for part in parts {
      if part is :captured(index) { depth += depths[index] - 1 }
    }
  }

  depth
}

// Shallower captures never make a deeper identifier.
pub proof fn stays_within(template: Template, captures: [Term], depths: [Size]) {
  require are_within(captures, depths)

  claim template.depth_with(captures.map(depth_of)) <= template.depth_with(depths)

  prove every parts in template.segments {
    segment_depth(parts, captures.map(depth_of)) <= segment_depth(parts, depths)
  }
}

// The shape that the spec demands of an identifier.
pub spec fn is_identifier(text: [u8], max_depth: Int) -> Bool {
  text.parts('/').size <= max_depth and every segment in text.parts('/') {
    segment.size > 0
      and every byte in segment { 'a' <= byte <= 'z' or '0' <= byte <= '9' or byte == '_' }
  }
}

pub fn Template.build(self, captures: [Term]) -> Text {
  require captures.size == @capture_count

  claim result == @filled_with(captures)
  spec depth = @depth_with(captures.map(depth_of))
  claim is_identifier(result, depth)
  claim result.parts('/').size == depth

  proof filled_has_segments(self, captures)
  @segments.map(parts => build_segment(parts, captures)).join("/")
}

fn build_segment(parts: [Part], captures: [Term]) -> Text {
  require is_buildable(parts, captures.size)

  claim result == filled_segment(parts, captures)

  var segment = ""
  for part in parts {
    match part {
      :literal(text) => segment.add(text)
      :captured(index) => segment.add(captures[index])
    }
  }

  segment
}
