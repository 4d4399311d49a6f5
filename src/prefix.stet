// What a tenant puts before all of their identifiers, such as `campus/b2`.
import ./words

// It has the form of an identifier, or is empty if there's none.
pub type Prefix = Text
  where it.size <= 255 and (it.is_empty() or has_segments(it)),
    "must be empty, or up to 255 bytes of segments of a-z, 0-9 and _, joined by slashes"

fn has_segments(text: Str) -> Bool { text.split('/').all(words.is_segment) }
