// What a tenant puts before all of their identifiers, such as `campus/b2`.
import ./words

// It has the form of an identifier, or is empty if there's none.
pub type Prefix = Text
  where it.size <= 255 and (it.is_empty() or has_segments(it)),
    "must be empty, or up to 255 bytes of segments of a-z, 0-9 and _, joined by slashes"

fn has_segments(text: Str) -> Bool { text.split('/').all(words.is_segment) }

// How many segments it adds to an identifier.
pub fn prefix_depth(prefix: Prefix) -> Size {
  if prefix.is_empty() { 0 } else { prefix.bytes.count(byte => byte == '/') + 1 }
}

pub fn add_prefix(prefix: Prefix, built: Str) -> Text {
  if prefix.is_empty() { built } else { "{prefix}/{built}" }
}
