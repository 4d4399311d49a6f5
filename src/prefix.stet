// What a tenant puts before all of their identifiers, such as `campus/b2`.
import ./segments
import ./template { is_identifier }

// It has the form of an identifier, or is empty if there's none.
pub type Prefix = Text
  where it.size <= 255 and (it.is_empty() or segments.is_path(it)),
    "must be empty, or up to 255 bytes of segments of a-z, 0-9 and _, joined by slashes"

// How many segments it adds to an identifier.
pub fn prefix_depth(prefix: Prefix) -> Size {
  claim result == if prefix.is_empty() { 0 } else { prefix.parts('/').size }

  if prefix.is_empty() { 0 } else { segments.depth_of(prefix) }
}

// The identifier for what a rule has built.
pub spec fn prefixed(prefix: [u8], built: [u8]) -> [u8] {
  if prefix.is_empty() { built } else { prefix + ['/'] + built }
}

pub fn add_prefix(prefix: Prefix, built: Str) -> Text {
  claim result == prefixed(prefix, built)

  if prefix.is_empty() { built } else { "{prefix}/{built}" }
}

pub proof fn stays_an_identifier(prefix: Prefix, built: [u8], depth: Int) {
  require is_identifier(built, depth - prefix_depth(prefix))

  claim is_identifier(prefixed(prefix, built), depth)
}

// So rules that disagree still do once the prefix is added.
pub proof fn keeps_apart(prefix: Prefix) {
  claim every one: Text {
    every another: Text {
      if prefixed(prefix, one) == prefixed(prefix, another) { one == another }
    }
  }
}
