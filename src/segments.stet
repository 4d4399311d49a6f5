// What identifiers are made of, and so also words, terms, prefixes and names.

// Text that can stand between two slashes of an identifier.
pub type Segment = Text where is_segment(it)

// The name of a rule or a vocabulary.
pub type Name = Text where it.size <= 64 and is_segment(it)

pub fn is_segment(text: [u8]) -> Bool { not text.is_empty() and text.all(is_segment_byte) }

fn is_segment_byte(byte: u8) -> Bool { byte is 'a'..='z' | '0'..='9' | '_' }

// A path has the form of an identifier, which is one or more segments joined by slashes.
pub fn is_path(text: Str) -> Bool { text.split('/').all(is_segment) }

// How many segments it has.
pub fn depth_of(path: Str) -> Size { path.bytes.count(byte => byte == '/') + 1 }
