// Reads the patterns that earlier releases saved.
part of pattern

pub Pattern is store.Row {
  version = 2

  // An old pattern is only ever in an old rule, whose upgrade replaces it with `parse_saved` of its
  // text. So its words needn't be mended here.
  fn upgrade(take old: PatternV1) -> Pattern { Pattern { parts: old.parts } }
}

// In this version, control characters, U+200B, U+FEFF and dashes other than - were parts of words.
data PatternV1 { parts: List<Part> }
pub PatternV1 is store.Row

// Reads a pattern that an earlier release accepted. It may now have no parts, and then matches the
// labels that have no words.
pub fn parse_saved(source: Str) -> Pattern? {
  Pattern { parts: parse_parts(source) catch _ { return none } }
}
