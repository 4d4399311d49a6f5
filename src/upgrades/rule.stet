// Reads the rules that earlier releases saved, by splitting their text into words in today's way.
part of rule

pub Rule is store.Row {
  version = 2

  // The text is read again, since its words don't show whether a space stood between two of them.
  fn upgrade(take old: RuleV1) -> Rule {
    // The old words are dropped on purpose. Without this, `stet check` takes them for forgotten.
    _ = old.pattern

    matcher = pattern.parse_saved(old.definition.pattern) else panic("RuleV1 has tested this")
    Rule { definition: old.definition, pattern: matcher, template: old.template }
  }
}

// In this version, invisible characters were parts of words.
data RuleV1 { definition: Definition, pattern: Pattern, template: Template }
  where can_fill(definition.pattern, template)

pub RuleV1 is store.Row

fn can_fill(source: Str, builder: Template) -> Bool {
  pattern.parse_saved(source) is some(matcher) and matcher.capture_count() == builder.capture_count
}
