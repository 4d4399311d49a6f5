// An alias rule: a pattern, a rank, and a template that fits the pattern.
import error
import server/store
import ./pattern { Pattern }
import ./template { Template }
import ./words { Word }

pub type Source = Text where it.size <= 255

// A rule as its author wrote it. A larger rank is a better one.
pub data Definition { rank: Int, pattern: Source, template: Source }

pub type Rule { pub readonly definition: Definition, pattern: Pattern, template: Template }
  claim @template.capture_count == @pattern.capture_count()

pub Rule is store.Row
pub Rule is Equal

pub data Invalid { field: Literal, message: error.Sentence }

pub fn Rule.new(definition: Definition) -> Rule {
  claim if succeeds { result.definition == definition }

  matcher = pattern.parse(definition.pattern) catch mistake {
    fail Invalid { field: "pattern", message: mistake.message }
  }

  builder = template.parse(definition.template, matcher.names()) catch mistake {
    fail Invalid { field: "template", message: mistake.message }
  }

  Rule { definition, pattern: matcher, template: builder }
}

// How many segments each of its identifiers has.
pub fn Rule.depth(self) -> Size { @template.depth() }

pub fn Rule.rank(self) -> Int { @definition.rank }

// Returns the identifier that this rule builds for a label, or none if it doesn't match.
pub fn Rule.apply(self, label: [Word]) -> Text? {
  claim (result is none) == (@pattern.captures(label) is none)
  claim if result is some(identifier) { template.is_identifier(identifier, @depth()) }

  @template.build(try @pattern.captures(label))
}
