// An alias rule: a pattern, a rank, and a template that fits the pattern.
import error
import server/store
import ./pattern { Pattern }
import ./placeholders
import ./template { Template }
import ./vocabulary
import ./words { Word }

pub type Source = Text where it.size <= 255

// A rule as its author wrote it. A larger rank is a better one.
pub data Definition { rank: Int, pattern: Source, template: Source }

pub type Rule { pub readonly definition: Definition, pattern: Pattern, template: Template }
  claim @template.capture_count == @pattern.capture_count()

pub Rule is store.Row
pub Rule is Equal

pub data Invalid { field: Literal, message: error.Sentence }

pub fn Rule.new(definition: Definition) -> Rule {
  claim if succeeds { result.definition == definition }
  claim if succeeds { result.pattern == pattern.parse(definition.pattern) }
  claim if succeeds {
    result.template.filled_with(result.pattern.names().map(name => placeholders.braced(name)))
      == definition.template
  }

  matcher = pattern.parse(definition.pattern) catch mistake {
    fail Invalid { field: "pattern", message: mistake.message }
  }

  builder = template.parse(definition.template, matcher.names()) catch mistake {
    fail Invalid { field: "template", message: mistake.message }
  }

  Rule { definition, pattern: matcher, template: builder }
}

// How many segments each of its identifiers has.
pub fn Rule.depth(self) -> Size { @template.depth() }

pub fn Rule.rank(self) -> Int { @definition.rank }

// Returns the identifier that this rule builds for a label, or none if it doesn't match.
pub fn Rule.apply(self, label: [Word]) -> Text? {
  claim match @pattern.match_from(label, 0, 0) {
    some(found) => result is some(identifier) and identifier == @template.filled_with(found)
    none => result is none
  }

  claim if result is some(identifier) { template.is_identifier(identifier, @depth()) }

  @template.build((try @pattern.captures(label)).map(word => vocabulary.Term(word)))
}
