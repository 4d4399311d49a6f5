// An alias rule: a pattern, a rank, and a template that fits the pattern.
part upgrades/rule

import error
import server/store
import ./pattern { Pattern }
import ./placeholders
import ./template { Template }
import ./vocabulary { Vocabularies }
import ./words { Word }

pub type Source = Text where it.size <= 255

// A rule as its author wrote it. A larger rank is a better one.
pub data Definition { rank: Int, pattern: Source, template: Source }

pub type Rule { pub readonly definition: Definition, pattern: Pattern, template: Template }
  claim @template.capture_count == @pattern.capture_count()

pub Rule is Equal

pub data Invalid { field: Literal, message: error.Sentence }

pub fn Rule.new(definition: Definition) -> Rule {
  claim if succeeds { result.definition == definition }
  claim if succeeds { result.pattern == pattern.parse(definition.pattern) }
  claim if succeeds {
    result.template.filled_with(result.pattern.names().map(name => placeholders.braced(name)))
      == definition.template
  }

  matcher = pattern.parse(definition.pattern) catch mistake {
    fail Invalid { field: "pattern", message: mistake.message }
  }

  builder = template.parse(definition.template, matcher.names()) catch mistake {
    fail Invalid { field: "template", message: mistake.message }
  }

  Rule { definition, pattern: matcher, template: builder }
}

pub fn Rule.uses(self, name: Str) -> Bool { @pattern.uses(name) }

// Whether every vocabulary that it uses is among these.
pub fn Rule.is_covered_by(self, vocabularies: Vocabularies) -> Bool {
  @pattern.is_covered_by(vocabularies)
}

// The most segments that its identifiers can have, with the deepest term in each place.
pub spec fn Rule.depth(self, vocabularies: Vocabularies) -> Int {
  @template.depth_with(@pattern.depths(vocabularies))
}

pub fn Rule.count_segments(self, vocabularies: Vocabularies) -> Int {
  claim result == @depth(vocabularies)

  @template.count_segments(@pattern.depths(vocabularies))
}

pub fn Rule.rank(self) -> Int { @definition.rank }

// Returns the identifier that this rule builds for a label, or none if it doesn't match.
pub fn Rule.apply(self, vocabularies: Vocabularies, label: [Word]) -> Text? {
  claim match @pattern.match_from(vocabularies, label, 0, 0) {
    some(found) => result is some(identifier) and identifier == @template.filled_with(found)
    none => result is none
  }

  claim if result is some(identifier) { template.is_identifier(identifier, @depth(vocabularies)) }

  captures = try @pattern.captures(vocabularies, label)
  proof template.stays_within(@template, captures, @pattern.max_depths(vocabularies))
  @template.build(captures)
}

pub proof fn same_meanings_same_identifier(
  rule: Rule,
  one: Vocabularies,
  another: Vocabularies,
  label: [Word],
) {
  require vocabulary.mean_the_same(one, another)
  require rule.apply(one, label) returns _, rule.apply(another, label) returns _

  claim rule.apply(one, label) == rule.apply(another, label)

  pattern.same_meanings_same_match(rule.pattern, one, another, label, 0, 0)
}
