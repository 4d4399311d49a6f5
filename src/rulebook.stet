// One tenant's rules and vocabularies, the prefix of their identifiers, and the depth that those
// have to fit. A rule that's too deep is refused here, as it's written, because a label that it
// matched couldn't be refused later.
import server/store
import ./prefix { Prefix, prefix_depth }
import ./rule { Rule }
import ./segments { Name }
import ./vocabulary { Vocabularies, Vocabulary }

pub const max_rules = 1_000
pub const max_vocabularies = 100
pub const max_spellings = 10_000

// The most segments that an identifier may have.
pub type Depth = Int where 1 <= it <= 32

pub type Rulebook {
  pub readonly rules: Map<Name, Rule> = Map(),
  pub readonly vocabularies: Vocabularies = Map(),
  pub readonly depth: Depth = 8,
  pub readonly prefix: Prefix = "",
  // Every edit raises this, so one tenant never has two different rulebooks with the same revision.
  pub readonly revision: Int = 0,
}
  claim every _, rule in @rules { rule.is_covered_by(@vocabularies) }
  claim every _, rule in @rules { fits(rule, @vocabularies, @prefix, @depth) }
  claim every method { @revision > old @revision or identical(self, old self) }

pub Rulebook is store.Row
pub Rulebook is Equal

// After the edit, this rule wouldn't fit the depth.
pub data TooDeep { rule: Name, rule_depth: Int, prefix_depth: Size, depth: Depth }

// Why an edit of a rule was turned down.
pub type RuleRejection = too_deep(TooDeep) | missing_vocabulary | too_many_rules | no_such_rule

// Why an edit of a vocabulary was turned down.
pub type VocabularyRejection =
  | too_deep(TooDeep)
  | vocabulary_in_use(rule: Name)
  | too_many_vocabularies
  | too_many_spellings
  | no_such_vocabulary

pub fn Rulebook.new() -> Rulebook {
  claim result.rules.is_empty() and result.depth == 8 and result.revision == 0
  claim result.vocabularies.is_empty() and result.prefix.is_empty()

  Rulebook {}
}

// The prefix is part of every identifier, so its segments count toward the depth.
pub spec fn fits(rule: Rule, vocabularies: Vocabularies, prefix: Prefix, depth: Depth) -> Bool {
  prefix_depth(prefix) + rule.depth(vocabularies) <= depth
}

fn check_depth(name: Name, rule: Rule, vocabularies: Vocabularies, prefix: Prefix, depth: Depth) {
  (added, rule_depth) = (prefix_depth(prefix), rule.count_segments(vocabularies))
  if rule_depth > depth - added {
    fail TooDeep { rule: name, rule_depth, prefix_depth: added, depth }
  }
}

pub fn Rulebook.set_settings(edit self, depth: Depth, prefix: Prefix) {
  claim succeeds == every _, rule in old @rules { fits(rule, @vocabularies, prefix, depth) }
  claim if succeeds {
    @depth == depth and @prefix == prefix and @revision > old @revision
  }

  claim identical(@rules, old @rules) and identical(@vocabularies, old @vocabularies)
  claim if fails { identical(self, old self) }

  for name, rule in @rules { check_depth(name, rule, @vocabularies, prefix, depth) }

  (@depth, @prefix) = (depth, prefix)
  @revision += 1
}

// The settings, the vocabularies and every other rule are as they were.
pub spec fn Rulebook.differs_only_at(self, before: Rulebook, name: [u8]) -> Bool {
  @depth == before.depth
    and @prefix == before.prefix
    and identical(@vocabularies, before.vocabularies)
    and every other: Name {
      other == name or @rules.get(other) == before.rules.get(other)
    }
}

// Adds the rule, or replaces the one that has this name.
pub fn Rulebook.put(edit self, name: Name, take rule: Rule) {
  spec has_room = (old @rules).size < 1_000 or (old @rules).has(name)
  claim succeeds
    == (has_room
      and rule.is_covered_by(@vocabularies)
      and fits(rule, @vocabularies, @prefix, @depth))
  claim if succeeds { @rules.get(name) == some(rule) and @revision > old @revision }
  claim @differs_only_at(old self, name)
  claim if fails { identical(self, old self) }

  if not rule.is_covered_by(@vocabularies) { fail RuleRejection.missing_vocabulary }
  check_depth(name, rule, @vocabularies, @prefix, @depth) catch too_deep {
    fail RuleRejection.too_deep(too_deep)
  }

  if @rules.size >= max_rules and not @rules.has(name) { fail RuleRejection.too_many_rules }

  @rules[name] = rule
  @revision += 1
}

pub fn Rulebook.remove(edit self, name: Name) {
  claim succeeds == (old @rules).has(name)
  claim if succeeds { not @rules.has(name) and @revision > old @revision }
  claim @differs_only_at(old self, name)
  claim if fails { identical(self, old self) }

  if @rules.swap_remove(name) is none { fail RuleRejection.no_such_rule }
  @revision += 1
}

// The settings, the rules and every other vocabulary are as they were.
pub spec fn Rulebook.differs_only_at_vocabulary(self, before: Rulebook, name: [u8]) -> Bool {
  @depth == before.depth
    and @prefix == before.prefix
    and identical(@rules, before.rules)
    and every other: Name {
      other == name or identical(@vocabularies.get(other), before.vocabularies.get(other))
    }
}

// Adds the vocabulary, or replaces the one that has this name.
pub fn Rulebook.put_vocabulary(edit self, name: Name, new: Frozen<Vocabulary>) {
  spec wanted = with_vocabulary(old @vocabularies, name, new)
  claim succeeds
    == (wanted.size <= 100
      and wanted.values().sum(each => each.spelling_count) <= 10_000
      and every _, rule in @rules { fits(rule, wanted, @prefix, @depth) })
  claim if succeeds {
    identical(@vocabularies.get(name), some(new)) and @revision > old @revision
  }

  claim @differs_only_at_vocabulary(old self, name)
  claim if fails { identical(self, old self) }

  vocabularies = with_vocabulary(@vocabularies, name, new)
  if vocabularies.size > max_vocabularies { fail VocabularyRejection.too_many_vocabularies }
  if vocabularies.values().sum(each => each.spelling_count) > max_spellings {
    fail VocabularyRejection.too_many_spellings
  }

  for rule_name, rule in @rules {
    check_depth(rule_name, rule, vocabularies, @prefix, @depth) catch too_deep {
      fail VocabularyRejection.too_deep(too_deep)
    }
  }

  @vocabularies = vocabularies
  @revision += 1
}

fn with_vocabulary(
  take vocabularies: Vocabularies,
  name: Name,
  new: Frozen<Vocabulary>,
) -> Vocabularies {
  vocabularies[name] = new
  vocabularies
}

pub fn Rulebook.remove_vocabulary(edit self, name: Name) {
  claim succeeds
    == ((old @vocabularies).has(name) and every _, rule in @rules { not rule.uses(name) })
  claim if fails :vocabulary_in_use(named) { @rules.get(named) is some(rule) and rule.uses(name) }
  claim if succeeds { not @vocabularies.has(name) and @revision > old @revision }
  claim @differs_only_at_vocabulary(old self, name)
  claim if fails { identical(self, old self) }

  for rule_name, rule in @rules {
    if rule.uses(name) { fail VocabularyRejection.vocabulary_in_use(rule: rule_name) }
  }

  if @vocabularies.swap_remove(name) is none { fail VocabularyRejection.no_such_vocabulary }
  @revision += 1
}
