// One tenant's rules, and the depth that their identifiers have to fit. A rule that's too deep is
// refused here, as it's written, because a label that it matched couldn't be refused later.
import server/store
import ./rule { Rule }
import ./words

pub const max_rules = 1_000

// The most segments that an identifier may have.
pub type Depth = Int where 1 <= it <= 32

pub type RuleName = Text where it.size <= 64 and words.is_segment(it)

pub type Rulebook {
  pub readonly rules: Map<RuleName, Rule> = Map(),
  pub readonly depth: Depth = 8,
  // Every edit raises this, so one tenant never has two different rulebooks with the same revision.
  pub readonly revision: Int = 0,
}
  claim every _, rule in @rules { rule.depth() <= @depth }

pub Rulebook is store.Row
pub Rulebook is Equal

// Why an edit was turned down.
pub type Rejection = too_deep(rule_depth: Size, depth: Depth) | too_many_rules | no_such_rule

pub fn Rulebook.new() -> Rulebook { Rulebook {} }

pub fn Rulebook.set_depth(edit self, depth: Depth) {
  claim if succeeds { @depth == depth and @revision > old @revision }

  for _, rule in @rules {
    if rule.depth() > depth {
      fail Rejection.too_deep(rule_depth: rule.depth(), depth: depth)
    }
  }

  @depth = depth
  @revision += 1
}

// Adds the rule, or replaces the one that has this name.
pub fn Rulebook.put(edit self, name: RuleName, take rule: Rule) {
  claim if succeeds { @revision > old @revision }

  if rule.depth() > @depth {
    fail Rejection.too_deep(rule_depth: rule.depth(), depth: @depth)
  }

  if @rules.size >= max_rules and not @rules.has(name) { fail Rejection.too_many_rules }

  @rules[name] = rule
  @revision += 1
}

pub fn Rulebook.remove(edit self, name: RuleName) {
  claim if succeeds { @revision > old @revision }

  if @rules.swap_remove(name) is none { fail Rejection.no_such_rule }
  @revision += 1
}
