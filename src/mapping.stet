// Decides what a label maps to under a rulebook.
import json { Json }
import ./prefix { add_prefix, prefixed }
import ./rule { Rule, same_meanings_same_identifier }
import ./rulebook { Rulebook }
import ./template
import ./vocabulary { mean_the_same }
import ./words { Word }

// `rules` names every matching rule of the best rank, in alphabetical order.
pub type Outcome =
  | mapped(identifier: Text, rules: List<Text>)
  | conflict(rules: List<Text>)
  | no_match
  | too_long  // Only a batch can have such a label, and it never reaches `map_label`.

pub Outcome is Json

// The rule matches the label, and no rule that outranks it does.
spec fn is_best(book: Rulebook, rule: Rule, label: [Word]) -> Bool {
  rule.apply(book.vocabularies, label) is not none and every _, other in book.rules {
    if other.apply(book.vocabularies, label) is not none {
      other.definition.rank <= rule.definition.rank
    }
  }
}

// There's a best rule, and every best rule builds what follows the prefix in this identifier.
spec fn is_agreed(book: Rulebook, label: [Word], identifier: [u8]) -> Bool {
  (any _, rule in book.rules { is_best(book, rule, label) }) and every _, rule in book.rules {
    if is_best(book, rule, label) {
      rule.apply(book.vocabularies, label) is some(built)
        and prefixed(book.prefix, built) == identifier
    }
  }
}

// The names are those of all the best rules and no others, once each and in order.
spec fn names_best_rules(book: Rulebook, label: [Word], names: [Text]) -> Bool {
  (every name in names {
    book.rules.get(name) is some(rule) and is_best(book, rule, label)
  })
    and (every name, rule in book.rules {
      if is_best(book, rule, label) { names.has(name) }
    })
    and names.strictly_sorted((a, b) => a < b)
}

pub fn map_label(book: Rulebook, text: Str) -> Outcome {
  spec label = words.split(text)

  // Two best rules that disagree get the label refused, and both are named.
  claim every name, rule in book.rules {
    every other_name, other in book.rules {
      if is_best(book, rule, label)
          and is_best(book, other, label)
          and rule.apply(book.vocabularies, label) != other.apply(book.vocabularies, label) {
        result is :conflict(names) and names.has(name) and names.has(other_name)
      }
    }
  }

  // A best rule that no other best rule disagrees with always gets its way.
  claim every _, rule in book.rules {
    if is_best(book, rule, label) and every _, other in book.rules {
      if is_best(book, other, label) {
        other.apply(book.vocabularies, label) == rule.apply(book.vocabularies, label)
      }
    } {
      result is :mapped(identifier, _)
        and rule.apply(book.vocabularies, label) is some(built)
        and identifier == prefixed(book.prefix, built)
    }
  }

  // A label is mapped exactly when the best rules agree on its identifier.
  claim every identifier: Text {
    is_agreed(book, label, identifier) == (result is :mapped(given, _) and given == identifier)
  }

  claim if result is :mapped(_, names) | :conflict(names) { names_best_rules(book, label, names) }

  claim (result is :no_match)
    == every _, rule in book.rules { rule.apply(book.vocabularies, label) is none }
  claim if result is :mapped(identifier, _) { template.is_identifier(identifier, book.depth) }
  claim if result is :mapped(identifier, _) and not book.prefix.is_empty() {
    identifier.starts_with(book.prefix) and identifier.get(book.prefix.size) == some('/')
  }

  claim result is not :too_long
  claim never panics

  best = best_matches(book, words.split(text))
  first = best.first() else return :no_match
  rules = best.map(each => copy each.name).sorted()
  if best.any(each => each.identifier != first.identifier) { return :conflict(rules: rules) }

  proof prefix.stays_an_identifier(book.prefix, first.identifier, book.depth)
  :mapped(identifier: add_prefix(book.prefix, first.identifier), rules: rules)
}

data Match { name: Text, rank: Int, identifier: Text }

// Returns the matches of the best rank.
fn best_matches(book: Rulebook, label: [Word]) -> List<Match> {
  claim every each in result {
    book.rules.get(each.name) is some(rule)
      and is_best(book, rule, label)
      and rule.apply(book.vocabularies, label) == some(each.identifier)
  }

  claim every name, rule in book.rules {
    if is_best(book, rule, label) {
      any each in result { each.name == name }
    }
  }

  claim result.all_distinct(each => each.name)
  claim result.is_empty()
    == every _, rule in book.rules { rule.apply(book.vocabularies, label) is none }

  var best = List<Match>()
  for name, rule in book.rules {
    invariant every each in best {
      each.rank == best[0].rank
        and book.rules.get(each.name) is some(seen)
        and seen.rank() == each.rank
        and seen.apply(book.vocabularies, label) == some(each.identifier)
    }

    invariant best.all_distinct(each => each.name)
      and every each in best { not _rest.has(each.name) }
    invariant every seen_name, seen in book.rules {
      if not _rest.has(seen_name) and seen.apply(book.vocabularies, label) is not none {
        not best.is_empty()
          and seen.rank() <= best[0].rank
          and (seen.rank() < best[0].rank or any each in best { each.name == seen_name })
      }
    }

    if best.first() is some(leader) and rule.rank() < leader.rank { continue }
    identifier = rule.apply(book.vocabularies, label) else continue
    if best.first() is some(leader) and rule.rank() > leader.rank { best.clear() }
    best.push(Match { name, rank: rule.rank(), identifier })
  }

  best
}

// They're the same, except perhaps for the prefixes that their identifiers begin with.
spec fn differ_only_by_prefix(
  outcome: Outcome,
  prefix: [u8],
  other: Outcome,
  other_prefix: [u8],
) -> Bool {
  match (outcome, other) {
    (:mapped(identifier, names), :mapped(other_identifier, others)) => names == others
      and any built: Text {
        identifier == prefixed(prefix, built) and other_identifier == prefixed(other_prefix, built)
      }
    else => outcome == other
  }
}

// Rulebooks that have the same rules, and whose vocabularies mean the same, map a label alike,
// whatever their order, depth and revision. A prefix changes nothing but how an identifier begins.
pub proof fn same_rules_same_outcome(one: Rulebook, another: Rulebook, text: Str) {
  spec label = words.split(text)

  require one.rules == another.rules, mean_the_same(one.vocabularies, another.vocabularies)

  // This only rules out an identifier that's too large for any memory.
  require every _, rule in one.rules { rule.apply(one.vocabularies, label) returns _ }
  require every _, rule in another.rules { rule.apply(another.vocabularies, label) returns _ }

  claim if map_label(one, text) returns outcome and map_label(another, text) returns other {
    differ_only_by_prefix(outcome, one.prefix, other, another.prefix)
      and (one.prefix != another.prefix or outcome == other)
  }

  if map_label(one, text) returns outcome and map_label(another, text) returns other {
    same_rules_same_best(one, another, label)
    same_rules_same_best(another, one, label)
    if outcome is :mapped(identifier, _) { same_rules_agree(one, another, label, identifier) }
    if other is :mapped(identifier, _) { same_rules_agree(another, one, label, identifier) }
    if outcome is :mapped(_, names) | :conflict(names)
        and other is :mapped(_, others) | :conflict(others) {
      same_rules_are_named(one, another, label, names, others)
      same_rules_are_named(another, one, label, others, names)
      same_members_sorted(names, others, (a, b) => a < b)
    }

    // These steps keep the proof from needing a long search.
    prove (outcome is :mapped(_, _)) == (other is :mapped(_, _))
    prove (outcome is :no_match) == (other is :no_match)
  }
}

proof fn same_rules_same_best(one: Rulebook, another: Rulebook, label: [Word]) {
  require one.rules == another.rules, mean_the_same(one.vocabularies, another.vocabularies)
  require every _, rule in one.rules { rule.apply(one.vocabularies, label) returns _ }
  require every _, rule in another.rules { rule.apply(another.vocabularies, label) returns _ }

  claim every name, rule in one.rules {
    another.rules.get(name) is some(twin)
      and twin.apply(another.vocabularies, label) == rule.apply(one.vocabularies, label)
      and is_best(another, twin, label) == is_best(one, rule, label)
  }

  prove every name, rule in one.rules { another.rules.get(name) == some(rule) }
  prove every name, rule in another.rules { one.rules.get(name) == some(rule) }
  prove every _, rule in one.rules {
    rule.apply(one.vocabularies, label) == rule.apply(another.vocabularies, label)
  } by {
    same_meanings_same_identifier(rule, one.vocabularies, another.vocabularies, label)
  }
}

proof fn same_rules_are_named(
  one: Rulebook,
  another: Rulebook,
  label: [Word],
  names: [Text],
  others: [Text],
) {
  require one.rules == another.rules, mean_the_same(one.vocabularies, another.vocabularies)
  require every _, rule in one.rules { rule.apply(one.vocabularies, label) returns _ }
  require every _, rule in another.rules { rule.apply(another.vocabularies, label) returns _ }
  require names_best_rules(one, label, names), names_best_rules(another, label, others)

  claim every name in names { others.has(name) }

  same_rules_same_best(one, another, label)
  prove every name in names {
    another.rules.get(name) is some(twin) and is_best(another, twin, label)
  }
}

proof fn same_rules_agree(one: Rulebook, another: Rulebook, label: [Word], identifier: [u8]) {
  require one.rules == another.rules, mean_the_same(one.vocabularies, another.vocabularies)
  require every _, rule in one.rules { rule.apply(one.vocabularies, label) returns _ }
  require every _, rule in another.rules { rule.apply(another.vocabularies, label) returns _ }

  claim if is_agreed(one, label, identifier) {
    any _, rule in one.rules {
      rule.apply(one.vocabularies, label) is some(built)
        and identifier == prefixed(one.prefix, built)
        and is_agreed(another, label, prefixed(another.prefix, built))
    }
  }

  same_rules_same_best(one, another, label)
  same_rules_same_best(another, one, label)
  prefix.keeps_apart(one.prefix)
}
