// Once invisible characters are ignored, some of these have the same words, and one has none.
const old_spellings = ["a", "a\u{200e}", "a b", "a\u{ad} b", "a\u{ad}b", "\u{200e}"]

test "a saved spelling means its term, unless it now has no words or another term's" (
  choices: List<(u8, u8)>,
) {
  var terms = Terms()
  for (term, spelling) in choices {
    edit sources = terms.get_or_insert("t{term % 3}", [])
    sources.push(old_spellings[spelling % old_spellings.size])
  }

  upgraded = Vocabulary.upgrade(VocabularyV1 {
    terms,
    spelling_count: choices.size,
    depth: 1,
    meanings: Map(),
    longest: Map(),
  })

  for spelling in old_spellings.map(source => words.split(source)) {
    owners = terms.filter((_, sources) => sources.any(source => words.split(source) == spelling))
    if owners.size == 1 and not spelling.is_empty() {
      expect upgraded.term_for(spelling) is some(term) and owners.has(term)
    } else {
      expect upgraded.term_for(spelling) is none
    }
  }
}
