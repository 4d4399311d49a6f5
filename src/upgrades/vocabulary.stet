// Reads the vocabularies that earlier releases saved, by splitting their spellings into words in
// today's way.
part of vocabulary

pub Vocabulary is store.Row {
  version = 2

  // A spelling may now have no words, or the same ones as another term's. It then means nothing.
  fn upgrade(take old: VocabularyV1) -> Vocabulary {
    // The old words are dropped on purpose. Without these, `stet check` takes them for forgotten.
    _ = old.meanings
    _ = old.longest

    var meanings = Map<Text, Term>(), longest = Map<Word, Size>(), unclear = Set<Text>()
    for text, sources in old.terms {
      term = Term.of(text) else panic("VocabularyV1 has tested this")
      for source in sources {
        spelling = words.split(source)
        if spelling.is_empty() { continue }
        if enter_spelling(edit meanings, edit longest, term, spelling) is not none {
          unclear.add(phrase_of(spelling))
        }
      }
    }

    meanings.retain((key, _) => not unclear.has(key))
    Vocabulary {
      terms: old.terms,
      spelling_count: old.spelling_count,
      depth: old.depth,
      meanings,
      longest,
    }
  }
}

// In this version, invisible characters were parts of words.
data VocabularyV1 {
  terms: Terms,
  spelling_count: Size,
  depth: Size,
  meanings: Map<Text, Term>,
  longest: Map<Word, Size>,
}
  where depth >= 1
    and terms.all((text, _) => Term.of(text) is some(term) and depth_of(term) <= depth)

pub VocabularyV1 is store.Row
