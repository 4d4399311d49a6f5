// A vocabulary lists the spellings of some terms, such as `SAT` and `supply air temp` for
// `supply_air/temp`, so that one rule can match them all.
part proofs/vocabulary, upgrades/vocabulary

import error
import server/store
import ./segments { Name, depth_of }
import ./words { Word }

// One or more segments of an identifier, joined by slashes.
pub type Term = Text where segments.is_path(it)

// There's a term for each depth, and it's no deeper than that.
pub spec fn are_within(terms: [Term], depths: [Size]) -> Bool {
  terms.size == depths.size and every index, term in terms { depth_of(term) <= depths[index] }
}

// Each term with its spellings, as their author wrote them.
pub type Terms = Map<Text, List<Text>>

// Looking up is by words, so like a rule, this needs a new version if `words.split` changes.
pub type Vocabulary {
  pub readonly terms: Terms,
  pub readonly spelling_count: Size,
  // How many segments its deepest term has.
  pub readonly depth: Size,
  // The term for each spelling's phrase.
  meanings: Map<Text, Term>,
  // The most words in a spelling that begins with this word. Most of a label's words begin none, so
  // this rules them out with one lookup.
  longest: Map<Word, Size>,
}
  claim @depth >= 1
  claim every _, term in @meanings { depth_of(term) <= @depth }

pub Vocabulary is Equal

// A tenant's vocabularies. Each request copies their rulebook, and these are shared by the copies.
pub type Vocabularies = Map<Name, Frozen<Vocabulary>>

pub type Invalid =
  | no_terms
  | bad_term(term: Text, message: error.Sentence)
  | same_words(term: Text, other: Text)

// The words, each followed by a space. A word has no space, so only the same words give the same
// phrase. It takes far less memory than a list of them.
spec fn phrase(spelling: [Word]) -> [u8] { spelling.flat_map(word => word + [' ']) }

fn phrase_of(spelling: [Word]) -> Text {
  claim result == phrase(spelling)

  var text = ""
  for word in spelling { add_word(edit text, word) }
  text
}

fn add_word(edit text: Text, word: Word) {
  text.add(word)
  text.push(' ')
}

// Fails with an Invalid.
pub fn Vocabulary.new(terms: Terms) -> Vocabulary {
  claim if succeeds { identical(result.terms, terms) }
  claim if succeeds {
    result.spelling_count == terms.values().sum(sources => sources.size)
  }

  // Each spelling means the term that it's listed under, so it can't be listed under two.
  claim if succeeds {
    every term, sources in terms {
      every source in sources {
        result.meaning(words.split(source)) is some(meant) and meant == term
      }
    }
  }

  // No other words mean anything.
  claim if succeeds {
    every spelling: List<Word> {
      if result.meaning(spelling) is some(term) {
        terms.get(term) is some(sources)
          and any source in sources { words.split(source) == spelling }
      }
    }
  }

  // Its depth is that of a term, and not just a limit.
  claim if succeeds {
    any term, _ in terms { result.depth == term.bytes.count(byte => byte == '/') + 1 }
  }

  if terms.is_empty() { fail Invalid.no_terms }

  var meanings = Map<Text, Term>(), longest = Map<Word, Size>()
  var spelling_count: Size = 0, depth: Size = 0
  for text, sources in terms {
    invariant every done, listed in terms {
      if not _rest.has(done) {
        every source in listed { is_entered(meanings, longest, words.split(source), done) }
      }
    }

    invariant every key, term in meanings {
      depth_of(term) <= depth
        and terms.get(term) is some(listed)
        and any source in listed { phrase(words.split(source)) == key }
    }

    invariant if depth == 0 {
      every term, _ in terms { _rest.has(term) }
    } else {
      any term, _ in terms { depth == term.bytes.count(byte => byte == '/') + 1 }
    }

    term = parse_term(text, sources)
    enter_spellings(edit meanings, edit longest, term, sources)
    depth = max(depth, depth_of(term))
    spelling_count += sources.size
  }

  Vocabulary { terms, spelling_count, depth, meanings, longest }
}

fn enter_spellings(
  edit meanings: Map<Text, Term>,
  edit longest: Map<Word, Size>,
  term: Term,
  sources: [Text],
) {
  claim if succeeds {
    every source in sources { is_entered(meanings, longest, words.split(source), term) }
  }

  claim if succeeds { keeps_entries(old meanings, old longest, meanings, longest) }
  claim if succeeds {
    every key, meant in meanings {
      (old meanings).get(key) == some(meant)
        or (meant == term and any source in sources { phrase(words.split(source)) == key })
    }
  }

  for index, source in sources {
    invariant every done in sources[..index] {
      is_entered(meanings, longest, words.split(done), term)
    }

    invariant keeps_entries(old meanings, old longest, meanings, longest)
    invariant every key, meant in meanings {
      (old meanings).get(key) == some(meant)
        or (meant == term and any done in sources { phrase(words.split(done)) == key })
    }

    spelling = parse_spelling(term, source)
    if enter_spelling(edit meanings, edit longest, term, spelling) is some(other) {
      fail Invalid.same_words(term: term, other: other)
    }
  }
}

// Makes the words mean this term. If they meant another one, it returns that.
fn enter_spelling(
  edit meanings: Map<Text, Term>,
  edit longest: Map<Word, Size>,
  term: Term,
  spelling: [Word],
) -> Term? {
  require not spelling.is_empty()

  longest[spelling[0]] = max(longest.get(spelling[0]) else 0, spelling.size)
  previous = try meanings.put(phrase_of(spelling), term)
  if previous == term { none } else { previous }
}

fn parse_term(text: Str, spellings: [Text]) -> Term {
  if text.size > 255 {
    fail Invalid.bad_term(term: text, message: "has over 255 bytes")
  }

  if spellings.is_empty() {
    fail Invalid.bad_term(term: text, message: "needs a spelling")
  }

  Term.of(text) else fail Invalid.bad_term(
    term: text,
    message: "must be segments of a-z, 0-9 and _, joined by slashes",
  )
}

fn parse_spelling(term: Str, source: Str) -> List<Word> {
  if source.size > 255 {
    fail Invalid.bad_term(term: term, message: "has a spelling of over 255 bytes")
  }

  spelling = words.split(source)
  if spelling.is_empty() {
    fail Invalid.bad_term(term: term, message: "has a spelling without words")
  }

  spelling
}

// The term that has a spelling with just these words, as the claims on `Vocabulary.new` show.
pub spec fn Vocabulary.meaning(self, spelling: [Word]) -> Term? {
  claim if result is some(term) { depth_of(term) <= @depth }

  if spelling.is_empty() or spelling.size > (@longest.get(spelling[0]) else 0) { return none }
  @meanings.get(phrase(spelling))
}

pub fn Vocabulary.term_for(self, spelling: [Word]) -> Term? {
  claim result == @meaning(spelling)

  if spelling.size > try @longest.get(try spelling.first()) { return none }
  @meanings.get(phrase_of(spelling))
}

// Returns where each spelling that begins at the label's word `start` ends, nearest first.
pub fn Vocabulary.spelling_ends(self, label: [Word], start: Size) -> List<Size> {
  claim every end in result {
    start < end <= label.size and @meaning(label[start..end]) is not none
  }

  claim every end in start + 1..=label.size {
    if @meaning(label[start..end]) is not none { result.has(end) }
  }

  claim result.strictly_sorted((a, b) => a < b)

  longest = @longest.get(label.get(start) else return []) else return []
  var text = "", ends = List<Size>()
  for index, word in label[start..].first_items(longest) {
    invariant text == phrase(label[start..start + index])
    invariant every end in ends {
      start < end <= start + index and @meaning(label[start..end]) is not none
    }

    invariant every end in start + 1..=start + index {
      if @meaning(label[start..end]) is not none { ends.has(end) }
    }

    add_word(edit text, word)
    if @meanings.has(text) { ends.push(start + index + 1) }
  }

  ends
}

// Under each name, the same words mean the same term.
pub spec fn mean_the_same(one: Vocabularies, another: Vocabularies) -> Bool {
  every name: Name {
    every spelling: List<Word> {
      one.get(name)?.meaning(spelling) == another.get(name)?.meaning(spelling)
    }
  }
}

// Each spelling of one is listed under the same term in the other, in any place.
pub spec fn is_listed_in(one: Terms, another: Terms) -> Bool {
  every term, sources in one {
    another.get(term) is some(others) and every source in sources { others.has(source) }
  }
}

// The order of terms and spellings, and any repeats, make no difference to what words mean.
pub proof fn order_is_ignored(one: Terms, another: Terms, spelling: List<Word>) {
  require is_listed_in(one, another), is_listed_in(another, one)

  claim if Vocabulary(one) returns this and Vocabulary(another) returns that {
    this.meaning(spelling) == that.meaning(spelling)
  }
}
