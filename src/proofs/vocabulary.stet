// Why a vocabulary's two Maps say just what its terms do.
part of vocabulary

spec fn is_entered(
  meanings: Map<Text, Term>,
  longest: Map<Word, Size>,
  spelling: [Word],
  term: [u8],
) -> Bool {
  spelling.size > 0
    and spelling.size <= (longest.get(spelling[0]) else 0)
    and meanings.get(phrase(spelling)) is some(meant)
    and meant == term
}

spec fn keeps_entries(
  old_meanings: Map<Text, Term>,
  old_longest: Map<Word, Size>,
  meanings: Map<Text, Term>,
  longest: Map<Word, Size>,
) -> Bool {
  (every key, term in old_meanings { meanings.get(key) == some(term) })
    and every word, size in old_longest { size <= (longest.get(word) else 0) }
}

proof fn phrases_differ(one: [Word], other: [Word]) {
  about phrase(one), phrase(other)

  decreases one.size

  claim if phrase(one) == phrase(other) { one == other }

  if one.size > 0 { phrase_starts(one) }
  if other.size > 0 { phrase_starts(other) }
  if one.size > 0 and other.size > 0 and phrase(one) == phrase(other) {
    phrases_differ(one[1..], other[1..])
  }
}

proof fn phrase_starts(spelling: [Word]) {
  require spelling.size > 0

  claim phrase(spelling) == spelling[0] + [' '] + phrase(spelling[1..])
  claim phrase(spelling).find(' ') == some(spelling[0].size)
}
