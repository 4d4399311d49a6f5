// Matches a pattern that uses vocabularies. Trying each way to divide a label among the parts could
// take exponential time, so this fills in a table, which has a cell for each part and each word.
part of pattern

// A cell for each word at which a part could begin, and one for the label's end. It says where the
// part then ends, or is none if the pattern can't match from there on.
type Row = List<Size?>

fn Pattern.search(self, vocabularies: Vocabularies, label: [Word]) -> List<Term>? {
  // Most of a tenant's rules don't match a label, and this rules out many of those cheaply.
  if @parts.any(part => part is :literal(word) and not label.has(word)) { return none }

  rows = try @fill_rows(vocabularies, label)
  var found = List<Term>(), start: Size = 0
  for index, part in @parts {
    end = try rows[index][start]
    if part is :capture(capture) {
      found.push(match capture.kind {
        :spelling(name) => try vocabularies.get(name)?.term_for(label[start..end])
        :number | :letters | :either => Term(label[start])
      })
    }

    start = end
  }

  found
}

// Returns a row for each part and one for the pattern's end, or none if a part can't begin
// anywhere.
fn Pattern.fill_rows(self, vocabularies: Vocabularies, label: [Word]) -> List<Row>? {
  var rows = List.filled(@parts.size + 1, List<Size?>())
  rows[@parts.size] = List.filled_by(label.size + 1, start => if start == label.size {
    some(Size(start))
  } else {
    none
  })

  for index in reverse 0..@parts.size {
    row = row_for(@parts[index], vocabularies, label, rows[index + 1])
    if row.all(end => end is none) { return none }
    rows[index] = row
  }

  rows
}

// `next` is the row of the part that follows.
fn row_for(part: Part, vocabularies: Vocabularies, label: [Word], next: [Size?]) -> Row {
  List.filled_by(label.size + 1, start => end_of(part, vocabularies, label, start, next))
}

fn end_of(
  part: Part,
  vocabularies: Vocabularies,
  label: [Word],
  start: Size,
  next: [Size?],
) -> Size? {
  if part is :star {
    return start + try next[start..].find_where(cell => cell is not none)
  }

  if part is :capture(capture) and capture.kind is :spelling(name) {
    ends = (try vocabularies.get(name)).spelling_ends(label, start)
    return ends.last_where(end => next[end] is not none)
  }

  word = try label.get(start)
  if next[start + 1] is none { return none }
  is_match = match part {
    :literal(literal) => literal == word
    :capture(capture) => capture.kind.accepts(words.is_number(word))
    :star => true
  }

  if is_match { start + 1 } else { none }
}
