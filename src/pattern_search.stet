// Matches a pattern that uses vocabularies. Trying each way to divide a label among the parts could
// take exponential time, so this fills in a table, which has a cell for each part and each word.
part of pattern

// A cell for each word at which a part could begin, and one for the label's end. It says where the
// part then ends, or is none if the pattern can't match from there on.
type Row = List<Size?>

fn Pattern.search(self, vocabularies: Vocabularies, label: [Word]) -> List<Term>? {
  claim result == @match_from(vocabularies, label, 0, 0)

  // Most of a tenant's rules don't match a label, and this rules out many of those cheaply.
  proof literals_are_needed(self, vocabularies, label, 0, 0)
  if @parts.any(part => part is :literal(word) and not label.has(word)) { return none }

  rows = try @fill_rows(vocabularies, label)
  if rows[0][0] is none { return none }

  var found = List<Term>(), start: Size = 0
  for index, part in @parts {
    invariant @match_from(vocabularies, label, index, start) is some(rest)
      and @match_from(vocabularies, label, 0, 0) is some(whole)
      and whole == found + rest

    prove @is_cell(vocabularies, label, index, start, rows[index][start])
    end = rows[index][start] else panic("the part before ends where this one can begin")
    if part is :capture(capture) {
      found.push(match capture.kind {
        :spelling(name) => vocabularies.get(name)?.term_for(label[start..end])
          else panic("a vocabulary ends at the end of a spelling")
        :number | :letters | :either => Term(label[start])
      })
    }

    start = end
  }

  found
}

// Returns a row for each part and one for the pattern's end, or none if a part can't begin
// anywhere.
fn Pattern.fill_rows(self, vocabularies: Vocabularies, label: [Word]) -> List<Row>? {
  claim match result {
    some(rows) => rows.size == @parts.size + 1
      and every index, row in rows { @is_row(vocabularies, label, index, row) }
    none => @match_from(vocabularies, label, 0, 0) is none
  }

  var rows = List.filled(@parts.size + 1, List<Size?>())
  rows[@parts.size] = List.filled_by(label.size + 1, start => if start == label.size {
    some(Size(start))
  } else {
    none
  })

  for index in reverse 0..@parts.size {
    // Each row is worked out from the one after it, which is already right.
    invariant every later in index..=@parts.size {
      rows.get(later) is some(done) and @is_row(vocabularies, label, later, done)
    }

    row = @row_for(vocabularies, label, index, rows[index + 1])
    if row.all(end => end is none) {
      proof every_part_is_needed(self, vocabularies, label, 0, 0, index)
      return none
    }

    rows[index] = row
  }

  rows
}

// `next` is the row of the part that follows this one.
fn Pattern.row_for(
  self,
  vocabularies: Vocabularies,
  label: [Word],
  index: Size,
  next: [Size?],
) -> Row {
  proved require index < @parts.size and @is_row(vocabularies, label, index + 1, next)
  claim @is_row(vocabularies, label, index, result)

  List.filled_by(label.size + 1, start => @cell_for(vocabularies, label, index, start, next))
}

fn Pattern.cell_for(
  self,
  vocabularies: Vocabularies,
  label: [Word],
  index: Size,
  start: Size,
  next: [Size?],
) -> Size? {
  proved require index < @parts.size and start <= label.size
  proved require @is_row(vocabularies, label, index + 1, next)
  claim @is_cell(vocabularies, label, index, start, result)

  proof row_shows_matches(self, vocabularies, label, index + 1, next)
  match @parts[index] {
    :star => {
      skipped = next[start..].find_where(cell => cell is not none)
      proof star_skips(
        self,
        vocabularies,
        label,
        index,
        start,
        start + (skipped else next.size - start),
      )
      start + try skipped
    }
    :capture(capture) if capture.kind is :spelling(name) => {
      ends = vocabularies.get(name)?.spelling_ends(label, start) else []
      longest = ends.last_where(end => next[end] is not none)
      proof spelling_skips(
        self,
        vocabularies,
        label,
        index,
        name,
        start,
        longest else start,
        label.size,
      )
      longest
    }
    :capture(capture) => {
      is_match = capture.kind.accepts(words.is_number(try label.get(start)))
      if is_match and next[start + 1] is not none { start + 1 } else { none }
    }
    :literal(literal) => {
      is_match = literal == try label.get(start)
      if is_match and next[start + 1] is not none { start + 1 } else { none }
    }
  }
}
