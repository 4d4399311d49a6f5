// Splits a label into words, so that rules needn't care how a controller punctuates it. 'AHU3 SAT'
// and 'ahu-03.sat' are both the words ahu, 3 and sat.
import unicode
import ./segments { Segment }

// A word is kept as it's spelled in an identifier, so a rule can use any word that it captures.
pub type Word = Segment

pub fn is_number(word: Word) -> Bool { word[0].is_digit() }

type CharKind = separator | digit | other

const separators = ascii_set(`-_.,:;/\|#()[]{}*`)

fn is_separator(char: Char) -> Bool {
  match Int(char) {
    0..=0x1f | 0x7f => true           // control characters
    0x200b | 0xfeff => true           // the zero-width space and the byte order mark
    0x2010..=0x2015 | 0x2212 => true  // dashes and the minus sign
    else => char.is_space() or (u8.of(Int(char)) is some(byte) and separators.has(byte))
  }
}

fn is_invisible(char: Char) -> Bool {
  match Int(char) {
    0xad | 0x34f | 0x200c | 0x200d => true             // the soft hyphen and joiners
    0x61c | 0x200e | 0x200f | 0x202a..=0x202e => true  // marks of direction
    0x2060..=0x2069 => true                            // the word joiner, operators and isolates
    0xfe00..=0xfe0f => true                            // variation selectors
    else => false
  }
}

fn without_invisible(text: Str) -> Text {
  var visible = ""
  for char in text.chars {
    if not is_invisible(char) { visible.push_char(char) }
  }

  visible
}

fn kind_of(char: Char) -> CharKind {
  if is_separator(char) { return :separator }

  if char is '0'..='9' { :digit } else { :other }
}

// A word is a run of digits, or a run of anything else but separators. Case is ignored, and so are
// a number's leading zeros and invisible characters. Rules and vocabularies are saved as words, so
// changing this takes new versions of both, in upgrades/.
pub fn split(label: Str) -> List<Word> {
  var words = List<Word>()

  // They go first, since one can keep a letter from being joined with its accent.
  chars = unicode.name_key(without_invisible(label)).char_list()
  for run in chars.chunks_by(kind_of) {
    match kind_of(run[0]) {
      :separator => {}
      :digit => words.push(spell(run[run.find_where(char => char != '0') else (run.size - 1)..]))
      :other => words.push(spell(run))
    }
  }

  words
}

// A character that an identifier can't hold is written as its code in hex, between underscores.
// Dropping it instead would give 'Küche' and 'Köche' one identifier, and could leave nothing.
fn spell(chars: [Char]) -> Word {
  require not chars.is_empty()

  var spelled = ""
  for char in chars {
    if char is 'a'..='z' | '0'..='9' {
      spelled.push_char(char)
    } else {
      spelled.add("_{Int(char).hex(2)}_")
    }
  }

  spelled
}
