// Breaks the words under each padlock into lines that keep clear of its neighbors'. The server
// draws pictures too, and has no font to measure, so this goes by how wide letters usually are.
import unicode
import unicode/wrapping

// What's written under a padlock, and the middle of where that is in the picture.
pub data Label { name: Text, marking: Text, x: Int, lane: Int }

// A label's lines. Joined together, they give the name and the marking again.
pub data Lines { name: List<Text>, marking: List<Text> }

// `lines` has an entry for each label.
pub data Lettering { lines: List<Lines>, line_height: Int = 18 }

// The most lines that any label has. One that has no marking still has room for it.
pub fn Lettering.depth(self) -> Int {
  @lines.map(it => it.name.size + it.marking.size).max() else 2
}

// The sizes of a name's letters, as picture.css sets them.
pub table FontSize | pixels: Int | line_height: Int {
  usual            | 14          | 18
  enlarged         | 18          | 22
}

const longest_short_name = 18

// This is less than a column, since a font may be wider than `letter_width` says.
const line_width = 132.0

pub fn on_one_line(labels: [Label]) -> Lettering {
  Lettering { lines: labels.map(it => Lines { name: [it.name], marking: [it.marking] }) }
}

// Whether the names are all short, and on one line would stay apart and between these edges.
pub fn fit_on_one_line(labels: [Label], size: FontSize, left: Int, right: Int) -> Bool {
  for i, label in labels {
    reach = width(label.name, size) / 2.0
    if label.name.char_count() > longest_short_name
        or reach > F64(min(label.x - left, right - label.x))
        or labels[..i].any(other => {
          other.lane == label.lane
            and reach + width(other.name, size) / 2.0 > F64((label.x - other.x).abs())
        }) {
      return false
    }
  }

  true
}

// The markings are wrapped too, since one may now be level with the name beside it.
pub fn wrapped(labels: [Label], size: FontSize) -> Lettering {
  Lettering {
    lines: labels.map(it => Lines { name: wrap(it.name, size), marking: wrap(it.marking, size) }),
    line_height: size.line_height,
  }
}

fn wrap(text: Str, size: FontSize) -> List<Text> {
  var lines: List<Text> = [""]
  for i, row in wrapping.at_spaces(text, line_width, word => width(word, size)) {
    if i > 0 {
      lines[lines.size - 1].add(" ")
      lines.push("")
    }

    // A word that's too wide for a line has a row to itself, and is broken between its letters.
    for letter in unicode.graphemes(row) {
      line = lines[lines.size - 1]
      if not line.is_empty() and width(line + letter, size) > line_width { lines.push("") }
      lines[lines.size - 1].add(letter)
    }
  }

  lines
}

fn width(text: Str, size: FontSize) -> F64 {
  var hundredths = 0
  for letter in text.chars { hundredths += letter_width(letter) }
  F64(hundredths * size.pixels) / 100.0
}

// In hundredths of the font's size, for a bold Arial.
const letter_widths: List<(Text, Int)> = [
  (" ijlI.,'’/", 28),
  ("ftr()-:;!", 35),
  ("aceksvxyzJ0123456789–", 56),
  ("EFLPSTVXYZ", 65),
  ("wGMOQ", 80),
  ("mW@%æœÆŒжмфшщыюЖМФШЩЫЮ", 94),
]

fn letter_width(letter: Char) -> Int {
  if letter_widths.first_where(it => it.0.contains("{letter}")) is some((_, found)) { return found }
  match letter {
    'a'..='z' | 'ß'..='ÿ' | 'ά'..='ώ' | 'а'..='џ' => 61
    '\u{300}'..='\u{36f}' => 0      // an accent on the letter before
    '\u{0}'..='\u{6ff}' => 72       // the other alphabets, up to Arabic
    '\u{3000}'..='\u{d7ff}' => 100  // Chinese, Japanese and Korean
    else => 125                     // as wide as an emoji
  }
}
