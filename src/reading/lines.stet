// Splits a tour file into lines and words, and notes where an entry was struck out.
import time { Date }
import unicode
import ../tour { Problem }
import ./syntax { find_verb }

// A line's words up to its first colon, and the free text after that.
pub data Line {
  number: Int,
  words: List<Text>,
  note: Text?,
  struck_out_above: Int?,  // The line of the nearest entry above that's commented out.
}

// Leaves out blank lines and comments. Every line that's returned has a word.
pub fn split_lines(text: Str) -> List<Line> {
  var lines = List<Line>(), struck_out_above: Int? = none
  for index, raw in text.trim_prefix("\u{feff}").lines() {
    number = index + 1
    line = unicode.trim(raw).replace("\t", " ").replace("\u{a0}", " ")
    if line.is_empty() { continue }
    if line.starts_with("#") {
      // An editor may show the rest as a line of its own, which the guide would expect to count.
      if line.chars.any(char => is_line_break(char)) {
        fail Problem {
          line: number,
          message: "the comment has an unusual line break: type it again",
        }
      }

      if is_struck_out_entry(line) { struck_out_above = number }
      continue
    }

    if line.chars.any(char => char.is_unsafe_to_print()) {
      fail Problem { line: number, message: "the line has a control character" }
    }

    (words, note) = split_words(line)
    if words.is_empty() {
      fail Problem { line: number, message: "the line begins with a colon" }
    }

    lines.push(Line { number, words, note, struck_out_above })
  }

  lines
}

// Returns the words up to the first colon, and the note after it.
fn split_words(line: Str) -> (List<Text>, Text?) {
  (head, note) = line.cut(':')
  (head.words().map(word => copy word), note.map(rest => copy rest.trim()))
}

// A date and a verb are enough, since an entry may have been struck out for a mistake in the rest.
fn is_struck_out_entry(comment: Str) -> Bool {
  (_, entry) = unicode.split_prefix_where(comment, char => char == '#' or char.is_space())
  (words, _) = split_words(entry)
  words is [date, ..] and Date.parse(date) is not none and find_verb(words[1..]) is not none
}

fn is_line_break(char: Char) -> Bool { char is '\n'..='\r' | '\u{85}' | '\u{2028}' | '\u{2029}' }
