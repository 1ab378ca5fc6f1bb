// Scans the free text after a colon for sharers, who belong on a line of their own.
import unicode
import ./names { Roster, fold_text }
import ./syntax { mistake }

// A note is free text, so words such as "without Els" would seem to count there, and change
// nothing.
pub fn refuse_sharers_in(note: Text?, roster: Roster) {
  some(typed) = note else return
  text = fold_text(typed)
  var follows_word = false
  for (at, char) in unicode.char_indices(text) {
    if not follows_word and leading_sharers(text[at..], roster) is some(words) {
      fail mistake("'{words}' doesn't count after a colon: reword it, or put it on its own line")
    }

    follows_word = is_part_of_word(char)
  }
}

// Returns the "shared by NAME" or "without NAME" that starts a folded text.
fn leading_sharers(text: Str, roster: Roster) -> Text? {
  for phrase in ["shared by ", "without "] {
    names = text.strip_prefix(phrase) else continue
    for name, rider in roster.by_folded_name {
      if starts_with_whole(names, name) { return "{phrase}{roster.names[rider]}" }
    }
  }

  none
}

fn starts_with_whole(text: Str, words: Str) -> Bool {
  rest = text.strip_prefix(words) else return false
  (touching, _) = unicode.split_prefix_where(rest, char => is_part_of_word(char))
  touching.is_empty()
}

// An accent or a vowel sign belongs to its letter, even where it's a character of its own.
fn is_part_of_word(char: Char) -> Bool {
  unicode.is_letter(char)
    or unicode.is_digit(char)
    or unicode.category(char) is :nonspacing_mark | :spacing_mark
}
