// The rules on riders' names: what a name may be, and when two spellings are the same rider.
import time { Date }
import unicode
import ../tour { Rider }
import ./syntax { find_verb, mistake }

// The riders' names. Riders are numbered in the order that they were added.
pub type Roster {
  pub readonly names: List<Text> = [],
  pub readonly by_folded_name: Map<Text, Int> = Map(),
}

pub fn Roster.new(riders: [Rider]) -> Roster {
  var roster = Roster {}
  for rider in riders { roster.add(rider.name) }
  roster
}

pub fn Roster.add(edit self, name: Str) {
  @by_folded_name[fold_text(name)] = @names.size
  @names.push(name)
}

pub fn Roster.find_rider(self, name: Str) -> Int? { @by_folded_name.get(fold_text(name)) }

// Reads a name that has to be a rider's.
pub fn Roster.read_name(self, name: Str) -> Int {
  if name.is_empty() { fail mistake("a name is missing") }
  @find_rider(name) else fail mistake("no rider is named {name}")
}

// Reads names with commas between them.
pub fn Roster.read_names(self, words: [Text]) -> List<Int> {
  var riders = Set<Int>()
  list = words.join(" ")
  for name in list.split(',') {
    rider = @read_name(name.trim())
    if not riders.add(rider) { fail mistake("{@names[rider]} is listed twice") }
  }

  riders.keys()
}

// Reads the name on a `rider` line.
pub fn Roster.read_new_name(self, words: [Text]) -> Text {
  name = read_allowed_name(words)
  if @find_rider(name) is not none { fail mistake("there's already a rider named {name}") }
  name
}

// A name can't have anything that would mean something else in another line, or after the colon.
fn read_allowed_name(words: [Text]) -> Text {
  name = words.join(" ")
  if fold_text(name).is_empty() { fail mistake("expected a line such as 'rider Anna'") }
  if name.has('#') {
    fail mistake("a name can't have '#': a comment needs its own line")
  }

  if name.has(',') {
    fail mistake("a name can't have a comma: give each rider a line")
  }

  if find_verb(words) is some((_, verb)) {
    fail mistake("a name can't have the word '{verb.name}'")
  }

  if find_option_word(name) is some(word) {
    fail mistake(
      "a name can't have '{word}': write options after a colon, as in 'rider Anna: cash'"
    )
  }

  name
}

// Finds what belongs after the colon of a `rider` line. With a capital, "Cash" is a surname.
fn find_option_word(name: Str) -> Text? {
  for word in unicode.split_where(name, char => not unicode.is_letter(char)) {
    if word is "cash" | "joins" | "leaves" | "repays" { return word }
  }

  for word in unicode.split_where(name, char => char is not '0'..='9' | '-') {
    if Date.parse(word) is not none { return word }
  }

  none
}

// Evens out case and spacing, and drops any invisible characters that came with a paste. Names are
// compared in this form, and a description is put in it before it's searched for them.
pub fn fold_text(text: Str) -> Text {
  visible = unicode.split_where(text, char => unicode.is_default_ignorable(char)).join("")
  merge_turkish_i(unicode.name_key(unicode.words(visible).join(" ")))
}

const dot_above: Char = '\u{307}'

// Turkish pairs I with ı and İ with i, so all four have to be one letter. Case folding leaves ı as
// it is, and makes İ an i with a separate dot above.
fn merge_turkish_i(folded: Str) -> Text {
  var merged = "", is_on_i = false
  for char in unicode.nfd(folded.replace("ı", "i")).chars {
    if is_on_i and char == dot_above { continue }
    merged.push_char(char)
    is_on_i = char == 'i' or (is_on_i and sorts_before_dot(char))
  }

  unicode.nfc(merged)
}

// NFD moves some marks, such as those under a letter, between that letter and its dot.
fn sorts_before_dot(char: Char) -> Bool { unicode.nfd("{dot_above}{char}") == "{char}{dot_above}" }
