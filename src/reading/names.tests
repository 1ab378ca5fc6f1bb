import ../tour { Receipt }
import ../tour_file { parse }
import ./helpers { complaint, misplaced, only_event, riders, tea_on_line_3 }

// --- What a name may be ---

test "a name can't be taken already, or have a comma or a verb" {
  expect complaint("rider anna") == "3: there's already a rider named anna"
  expect complaint("rider Bo, Cy") == "3: a name can't have a comma: give each rider a line"
  expect complaint("rider Bo pays") == "3: a name can't have the word 'pays'"
  expect complaint("rider Bo sells") == "3: a name can't have the word 'sells'"
}

test "a rider's line that lacks its colon is refused" {
  expect complaint("rider Zoë joins 2027-06-03")
    == "3: a name can't have 'joins': write options after a colon, as in 'rider Anna: cash'"
}

test "a name can't have 'repays' in lower case" {
  expect complaint("rider Bo repays Anna")
    == "3: a name can't have 'repays': write options after a colon, as in 'rider Anna: cash'"
  expect complaint("rider {each("Bo Repays", "prepays")}") == "accepted"
}

test "a name may look a little like an option" {
  name = each("Johnny Cash", "Anna Leaves", "Jan 2", "Jan (guide)", "Anne-Marie O'Neill", "cashew")
  expect parse("rider {name}").riders == [Rider { name }]
}

test "a comment is never part of a name, wherever it starts and whatever it says" {
  name = each("", "Cas", "Cas ", "Cas de Wit\t", "Anna\u{a0}")
  comment = each("", "2", " cancelled", "# ill, alas", " pays later", " cash", " left 2027-06-02")
  options = each("", ": cash", ": ask Anna")
  expect complaint("rider {name}#{comment}{options}")
    == "3: a name can't have '#': a comment needs its own line"
}

// --- Spaces and invisible characters ---

test "a name is the same everywhere, whatever spaces or invisible characters it's typed with" {
  space = each(" ", "  ", "\u{a0}", "\u{2009}", "\u{202f}", "\u{3000}")
  unseen = each("", "\u{ad}", "\u{200b}", "\u{2060}", "\u{feff}")
  name = "{unseen}Jan{space}{unseen}{space}de Vr{unseen}ies{space}{unseen}"
  expect Roster(parse(riders).riders).find_rider(name) == 1
  expect parse("rider Bo: repays {name}\nrider Jan de Vries").riders[0].repays == 1
  expect complaint("rider {name}").starts_with("3: there's already a rider named")
  expect only_event("2027-06-01 {name} pays 3 EUR: Tea\nwithout {name}")
    is :receipt(Receipt { company: :everyone_except([1]), .. })
  expect complaint("rider {unseen}{space}{unseen}") == "3: expected a line such as 'rider Anna'"
}

test "a rider who is pasted in again with an invisible difference is refused" {
  expect complaint("rider Anna\u{200b}").starts_with("3: there's already a rider named Anna")
  expect complaint("rider Jan de\u{202f}Vries").starts_with("3: there's already a rider named Jan")
}

test "a direction mark is refused outside a comment, even in a name" {
  mark = each("\u{200e}", "\u{200f}", "\u{61c}")
  expect complaint("rider Bo{mark}") == "3: the line has a control character"
  expect Roster(parse(riders).riders).find_rider("Anna{mark}") == 0
}

// --- Case and accents ---

fn tour_naming(name: Str, spelling: Str) -> Text {
  """
    rider {name}
    rider Bo: repays {spelling}
    2027-06-01 {spelling} pays 3 EUR: Tea
      extra 1 for {spelling}: Cake
      shared by {spelling}
    2027-06-01 Bo hands 5 EUR to {spelling}
    2027-06-01 Bo sells 35 CZK for nothing
      without {spelling}
    """
}

// Tries a spelling of a rider's name in every place where names match.
fn expect_same_rider(name: Str, spelling: Str) {
  read = parse(tour_naming(name, spelling))
  expect read == parse(tour_naming(name, name))
  expect read.riders[0].name == name and Roster(read.riders).find_rider(spelling) == 0
  expect complaint("rider {name}\nrider {spelling}")
    == "4: there's already a rider named {spelling}"
  expect complaint("rider {name}\n{tea_on_line_3.trim_end()} without {spelling}")
    == misplaced("without {name}")
}

test "a name in capitals or in lower case is the same rider, for every letter that has a case" {
  for code in 0..=0x10ffff {
    letter = Char.of(u32(code)) else continue
    if not unicode.is_upper(letter) and not unicode.is_lower(letter) { continue }
    name = "{unicode.title_char(letter)}{letter}"
    expect_same_rider(name, unicode.upper(name))
    expect_same_rider(name, unicode.lower(name))
  }
}

// Letters whose case is awkward, and marks that can go on them.
table Sign  | text: Str {
  small_i   | "i"
  capital_i | "I"
  dotless_i | "ı"
  dotted_i  | "İ"
  acute_i   | "í"
  sharp_s   | "ß"
  sigma     | "Σ"
  dot_above | "\u{307}"
  dot_below | "\u{323}"
  acute     | "\u{301}"
  invisible | "\u{200b}"
}

test "I, i, İ and ı are one letter, whatever marks they have" (signs: List<Sign>) {
  name = "Y" + signs.map(sign => sign.text).join("")
  for spelling in [unicode.upper(name), unicode.lower(name), unicode.nfc(name), unicode.nfd(name)] {
    expect_same_rider(name, spelling)
  }

  for letter in ["I", "i", "İ", "ı"] {
    others = unicode.split_where(name, char => char is 'I' | 'i' | 'İ' | 'ı')
    expect_same_rider(name, others.join(letter))
  }
}

test "any other dot or accent still makes another name" {
  (name, other) = each(
    ("Işık", "Isik"),
    ("Iż", "Iz"),
    ("Aimė", "Aime"),
    ("Lía", "Lia"),
    ("Loïs", "Loıs"),
    ("Thị", "Thi"),
    ("Lí\u{307}a", "Lía"),
  )
  expect Roster(parse("rider {name}\nrider {other}").riders).find_rider(other) == 1
}
