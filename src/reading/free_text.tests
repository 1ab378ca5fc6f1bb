import ../tour_file { parse }
import ./helpers { complaint, lines_with_text, misplaced, riders, tea_on_line_3 }

// Returns the complaint about a line 4 that follows a receipt, in a tour with two more riders.
fn complaint_about_text(head: Str, text: Str) -> Text {
  complaint("{tea_on_line_3}{head}:{text}\nrider Zoë\nrider 't Hart (guide)")
}

test "no line's text can say who shares, whatever lines follow" {
  words = "{each("shared by", "without")} Anna"
  below = each("", words, "shared by Zoë", "extra 1 for Anna: Wine", "lunch 12")
  expect complaint_about_text(each(lines_with_text), " {words}\n{below}") == misplaced(words)
}

test "sharers are found anywhere in a text, however they're typed" {
  (typed_phrase, phrase) = each(
    ("without ", "without"),
    ("WITH\u{ad}OUT\t ", "without"),
    ("Shared by ", "shared by"),
    ("shared \u{a0}BY\u{2009}", "shared by"),
  )
  (typed_name, name) = each(
    ("anna", "Anna"),
    ("JAN  de\u{202f}Vr\u{200b}ies", "Jan de Vries"),
    ("ZOE\u{308}", "Zoë"),
    ("'t hart (Guide)", "'t Hart (guide)"),
  )
  before = each("", "Chain, ", "Straße (", "Tea: ", "café_", "Tea without ", "without Annabel or ")
  after = each("", " and Kees", ", Kees", ").", "'s bike", "…")
  expect complaint_about_text(lines_with_text[0], "{before}{typed_phrase}{typed_name}{after}")
    == misplaced("{phrase} {name}")
}

test "a text may have those words if no rider's whole name follows directly" {
  text = each(
    "Coffee without milk",
    "Anna went without",
    "shared by all, Anna too",
    "shared with Anna",
    "without, Anna",
    "without Jan",
    "without Zoe",
    "without Annabel",
    "without Anna2",
    "without Anna٢",
    "without Annaß",
    "without Anna\u{308}",
    "without Anna\u{331}",
    "without Anna\u{ad}bel",
    "without 't Hart (guide)s",
    "withoutAnna",
    "unshared by Anna",
    "2without Anna",
    "cafe\u{301}without Anna",
  )
  expect complaint_about_text(each(lines_with_text), text) == "accepted"
}

test "a title or a comment may say anything about who shares" {
  expect complaint("{each("tour Texel", "# 2027-06-01 Anna pays 3 EUR")}: without Anna")
    == "accepted"
}

test "a title, a description or a remark may have '#'" {
  expect parse("tour Texel #2\n{riders}").title == "Texel #2"
  expect complaint_about_text(each(lines_with_text), each("Room #4", "# paid")) == "accepted"
}
