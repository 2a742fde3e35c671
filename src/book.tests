import ./helpers { mistakes }

fn mistakes_in(file: Str) -> List<Text> {
  mistakes(() => { _ = parse(file) })
}

test "reads headings, sentences, notes and pages" {
  file = """
    # A comment.
    title Röda rummet
    author August Strindberg
    identifier C 1879
    language sv
    publisher Seligmann & Co
    date 2024-02-29

    page iv
    page 5
    h1 k1 Första kapitlet
    s  a1 Det var en  afton.
      note n1 I maj.
    """

  expect parse(file) == Book {
    title: "Röda rummet",
    author: "August Strindberg",
    catalog: Catalog {
      identifier: "C 1879",
      language: "sv",
      publisher: "Seligmann & Co",
      date: "2024-02-29",
    },
    sentences: [
      Sentence { id: "k1", role: :heading(1), text: "Första kapitlet", pages: ["iv", "5"] },
      Sentence { id: "a1", role: :body, text: "Det var en  afton." },
      Sentence { id: "n1", role: :note, text: "I maj." },
    ],
    line_by_id: Map.of_pairs([("k1", 11), ("a1", 12), ("n1", 13)]),
  }
}

test "accepts a byte-order mark, CR LF and tabs" {
  expect parse("\u{feff}title\tT\r\ns\ta\tHej.\r\n") == parse("title T\ns a Hej.")
}

test "a page that turns during a note starts at the next sentence" {
  book = parse("title T\ns a A.\nnote n1 N.\npage 2\nnote n2 O.\ns b B.")
  expect book.sentences.map(sentence => sentence.pages.join(",")) == ["", "", "", "2"]
}

test "reports every bad line" {
  file = "title T\nnote n N.\ns a A.\nh2 a B.\ns b\nh7 c C.\npage\ntitle U\ns d D\rE."
  expect mistakes_in(file) == [
    "2: a note has to follow the sentence that it belongs to",
    "4: the id \"a\" is already used on line 3",
    "5: expected an id and then the text",
    "6: expected title, author, identifier, language, publisher, date, page, h1 to h6, s or note, not \"h7\"",
    "7: expected something after page",
    "8: the book already has its title",
    "9: the line has a control character",
  ]
}

test "refuses an empty book, and a page with nothing to land on" {
  expect mistakes_in("") == ["the book has no title", "the book has no sentences"]
  expect mistakes_in("title T\ns a A.\npage 2\nnote n N.")
    == ["3: page 2 has no heading or sentence after it to land on"]
}

test "a catalog line comes at most once, and has a value" {
  keyword = each("identifier", "language", "publisher", "date")
  line = "{keyword} 2026-11-30\n"
  expect mistakes_in("title T\n{line}s a A.\n{line}") == ["4: the book already has its {keyword}"]
  expect mistakes_in("title T\n{keyword}\ns a A.").map(mistake => mistake[..2]) == ["2:"]
}

test "the date is a real day" {
  date = each(
    "2026-02-29",
    "2100-02-29",
    "2026-11-31",
    "2026-13-01",
    "2026-00-10",
    "2026-1-30",
    "+026-11-30",
    "20261130",
    "2026-11-30 12:00",
  )
  expect mistakes_in("title T\ndate {date}\ns a A.")
    == ["2: the date has to be a real day, as YYYY-MM-DD, not \"{date}\""]
}

// The characters that end a line in Unicode's rules for line breaking, apart from LF.
const line_breaks = "\u{b}\u{c}\r\u{85}\u{2028}\u{2029}"

test "whatever an editor may show as a line break is refused, anywhere in any line" {
  lines: List<Text> = ["title T", "# Så.", "", "page 1", "h1 h Ö", "s a Å.", "note n N."]
  line_at = each(0..7)
  line = lines[line_at]
  for line_break in line_breaks.chars {
    for at in 0..=line.char_count() {
      before = line.char_list()[..at].map(char => "{char}").join("")
      var changed = copy lines
      changed[line_at] = "{before}{line_break}{line[before.size..]}"

      // It doesn't move the number of a later mistake.
      found = mistakes_in("{changed.join("\r\n")}\r\npage")
      expect found.map(mistake => "{mistake.cut(':').0}") == ["{line_at + 1}", "8"]
    }
  }
}

test "any other character but an ASCII control is part of the text" {
  for code in 0x20..0x3000 {
    char = Char.of(u32(code)) else panic("these are all characters")
    if code == 0x7f or line_breaks.contains("{char}") { continue }
    expect parse("title T\ns a A{char}s b B.").sentences.map(sentence => sentence.text)
      == ["A{char}s b B."]
  }
}
