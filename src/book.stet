// The book's structure, and the reader of its text file. README.md describes that file.

import time
import unicode
import ./problems { Problem }

pub const deepest_level = 6

pub type Level = Int where 1 <= it <= deepest_level

// A note belongs to the nearest sentence before it that isn't a note.
pub type Role = heading(Level) | body | note

// Anything that the narrator reads in one take, so a heading is a sentence too.
pub data Sentence {
  id: Text,
  role: Role,
  text: Text,
  pages: List<Text> = [],  // the print pages that start here, of which all but the last are blank
}

pub fn Sentence.is_note(self) -> Bool { @role is :note }

pub spec fn has_unique_ids(sentences: [Sentence]) -> Bool {
  sentences.all_distinct(sentence => sentence.id)
}

// Whether each note has a sentence to belong to, and no page would be lost along with the notes.
pub spec fn has_notes_in_place(sentences: [Sentence]) -> Bool {
  every at, sentence in sentences {
    if sentence.role is :note { at > 0 and sentence.pages.size == 0 }
  }
}

// What a library's catalog says of the book, which only DAISY needs.
pub data Catalog {
  identifier: Text? = none,
  language: Text? = none,
  publisher: Text? = none,
  date: Text? = none,  // a real day, as YYYY-MM-DD
}

pub type Book {
  pub readonly title: Text,
  pub readonly author: Text?,
  pub readonly catalog: Catalog,
  pub readonly sentences: List<Sentence>,
  line_by_id: Map<Text, Int>,
}
  claim @sentences.size > 0
  claim has_unique_ids(@sentences)
  claim has_notes_in_place(@sentences)

pub fn Book.line_of(self, sentence: Sentence) -> Int {
  @line_by_id.get(sentence.id) else panic("the sentence is one of this book's")
}

type Reader {
  title: Text? = none,
  author: Text? = none,
  catalog: Catalog = Catalog {},
  sentences: List<Sentence> = [],
  line_by_id: Map<Text, Int> = Map(),
  waiting_pages: List<(Text, Int)> = [],  // each page that has no sentence yet, and its line
}
  claim every sentence in @sentences { @line_by_id.has(sentence.id) }
  claim has_unique_ids(@sentences)
  claim has_notes_in_place(@sentences)

fn role_for(keyword: Str) -> Role? {
  match keyword {
    "s" => :body
    "note" => :note
    else => {
      level = try (try keyword.strip_prefix("h")).parse_digits(10)
      :heading(try Level.of(level))
    }
  }
}

// Returns the first word of a trimmed text, and the rest.
fn first_word(text: Str) -> (Str, Str) {
  end = text.find_in(blanks) else text.size
  (text[..end], unicode.trim(text[end..]))
}

const blanks = ascii_set(" \t")

fn Reader.add_sentence(edit self, role: Role, rest: Str, line: Int) {
  (id, text) = first_word(rest)
  if text.is_empty() { fail problems.at(line, "expected an id and then the text") }
  if @line_by_id.get(id) is some(earlier) {
    fail problems.at(line, "the id \"{id}\" is already used on line {earlier}")
  }

  if role is :note and @sentences.is_empty() {
    fail problems.at(line, "a note has to follow the sentence that it belongs to")
  }

  // A page never starts on a note, which would leave it nowhere to land with notes off.
  pages = if role is :note { List<(Text, Int)>() } else { replace(edit @waiting_pages, []) }
  @line_by_id[id] = line
  @sentences.push(Sentence { id, role, text, pages: pages.map(page => page.0) })
}

fn set_once(edit field: Text?, keyword: Str, value: Str, line: Int) {
  if field is not none { fail problems.at(line, "the book already has its {keyword}") }
  field = value
}

// An editor may show what follows one of these as a line of its own.
const unicode_line_breaks: List<(Text, Text)> = [
  ("\u{85}", "U+0085"),
  ("\u{2028}", "U+2028"),
  ("\u{2029}", "U+2029"),
]

fn Reader.add_line(edit self, text: Str, line: Int) {
  for (line_break, name) in unicode_line_breaks {
    if text.contains(line_break) {
      fail problems.at(line, "the line has {name}, an invisible line break")
    }
  }

  if problems.has_control_character(text) {
    fail problems.at(line, "the line has a control character")
  }

  (keyword, rest) = first_word(unicode.trim(text))
  if keyword.is_empty() or keyword.starts_with("#") { return }
  if role_for(keyword) is some(role) { return @add_sentence(role, rest, line) }

  match keyword {
    "title" | "author" | "identifier" | "language" | "publisher" | "page" if rest.is_empty() => {
      fail problems.at(line, "expected something after {keyword}")
    }
    "title" => set_once(edit @title, keyword, rest, line)
    "author" => set_once(edit @author, keyword, rest, line)
    "identifier" => set_once(edit @catalog.identifier, keyword, rest, line)
    "language" => set_once(edit @catalog.language, keyword, rest, line)
    "publisher" => set_once(edit @catalog.publisher, keyword, rest, line)
    "date" if time.Date.parse(rest) is none => {
      fail problems.at(line, "the date has to be a real day, as YYYY-MM-DD, not \"{rest}\"")
    }
    "date" => set_once(edit @catalog.date, keyword, rest, line)
    "page" => @waiting_pages.push((rest, line))
    else => {
      fail problems.at(
        line,
        "expected title, author, identifier, language, publisher, date, page, h1 to h6, s or note, not \"{keyword}\"",
      )
    }
  }
}

pub fn parse(file: Str) -> Book {
  var reader = Reader {}, found = List<Problem>()
  for index, text in file.lines() {
    reader.add_line(text, index + 1) catch problem { found.push(problem) }
  }

  // The checks below could be misled by a line that was refused.
  problems.fail_if_any(found)

  for (page, line) in reader.waiting_pages {
    found.push(problems.at(line, "page {page} has no heading or sentence after it to land on"))
  }

  if reader.title is none {
    found.push(Problem { line: none, message: "the book has no title" })
  }

  if reader.sentences.is_empty() {
    found.push(Problem { line: none, message: "the book has no sentences" })
  }

  problems.fail_if_any(found)
  title = reader.title else panic("a missing title was refused above")
  Book {
    title,
    author: reader.author,
    catalog: reader.catalog,
    sentences: reader.sentences,
    line_by_id: reader.line_by_id,
  }
}
