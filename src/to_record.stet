// The narrator's list of the sentences that have no approved take.

import csv
import ./book { Role }
import ./reading { Reading }
import ./timing_log { Take }

pub table Reason | words: Str {
  not_recorded   | "not recorded"
  rejected       | "rejected"
  pending        | "awaiting approval"
}

// `page` and `heading` say where to find the sentence, and are empty before the book's first ones.
pub data Item { id: Text, role: Role, text: Text, reason: Reason, page: Text, heading: Text }

// A take that may yet be approved counts for more than any number of rejected ones.
fn reasons(takes: [Take], sentence_count: Size) -> List<Reason> {
  var found = List.filled(sentence_count, Reason.not_recorded)
  for logged in takes {
    edit reason = found[logged.sentence]
    if reason is not :pending {
      reason = if logged.status is :pending { :pending } else { :rejected }
    }
  }

  found
}

pub spec fn are_the_unrecorded(items: [Item], readings: [Reading]) -> Bool {
  items.map(item => item.id)
    == readings.filter(reading => reading.clip is none).map(reading => reading.sentence.id)
}

pub fn list(readings: [Reading], takes: [Take]) -> List<Item> {
  require takes.all(logged => logged.sentence < readings.size)

  claim are_the_unrecorded(result, readings)

  why = reasons(takes, readings.size)
  var items = List<Item>(), page = "", heading = ""
  for position, reading in readings {
    sentence = reading.sentence
    if sentence.pages.last() is some(latest) { page = latest }
    if sentence.role is :heading(_) { heading = sentence.text }
    if reading.clip is none {
      items.push(Item {
        id: sentence.id,
        role: sentence.role,
        text: sentence.text,
        reason: why[position],
        page,
        heading,
      })
    }
  }

  items
}

table kind_of(role: Role) -> Str {
  :heading(_) => "heading"
  :body       => "sentence"
  :note       => "note"
}

// Swedish spreadsheets expect semicolons, and need the byte-order mark to show å, ä and ö.
pub fn sheet(items: [Item]) -> Text {
  var writer = csv.Writer.for_people(';', [:words, :words, :words, :words, :words, :words])
  writer.write_row(["sentence", "kind", "reason", "page", "heading", "text"])
  for item in items {
    writer.write_row([
      item.id,
      kind_of(item.role),
      item.reason.words,
      item.page,
      item.heading,
      item.text,
    ])
  }

  "\u{feff}" + writer.take_text()
}
