// The table that shows a producer where the volumes were divided, and the line about DAISY.

import unicode
import ./book { Sentence }
import ./daisy
import ./edition { Edition }

pub fn clock_time(ms: Int) -> Text {
  seconds = ms / 1000
  "{seconds / 3600}:{(seconds / 60 % 60).zero_pad(2)}:{(seconds % 60).zero_pad(2)}.{(ms % 1000).zero_pad(3)}"
}

fn opening(first: Sentence) -> Text {
  if first.role is :heading(_) { first.text } else { "sentence {first.id} (not a heading)" }
}

pub fn text(assembled: Edition) -> Text {
  var rows: List<List<Text>> = [["volume", "full", "no notes", "starts at"]]
  for index, volume in assembled.volumes {
    rows.push([
      "{index + 1}",
      clock_time(volume.full.length),
      clock_time(volume.no_notes.length),
      opening(volume.readings[0].sentence),
    ])
  }

  unicode.format_table(rows, [:right, :right, :right])
}

pub fn daisy_line(totals: daisy.Totals) -> Text {
  pages = totals.front_pages + totals.normal_pages + totals.special_pages
  kinds = "front {totals.front_pages}, normal {totals.normal_pages}, special {totals.special_pages}"
  "DAISY 2.02: SMIL files {totals.smil_files}, headings {totals.headings}, pages {pages} ({kinds}), notes {totals.notes}"
}
