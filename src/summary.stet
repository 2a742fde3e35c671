// The table that shows a producer where the volumes were divided, and the line about DAISY.

import unicode
import ./book { Sentence }
import ./daisy
import ./edition { Edition }
import ./time_format { clock_time }

fn opening(first: Sentence) -> Text {
  if first.role is :heading(_) { first.text } else { "sentence {first.id} (not a heading)" }
}

pub fn text(edition: Edition) -> Text {
  var rows: List<List<Text>> = [["volume", "full", "no notes", "starts at"]]
  for index, volume in edition.volumes {
    rows.push([
      "{index + 1}",
      clock_time(volume.full.length),
      clock_time(volume.no_notes.length),
      opening(volume.readings[0].sentence),
    ])
  }

  unicode.format_table(rows, [:right, :right, :right])
}

pub fn daisy_line(totals: daisy.Totals) -> Text {
  pages = totals.front_pages + totals.normal_pages + totals.special_pages
  kinds = "front {totals.front_pages}, normal {totals.normal_pages}, special {totals.special_pages}"
  "DAISY 2.02: SMIL files {totals.smil_files}, headings {totals.headings}, pages {pages} ({kinds}), notes {totals.notes}"
}
