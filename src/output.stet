// The files that the command writes, by name.

import json
import ./contents { Contents }
import ./edition { Edition }
import ./m3u
import ./navigation
import ./playlist { Version }
import ./to_record

pub data File { name: Text, contents: Text }

pub const contents_file = "contents.json"
pub const to_record_file = "to-record.csv"

fn playlist_file(number: Int, version: Version) -> Text {
  "volume-{number.zero_pad(2)}.{version.label}.m3u8"
}

fn navigation_file(number: Int, version: Version) -> Text {
  "volume-{number.zero_pad(2)}.{version.label}.json"
}

fn volume_title(title: Str, number: Int, volume_count: Int) -> Text {
  "{title} ({number}/{volume_count})"
}

// Given what a folder's contents.json holds, returns the name of each file that was written with
// it, and how that file starts. There are none if it isn't a table of contents that a run wrote.
pub fn earlier_files(saved: [u8]) -> Map<Text, Text> {
  var starts = Map<Text, Text>()
  earlier = json.decode_strict<Contents>(saved) catch _ { return starts }
  if earlier.volumes.is_empty() { return starts }

  starts[contents_file] = "\{\n  \"title\": "
  starts[to_record_file] = to_record.sheet([])
  for number in 1..=earlier.volumes.size {
    title = volume_title(earlier.title, number, earlier.volumes.size)
    for version in Version.all {
      starts[playlist_file(number, version)] = m3u.header(title)
      starts[navigation_file(number, version)] = "\{\n  \"headings\": ["
    }
  }

  starts
}

fn json_file(name: Str, encoded: Str) -> File {
  File { name, contents: json.pretty(encoded) + "\n" }
}

pub fn files(book: Edition, unrecorded: [to_record.Item], audio_folder: Str) -> List<File> {
  var all: List<File> = [
    json_file(contents_file, contents.encode(book, is_complete: unrecorded.is_empty())),
    File { name: to_record_file, contents: to_record.sheet(unrecorded) },
  ]

  for index, volume in book.volumes {
    number = index + 1
    title = volume_title(book.title, number, book.volumes.size)
    for version in Version.all {
      list = volume.playlist(version)
      points = navigation.build(volume.readings, list, version)
      all.push(File {
        name: playlist_file(number, version),
        contents: m3u.text(list, title, audio_folder),
      })

      all.push(json_file(navigation_file(number, version), json.encode(points)))
    }
  }

  all
}
