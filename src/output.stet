// The files that the command writes, by name.

import json
import ./contents
import ./edition { Edition }
import ./m3u
import ./navigation
import ./playlist { Version }
import ./to_record

pub data File { name: Text, contents: Text }

const contents_file = "contents.json"
pub const to_record_file = "to-record.csv"

fn playlist_file(number: Int, version: Version) -> Text {
  "volume-{number.zero_pad(2)}.{version.label}.m3u8"
}

fn navigation_file(number: Int, version: Version) -> Text {
  "volume-{number.zero_pad(2)}.{version.label}.json"
}

// Whether the command could have written a file with this name.
pub fn is_own_name(name: Str) -> Bool {
  if name == contents_file or name == to_record_file { return true }
  number = name.trim_prefix("volume-").cut('.').0.parse_digits(10) else return false
  Version.all.any(
    version => name == playlist_file(number, version) or name == navigation_file(number, version)
  )
}

fn json_file(name: Str, encoded: Str) -> File {
  File { name, contents: json.pretty(encoded) + "\n" }
}

pub fn files(book: Edition, unrecorded: [to_record.Item], audio_folder: Str) -> List<File> {
  var all: List<File> = [
    json_file(contents_file, contents.encode(book, is_complete: unrecorded.is_empty())),
    File { name: to_record_file, contents: to_record.sheet(unrecorded) },
  ]

  for index, volume in book.volumes {
    number = index + 1
    title = "{book.title} ({number}/{book.volumes.size})"
    for version in Version.all {
      list = volume.playlist(version)
      points = navigation.build(volume.readings, list, version)
      all.push(File {
        name: playlist_file(number, version),
        contents: m3u.text(list, title, audio_folder),
      })

      all.push(json_file(navigation_file(number, version), json.encode(points)))
    }
  }

  all
}
