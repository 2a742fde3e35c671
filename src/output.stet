// The files that the command writes, by name.

import json { Json }
import ./contents { Contents }
import ./edition { Edition }
import ./m3u
import ./navigation { Navigation }
import ./playlist { Playlist, Version }
import ./to_record

pub data File { name: Text, contents: Text }

const contents_file = "contents.json"
pub const to_record_file = "to-record.csv"
pub const daisy_prefix = "daisy-"

fn playlist_file(number: Int, version: Version) -> Text {
  "volume-{number.zero_pad(2)}.{version.label}.m3u8"
}

fn navigation_file(number: Int, version: Version) -> Text {
  "volume-{number.zero_pad(2)}.{version.label}.json"
}

fn volume_title(title: Str, number: Int, volume_count: Int) -> Text {
  "{title} ({number}/{volume_count})"
}

fn json_file<T: Json>(name: Str, value: T) -> File {
  File { name, contents: json.pretty(json.encode(value)) + "\n" }
}

// The names are spelled out again here, so that one slip can't change both the code and the claim.
pub spec fn stem(number: Int, version: Version) -> [u8] {
  "volume-".bytes
    + zero_padded(number, 2)
    + if version is :full { ".full".bytes } else { ".no-notes".bytes }
}

// Whether the two files are named for this volume and version, and hold its playlist and the exact
// navigation for that playlist.
pub spec fn is_pair(
  played: File,
  navigated: File,
  edition: Edition,
  index: Size,
  version: Version,
  audio_folder: Str,
) -> Bool {
  opaque

  volume = edition.volumes.get(index) else return false
  list = if version is :full { volume.full } else { volume.no_notes }
  played.name.bytes == stem(index + 1, version) + ".m3u8".bytes
    and (if m3u.text(
      list,
      volume_title(edition.title, index + 1, edition.volumes.size),
      audio_folder,
    ) returns written {
      played.contents == written
    })
    and navigated.name.bytes == stem(index + 1, version) + ".json".bytes
    and any points: Navigation {
      json.means(navigated.contents, points)
        and navigation.is_exact(points, volume.readings, list, version)
    }
}

fn pair(edition: Edition, index: Size, version: Version, audio_folder: Str) -> (File, File) {
  claim is_pair(result.0, result.1, edition, index, version, audio_folder)

  volume = edition.volumes[index]
  number = index + 1
  title = volume_title(edition.title, number, edition.volumes.size)
  list = volume.playlist(version)
  (
    File { name: playlist_file(number, version), contents: m3u.text(list, title, audio_folder) },
    json_file(navigation_file(number, version), navigation.build(volume.readings, list, version)),
  )
}

// Each volume's four files come after the book's two.
pub spec fn has_volume(all: [File], edition: Edition, index: Size, audio_folder: Str) -> Bool {
  at = 2 + 4 * index
  at + 4 <= all.size
    and is_pair(all[at], all[at + 1], edition, index, :full, audio_folder)
    and is_pair(all[at + 2], all[at + 3], edition, index, :no_notes, audio_folder)
}

pub fn files(edition: Edition, unrecorded: [to_record.Item], audio_folder: Str) -> List<File> {
  claim result.size == 2 + 4 * edition.volumes.size
  claim result[0].name == "contents.json" and any listed: Contents {
    json.means(result[0].contents, listed)
      and listed.is_complete == (unrecorded.size == 0)
      and contents.is_exact(listed, edition)
  }

  claim result[1].name == "to-record.csv" and result[1].contents == to_record.sheet(unrecorded)

  claim every index in 0..edition.volumes.size { has_volume(result, edition, index, audio_folder) }

  var all: List<File> = [
    json_file(contents_file, contents.build(edition, is_complete: unrecorded.is_empty())),
    File { name: to_record_file, contents: to_record.sheet(unrecorded) },
  ]

  for index in 0..edition.volumes.size {
    invariant all.size == 2 + 4 * index

    (full, full_points) = pair(edition, index, :full, audio_folder)
    (no_notes, no_notes_points) = pair(edition, index, :no_notes, audio_folder)
    all.append([full, full_points, no_notes, no_notes_points])
  }

  all
}
