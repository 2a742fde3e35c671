// The files that the command writes, by name.

import ./edition { Edition }
import ./m3u
import ./playlist { Version }

pub data File { name: Text, contents: Text }

fn volume_file(number: Int, version: Version, extension: Str) -> Text {
  "volume-{number.zero_pad(2)}.{version.label}.{extension}"
}

// Whether the command could have written a file with this name.
pub fn is_own_name(name: Str) -> Bool {
  number = name.trim_prefix("volume-").cut('.').0.parse_digits(10) else return false
  Version.all.any(version => name == volume_file(number, version, "m3u8"))
}

pub fn files(book: Edition, audio_folder: Str) -> List<File> {
  var all = List<File>()
  for index, volume in book.volumes {
    number = index + 1
    title = "{book.title} ({number}/{book.volumes.size})"
    for version in Version.all {
      all.push(File {
        name: volume_file(number, version, "m3u8"),
        contents: m3u.text(volume.playlist(version), title, audio_folder),
      })
    }
  }

  all
}
