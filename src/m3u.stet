// Writes a playlist as M3U, with VLC's options for the part of each recording to play.

import ./playlist { Playlist }

type Seconds = Decimal(3)

pub fn header(title: Str) -> Text { "#EXTM3U\n#PLAYLIST:{title}\n" }

// `audio_folder` is the path from the playlist to the recordings.
pub fn text(list: Playlist, title: Str, audio_folder: Str) -> Text {
  var file = header(title)
  for clip in list.clips {
    file.add("#EXTINF:{Seconds.units(clip.length())},{title}\n")
    file.add("#EXTVLCOPT:start-time={Seconds.units(clip.start)}\n")
    file.add("#EXTVLCOPT:stop-time={Seconds.units(clip.end)}\n")
    file.add("{audio_folder.trim_suffix("/")}/{clip.recording}\n")
  }

  file
}
