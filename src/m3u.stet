// Writes a playlist as M3U, with VLC's options for the part of each recording to play.

import ./playlist { Playlist }
import ./time_format { Seconds }

// VLC reads an entry as a URL, in which these three aren't part of a name. It takes spaces and
// letters such as å as they are.
fn escaped(path: Str) -> Text {
  path.replace("%", "%25").replace("#", "%23").replace("?", "%3F")
}

// `audio_folder` is the path from the playlist to the recordings.
pub fn text(list: Playlist, title: Str, audio_folder: Str) -> Text {
  var file = "#EXTM3U\n#PLAYLIST:{title}\n"
  for clip in list.clips {
    file.add("#EXTINF:{Seconds.units(clip.length())},{title}\n")
    file.add("#EXTVLCOPT:start-time={Seconds.units(clip.start)}\n")
    file.add("#EXTVLCOPT:stop-time={Seconds.units(clip.end)}\n")
    file.add("{escaped(audio_folder.trim_suffix("/"))}/{escaped(clip.recording)}\n")
  }

  file
}
