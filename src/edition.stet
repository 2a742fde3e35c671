// The finished talking book: its volumes, each with both playlists.

import ./book { Book }
import ./pauses
import ./playlist { Playlist, Version }
import ./reading { Reading, has_unique_ids }
import ./timing_log { Take }
import ./volumes

pub data Volume { readings: List<Reading>, full: Playlist, no_notes: Playlist }

pub fn Volume.playlist(self, version: Version) -> read Playlist {
  match version {
    :full => @full
    :no_notes => @no_notes
  }
}

pub data Edition { title: Text, author: Text?, volumes: List<Volume> }

pub spec fn is_exact(list: Playlist, readings: [Reading], version: Version) -> Bool {
  playlist.heard(list.clips) == playlist.wanted(readings, version)
    and list.length == playlist.heard(list.clips).size
    and playlist.has_exact_cues(list.cues, list.clips, readings, version)
    and playlist.is_joined(list.clips)
}

pub spec fn is_sound(volume: Volume, limit: Int) -> Bool {
  volume.readings.size > 0
    and volume.readings[0].sentence.role is not :note
    and has_unique_ids(volume.readings)
    and volume.full.length <= limit
    and is_exact(volume.full, volume.readings, :full)
    and is_exact(volume.no_notes, volume.readings, :no_notes)
}

pub spec fn readings_in(edition: Edition) -> [Reading] {
  edition.volumes.flat_map(volume => volume.readings)
}

// Whether someone who plays the volumes in turn hears this book in these takes, as rules 1 to 4 in
// NOTES.md say.
pub spec fn is_edition_of(
  edition: Edition,
  book: Book,
  takes: [Take],
  max_pause_ms: Int,
  limit: Int,
) -> Bool {
  readings = readings_in(edition)
  full = edition.volumes.flat_map(volume => playlist.heard(volume.full.clips))
  no_notes = edition.volumes.flat_map(volume => playlist.heard(volume.no_notes.clips))

  readings.map(reading => reading.sentence) == book.sentences
    and pauses.are_latest_with_pauses(readings, takes, max_pause_ms)
    and full == playlist.wanted(readings, :full)
    and no_notes == playlist.wanted(readings, :no_notes)
    and full.all_distinct(moment => moment)
    and no_notes.all_distinct(moment => moment)
    and every volume in edition.volumes { is_sound(volume, limit) }
}

fn volume_of(readings: [Reading]) -> Volume {
  claim result.readings == readings
  claim is_exact(result.full, readings, :full) and is_exact(result.no_notes, readings, :no_notes)

  Volume {
    readings,
    full: playlist.build(readings, :full),
    no_notes: playlist.build(readings, :no_notes),
  }
}

// `limit` is the longest that a volume may be, in milliseconds.
pub fn assemble(book: Book, readings: [Reading], limit: Int) -> Edition {
  require readings.size > 0 and not readings[0].sentence.is_note()
  proved require has_unique_ids(readings)

  // Every sentence is in exactly one volume, in order.
  claim if succeeds {
    result.volumes.flat_map(volume => volume.readings) == readings
  }

  claim if succeeds {
    every volume in result.volumes { is_sound(volume, limit) }
  }

  // Someone who listens to all the volumes in turn misses nothing, and hears nothing extra.
  claim if succeeds {
    result.volumes.flat_map(volume => playlist.heard(volume.full.clips))
      == playlist.wanted(readings, :full)
  }

  claim if succeeds {
    result.volumes.flat_map(volume => playlist.heard(volume.no_notes.clips))
      == playlist.wanted(readings, :no_notes)
  }

  spans = volumes.divide(readings, limit)
  var built = List<Volume>()
  spec var done = 0
  for at, span in spans {
    invariant done == if at == 0 { 0 } else { spans[at - 1].end }
    invariant built.flat_map(volume => volume.readings) == readings[..done]
    invariant built.flat_map(volume => playlist.heard(volume.full.clips))
      == playlist.wanted(readings[..done], :full)
    invariant built.flat_map(volume => playlist.heard(volume.no_notes.clips))
      == playlist.wanted(readings[..done], :no_notes)

    prove readings[..span.end] == readings[..done] + readings[span.first..span.end]
    built.push(volume_of(readings[span.first..span.end]))
    spec done = span.end
  }

  Edition { title: book.title, author: book.author, volumes: built }
}
