// Joins the sentences' clips into a playlist, and finds where each sentence starts in it.

import json { Json }
import ./reading { Reading, share_no_audio }
import ./recordings { Clip }

pub table Version | label: Str {
  full            | "full"
  no_notes        | "no-notes"
}

// Where a sentence starts, for a player that counts from the start of the playlist, and for one
// that picks a clip and seeks in its recording.
pub data Cue { playlist_ms: Int, clip_index: Size, recording_ms: Int }

pub Cue is Json

// `cues` has an item for each reading, which is none if that reading isn't played.
pub data Playlist { clips: List<Clip>, cues: List<Cue?>, length: Int }

// What a listener hears: the recording and the place in it, for each millisecond in turn.
pub spec fn audio(clip: Clip) -> [(Text, Int)] {
  claim result.size == clip.end - clip.start

  range_list(clip.start, clip.end).map(ms => (clip.recording, ms))
}

pub spec fn heard(clips: [Clip]) -> [(Text, Int)] { clips.flat_map(clip => audio(clip)) }

pub spec fn is_wanted(reading: Reading, version: Version) -> Bool {
  reading.clip is not none and (version is :full or reading.sentence.role is not :note)
}

pub spec fn wanted_of(reading: Reading, version: Version) -> [(Text, Int)] {
  if is_wanted(reading, version) and reading.clip is some(clip) { audio(clip) } else { [] }
}

// What a listener should hear: each sentence's clip, once and in order.
pub spec fn wanted(readings: [Reading], version: Version) -> [(Text, Int)] {
  readings.flat_map(reading => wanted_of(reading, version))
}

// Whether both of the cue's ways of seeking reach the start of `own`, `ms` into the playlist.
pub spec fn lands_on(cue: Cue, own: Clip, ms: Int, clips: [Clip]) -> Bool {
  cue.playlist_ms == ms
    and cue.recording_ms == own.start
    and cue.clip_index < clips.size
    and clips[cue.clip_index].recording == own.recording
    and clips[cue.clip_index].start <= own.start
    and own.end <= clips[cue.clip_index].end
    and heard(clips[..cue.clip_index]).size + own.start - clips[cue.clip_index].start == ms
}

pub spec fn has_exact_cues(
  cues: [Cue?],
  clips: [Clip],
  readings: [Reading],
  version: Version,
) -> Bool {
  cues.size == readings.size and every at, reading in readings {
    if is_wanted(reading, version) and reading.clip is some(own) {
      cues[at] is some(cue) and lands_on(cue, own, wanted(readings[..at], version).size, clips)
    } else {
      cues[at] is none
    }
  }
}

pub spec fn is_joined(clips: [Clip]) -> Bool {
  every at in 1..clips.size {
    clips[at - 1].recording != clips[at].recording or clips[at - 1].end != clips[at].start
  }
}

// Adds a clip, or lengthens the last one if the new one carries straight on from it.
fn append(edit clips: List<Clip>, clip: Clip) {
  claim heard(clips) == heard(old clips) + audio(clip)
  claim if is_joined(old clips) { is_joined(clips) }

  if clips.last() is some(last) and last.recording == clip.recording and last.end == clip.start {
    clips[clips.size - 1].end = clip.end
  } else {
    clips.push(clip)
  }
}

pub fn build(readings: [Reading], version: Version) -> Playlist {
  claim heard(result.clips) == wanted(readings, version)
  claim result.length == heard(result.clips).size
  claim has_exact_cues(result.cues, result.clips, readings, version)
  claim is_joined(result.clips)

  var clips = List<Clip>(), cues = List<Cue?>(), length = 0
  for at, reading in readings {
    invariant heard(clips) == wanted(readings[..at], version)
    invariant length == heard(clips).size
    invariant has_exact_cues(cues, clips, readings[..at], version)

    if reading.clip is some(clip) and not (version is :no_notes and reading.sentence.is_note()) {
      append(edit clips, clip)
      cues.push(Cue { playlist_ms: length, clip_index: clips.size - 1, recording_ms: clip.start })
      length += clip.length()
    } else {
      cues.push(none)
    }
  }

  Playlist { clips, cues, length }
}

// Someone who jumps to a sentence loses none of its start, and hears none of the one before it.
pub proof fn a_jump_plays_the_whole_take(
  readings: [Reading],
  version: Version,
  at: Size,
  own: Clip,
) {
  require at < readings.size and readings[at].clip == own

  claim if build(readings, version).cues[at] is some(cue) {
    heard(build(readings, version).clips)[cue.playlist_ms..cue.playlist_ms + own.end - own.start]
      == audio(own)
  }

  prove readings == readings[..at] + [readings[at]] + readings[at + 1..]
}

// No millisecond of any recording is heard twice.
pub proof fn nothing_is_heard_twice(readings: [Reading], version: Version) {
  require share_no_audio(readings)

  claim wanted(readings, version).all_distinct(moment => moment)

  if readings.last() is some(last) {
    spec before = readings[..readings.size - 1]
    nothing_is_heard_twice(before, version)
    prove wanted(readings, version) == wanted(before, version) + wanted_of(last, version)
  }
}
