// Adds the narrator's short pauses to the ends of the sentences before them.

import ./recordings { Clip }
import ./selection { Reading }
import ./timing_log { Take }

// Returns the takes' clips by recording and start, less each that lies inside an earlier one. So
// a recording's ends are in order too.
fn marked_audio(takes: [Take]) -> List<Clip> {
  in_order = takes.map(logged => logged.clip).sorted_by(clip => (clip.recording[..], clip.start))
  var marked = List<Clip>()
  for clip in in_order {
    if marked.last() is some(last) and last.recording == clip.recording and clip.end <= last.end {
      continue
    }

    marked.push(clip)
  }

  marked
}

// Of the marked clips that start before the pause ends, the last one reaches farthest.
fn is_clear(pause: Clip, marked: [Clip]) -> Bool {
  started = marked.partition_point(clip => {
    (clip.recording[..], clip.start) < (pause.recording[..], pause.end)
  })

  last = marked[..started].last() else return true
  last.recording != pause.recording or last.end <= pause.start
}

fn pause_between(own: Clip, next: Clip) -> Clip? {
  if own.recording != next.recording or next.start <= own.end { return none }
  Clip { recording: own.recording, start: own.end, end: next.start }
}

// Lengthens each chosen take by its pause, if that's at most `max_ms`. A pause with any part of a
// take in it is cut, or a listener would hear a rejected take, or a sentence twice.
pub fn keep_short(take readings: List<Reading>, takes: [Take], max_ms: Int) -> List<Reading> {
  // A run that keeps no pauses needn't sort the log.
  if max_ms == 0 { return readings }

  marked = marked_audio(takes)
  for at in 1..readings.size {
    own = readings[at - 1].clip else continue
    next = readings[at].clip else continue
    pause = pause_between(own, next) else continue
    if pause.length() <= max_ms and is_clear(pause, marked) {
      readings[at - 1].clip = Clip { ..own, end: pause.end }
    }
  }

  readings
}
