// Turns the chosen takes into readings, by adding each short pause to the sentence before it.

import ./book { Book }
import ./reading { Reading, has_unique_ids, share_no_audio }
import ./recordings { Clip, are_apart }
import ./selection
import ./timing_log { Take }

// Whether any take in the log, played or not, has some of the recording from `start` to `end`.
pub spec fn is_marked(recording: Str, start: Int, end: Int, takes: [Take]) -> Bool {
  any logged in takes {
    logged.clip.recording == recording and logged.clip.start < end and start < logged.clip.end
  }
}

// How many milliseconds are kept after the take `own`, if the next sentence plays `next`.
pub spec fn kept_ms(own: Clip, next: Clip?, takes: [Take], max_ms: Int) -> Int {
  following = next else return 0
  length = following.start - own.end
  is_kept = following.recording == own.recording
    and 0 < length <= max_ms
    and not is_marked(own.recording, own.end, following.start, takes)
  if is_kept { length } else { 0 }
}

// Whether the reading at `at` plays the take `own`, and then its pause just if that's to be kept.
pub spec fn plays_with_pause(
  readings: [Reading],
  at: Int,
  own: Clip,
  takes: [Take],
  max_ms: Int,
) -> Bool {
  readings.get(at)?.clip is some(clip)
    and clip.recording == own.recording
    and clip.start == own.start
    and clip.end == own.end + kept_ms(own, readings.get(at + 1)?.clip, takes, max_ms)
}

// Whether each sentence plays its latest approved take and any kept pause, or else has no such
// take.
pub spec fn are_latest_with_pauses(readings: [Reading], takes: [Take], max_ms: Int) -> Bool {
  every at, reading in readings {
    if reading.clip is none {
      selection.is_latest_approved(none, at, takes)
    } else {
      any chosen in takes {
        selection.is_latest_approved(chosen.clip, at, takes)
          and plays_with_pause(readings, at, chosen.clip, takes, max_ms)
      }
    }
  }
}

spec fn is_inside(inner: Clip, outer: Clip) -> Bool {
  inner.recording == outer.recording and outer.start <= inner.start and inner.end <= outer.end
}

spec fn are_in_order(clips: [Clip]) -> Bool {
  every at, later in clips {
    every earlier in 0..at {
      clips[earlier].recording < later.recording
        or (clips[earlier].recording == later.recording
          and clips[earlier].start <= later.start
          and clips[earlier].end <= later.end)
    }
  }
}

// Returns the takes' clips by recording and start, less each that lies inside an earlier one. So
// a recording's ends are in order too.
fn marked_audio(takes: [Take]) -> List<Clip> {
  claim are_in_order(result)
  claim every clip in result {
    any logged in takes { logged.clip == clip }
  }

  claim every logged in takes {
    any clip in result { is_inside(logged.clip, clip) }
  }

  in_order = takes.map(logged => logged.clip).sorted_by(clip => (clip.recording[..], clip.start))
  var marked = List<Clip>()
  for at, clip in in_order {
    invariant every kept in marked { in_order[..at].has(kept) }
    invariant every done in in_order[..at] {
      any kept in marked { is_inside(done, kept) }
    }

    if marked.last() is some(last) and last.recording == clip.recording and clip.end <= last.end {
      continue
    }

    marked.push(clip)
  }

  marked
}

// Of the marked clips that start before the pause ends, the last one reaches farthest.
fn is_clear(pause: Clip, marked: [Clip]) -> Bool {
  proved require are_in_order(marked)

  claim result == every clip in marked { are_apart(pause, clip) }

  started = marked.partition_point(clip => {
    (clip.recording[..], clip.start) < (pause.recording[..], pause.end)
  })

  last = marked[..started].last() else return true
  last.recording != pause.recording or last.end <= pause.start
}

fn pause_between(own: Clip, next: Clip) -> Clip? {
  if own.recording != next.recording or next.start <= own.end { return none }
  Clip { recording: own.recording, start: own.end, end: next.start }
}

// Returns every sentence with its chosen take, lengthened by its pause if that's at most `max_ms`.
// A pause with any part of a take in it is cut, or a listener would hear a rejected take, or a
// sentence twice.
pub fn keep_short(book: Book, chosen: [Take?], takes: [Take], max_ms: Int) -> List<Reading> {
  proved require chosen.size == book.sentences.size
  proved require selection.have_no_overlap(chosen)
  proved require every at, choice in chosen {
    selection.is_latest_approved(choice?.clip, at, takes)
  }

  claim result.map(reading => reading.sentence) == book.sentences
  claim has_unique_ids(result)
  claim are_latest_with_pauses(result, takes, max_ms)
  claim if max_ms == 0 {
    every at, reading in result { reading.clip == chosen[at]?.clip }
  }

  // Nothing is heard twice.
  claim share_no_audio(result)

  // A sentence starts where its take does, so no jump lands in a pause. It gains no millisecond of
  // any take, so nothing that's rejected, pending or replaced is added.
  claim every at, reading in result {
    if reading.clip is some(clip) {
      chosen[at]?.clip is some(own) and clip.start == own.start and every ms in own.end..clip.end {
        not any logged in takes {
          logged.clip.recording == clip.recording and logged.clip.start <= ms < logged.clip.end
        }
      }
    }
  }

  var readings = List.filled_by(chosen.size, at => Reading {
    sentence: book.sentences[at],
    clip: chosen[at]?.clip,
  })

  // A run that keeps no pauses needn't sort the log.
  if max_ms == 0 { return readings }

  marked = marked_audio(takes)
  for at in 1..readings.size {
    own = readings[at - 1].clip else continue
    next = readings[at].clip else continue
    pause = pause_between(own, next) else continue
    if pause.length() <= max_ms and is_clear(pause, marked) {
      readings[at - 1].clip = Clip { ..own, end: pause.end }
    }
  }

  readings
}
