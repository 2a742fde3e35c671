// A sentence as the listener hears it. The volumes, playlists and navigation are made of these.

import ./book { Sentence }
import ./recordings { Clip, are_apart }

// `clip` is the sentence's chosen take and then any pause that's kept. It's none if the sentence
// has no approved take.
pub data Reading { sentence: Sentence, clip: Clip? }

pub spec fn has_unique_ids(readings: [Reading]) -> Bool {
  readings.all_distinct(reading => reading.sentence.id)
}

pub spec fn share_no_audio(readings: [Reading]) -> Bool {
  every at, reading in readings {
    every earlier in 0..at {
      if reading.clip is some(one) and readings[earlier].clip is some(other) {
        are_apart(one, other)
      }
    }
  }
}
