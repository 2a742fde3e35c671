// Works out all that a run saves, from inputs that have no mistakes.

import ./daisy { Daisy }
import ./edition { Edition }
import ./inputs { Inputs }
import ./pauses
import ./playlist
import ./to_record

// `daisy` is none for a draft, or if it wasn't asked for.
pub data Production { edition: Edition, unrecorded: List<to_record.Item>, daisy: Daisy? }

// Fails if a sentence is too long for a volume.
pub fn make(inputs: Inputs, max_pause_ms: Int, max_volume_ms: Int) -> Production {
  // The pauses come first, since they count toward a volume's length.
  readings = pauses.keep_short(inputs.book, inputs.chosen, inputs.takes, max_pause_ms)
  edition = edition.assemble(inputs.book, readings, max_volume_ms)

  // The chosen takes don't overlap and nor do the pauses, so neither version repeats a millisecond.
  proof playlist.nothing_is_heard_twice(readings, :full)
  proof playlist.nothing_is_heard_twice(readings, :no_notes)
  unrecorded = to_record.list(readings, inputs.takes)
  daisy: Daisy? = if inputs.daisy_metadata is some(metadata) and unrecorded.is_empty() {
    daisy.build(edition, metadata)
  } else {
    none
  }

  Production { edition, unrecorded, daisy }
}
