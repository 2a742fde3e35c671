// The audio files, which are known only by name and length. All times are in milliseconds.

import ./problems { Problem }
import ./sheet

// The largest number that every JSON reader holds exactly.
const max_total_ms = (1 << 53) - 1

// A stretch of one recording. It includes `start` and not `end`.
pub data Clip { recording: Text, start: Int, end: Int } where 0 <= start < end

pub fn Clip.length(self) -> Int { @end - @start }

pub spec fn are_apart(one: Clip, other: Clip) -> Bool {
  one.recording != other.recording or one.end <= other.start or other.end <= one.start
}

pub type Recordings { lengths: Map<Text, Int> }

pub fn Recordings.length_of(self, name: Str) -> Int? { @lengths.get(name) }

// The check for overlapping takes goes by names, so "./a.wav" can't be another name for "a.wav".
// Links and disks that ignore case can still give a file two (a known limit in README.md).
fn is_plain_path(name: Str) -> Bool {
  not problems.has_control_character(name)
    and name.split('/').all(part => part is not "" | "." | "..")
}

pub fn parse(file: Str) -> Recordings {
  var lengths = Map<Text, Int>(), total = 0, found = List<Problem>()
  for row in sheet.rows(file, ["recording", "length_ms"]) {
    [name, length_cell] = row.cells else panic("a row has a cell for each column")
    {
      if name.has('\\') {
        fail row.problem("a recording's name can't have a backslash, so write / instead")
      }

      if not is_plain_path(name) {
        fail row.problem("expected the path of a file inside the audio folder, such as day1/a.wav")
      }

      if lengths.has(name) { fail row.problem("the recording \"{name}\" is listed twice") }
      length = row.whole_number("length_ms", length_cell)
      if length > max_total_ms - total {
        fail row.problem("the recordings add up to more than {max_total_ms} ms")
      }

      total += length
      lengths[name] = length
    } catch problem {
      found.push(problem)
    }
  }

  problems.fail_if_any(found)
  Recordings { lengths }
}
