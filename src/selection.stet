// Chooses the take that each sentence plays.

import ./book { Book }
import ./problems { Problem }
import ./recordings { Clip, are_apart }
import ./timing_log { Take }

// Whether `clip` is what the sentence at `position` should play.
pub spec fn is_latest_approved(clip: Clip?, position: Int, takes: [Take]) -> Bool {
  if clip is none {
    return every logged in takes { logged.sentence != position or logged.status != :approved }
  }

  any chosen in takes {
    clip == chosen.clip
      and chosen.sentence == position
      and chosen.status == :approved
      and every other in takes {
        if other.sentence == position and other.status == :approved {
          other.number <= chosen.number
        }
      }
  }
}

fn latest_approved(takes: [Take], sentence_count: Size) -> List<Take?> {
  require takes.all(logged => logged.sentence < sentence_count)

  claim result.size == sentence_count
  claim are_latest_approved(result, takes)

  var chosen = List<Take?>.filled(sentence_count, none)
  for logged in takes {
    if logged.status is not :approved { continue }
    if chosen[logged.sentence] is some(best) and best.number >= logged.number { continue }
    chosen[logged.sentence] = logged
  }

  chosen
}

spec fn are_latest_approved(chosen: [Take?], takes: [Take]) -> Bool {
  (every position, choice in chosen {
    if choice is some(best) {
      takes.has(best) and best.sentence == position and best.status == :approved
    }
  })
    and every logged in takes {
      if logged.status == :approved {
        logged.sentence < chosen.size
          and chosen[logged.sentence] is some(best)
          and logged.number <= best.number
      }
    }
}

pub spec fn have_no_overlap(chosen: [Take?]) -> Bool {
  every at, choice in chosen {
    every earlier in 0..at {
      if choice is some(one) and chosen[earlier] is some(other) { are_apart(one.clip, other.clip) }
    }
  }
}

spec fn are_all_apart(takes: [Take]) -> Bool {
  every at, one in takes {
    every earlier in 0..at { are_apart(one.clip, takes[earlier].clip) }
  }
}

// Audio that two sentences share would be heard twice. Among takes sorted by their starts, any
// overlap shows between some two neighbors.
fn overlaps(book: Book, chosen: [Take]) -> List<Problem> {
  claim (result.size == 0) == are_all_apart(chosen)

  in_order = chosen.sorted_by(each_take => (each_take.clip.recording[..], each_take.clip.start))
  proof permutation_all_pairs(in_order, chosen, (one, other) => are_apart(one.clip, other.clip))
  var found = List<Problem>()
  for at in 1..in_order.size {
    invariant (found.size == 0) == are_all_apart(in_order[..min(at, in_order.size)])

    earlier = in_order[at - 1]
    later = in_order[at]
    if earlier.clip.recording == later.clip.recording and later.clip.start < earlier.clip.end {
      id = book.sentences[later.sentence].id
      other_id = book.sentences[earlier.sentence].id
      found.push(
        problems.at(
          later.line,
          "the take of \"{id}\" overlaps that of \"{other_id}\", on line {earlier.line}",
        )
      )
    }
  }

  found
}

// Returns each sentence's take, by its position in the book, or none if it has no approved take.
// Fails if two chosen takes overlap.
pub fn select(book: Book, takes: [Take]) -> List<Take?> {
  require takes.all(logged => logged.sentence < book.sentences.size)

  claim if succeeds { result.size == book.sentences.size }
  claim if succeeds { have_no_overlap(result) }
  claim if succeeds {
    every position, choice in result { is_latest_approved(choice?.clip, position, takes) }
  }

  // Takes that aren't played never get a log refused.
  claim if fails {
    any one in takes {
      any other in takes {
        one.sentence != other.sentence
          and is_latest_approved(one.clip, one.sentence, takes)
          and is_latest_approved(other.clip, other.sentence, takes)
          and not are_apart(one.clip, other.clip)
      }
    }
  }

  chosen = latest_approved(takes, book.sentences.size)
  problems.fail_if_any(overlaps(book, chosen.filter_map(choice => choice)))
  chosen
}
