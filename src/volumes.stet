// Divides the book into volumes. The lengths that count are those with notes on, and the version
// without notes is divided at the same places.

import ./book { Level, Role, deepest_level }
import ./playlist
import ./reading { Reading }

// The readings from `first` up to but not including `end`.
pub data Span { first: Size, end: Size }

// The sentence at `position` and its notes don't fit in a volume, even by themselves.
pub data TooLong { position: Size }

type Break =
  | after_heading            // before the heading's own first sentence or subheading
  | between_headings(Level)  // of one level, which may be a chapter's number and its name
  | in_section
  | at_heading(Level)

// A count for each level. The deepest comes first, since it's the worst to break at.
type ByLevel = [Int; deepest_level]

// How many breaks of each kind a division has, with the worst kind first. Two costs are compared
// in that order, which prefers any number of better breaks to a single worse one.
data Cost {
  after_heading: Int = 0,
  between_headings: ByLevel = [0; deepest_level],
  in_section: Int = 0,
  at_heading: ByLevel = [0; deepest_level],
}

Cost is Ordered

fn Cost.add(edit self, kind: Break) {
  match kind {
    :after_heading => @after_heading += 1
    :between_headings(level) => @between_headings[deepest_level - level] += 1
    :in_section => @in_section += 1
    :at_heading(level) => @at_heading[deepest_level - level] += 1
  }
}

fn Cost.break_count(self) -> Int {
  @after_heading + @between_headings.sum() + @in_section + @at_heading.sum()
}

// Returns none if no volume may break there.
fn break_between(before: Role, after: Role) -> Break? {
  match (before, after) {
    (_, :note) => none
    (:heading(outer), :heading(level)) if level > outer => :after_heading
    (:heading(first), :heading(level)) if level == first => :between_headings(level)
    (_, :heading(level)) => :at_heading(level)
    (:heading(_), :body) => :after_heading
    (_, :body) => :in_section
  }
}

// Returns the kind of break that comes before each reading. A heading's notes don't separate it
// from its text.
fn breaks(readings: [Reading]) -> List<Break?> {
  claim result.size == readings.size
  claim every at, reading in readings { (result[at] is none) == (reading.sentence.role is :note) }

  var found = List<Break?>(), before = Role.body
  for reading in readings {
    found.push(break_between(before, reading.sentence.role))
    if not reading.sentence.is_note() { before = reading.sentence.role }
  }

  found
}

// Returns how far into the whole book each reading starts, and then the book's length.
fn start_times(readings: [Reading]) -> List<Int> {
  claim result.size == readings.size + 1
  claim every at, ms in result { ms == playlist.wanted(readings[..at], :full).size }

  var times: List<Int> = [0]
  for at, reading in readings {
    times.push(times[at] + if reading.clip is some(clip) { clip.length() } else { 0 })
  }

  times
}

// For each place where a volume may start, and for the end of the book, returns the least cost of
// dividing the rest of the book from there. That counts the break at the place itself.
fn least_costs(kinds: [Break?], times: [Int], limit: Int) -> List<Cost?> {
  require times.size == kinds.size + 1

  claim if succeeds { result.size == times.size }
  claim if succeeds {
    every at, kind in kinds { kind is not none or result[at] is none }
  }

  var costs = List<Cost?>.filled(times.size, none)
  costs[kinds.size] = Cost {}

  // The places where a volume that starts at `first` could end, farthest first. One is dropped as
  // soon as a nearer one is as cheap, so the farthest is always the cheapest.
  var ends = Deque<(Size, Cost)>()
  ends.push_back((kinds.size, Cost {}))
  for first in reverse 0..kinds.size {
    kind = kinds[first] else continue
    while ends.first() is some((end, _)) and times[end] - times[first] > limit {
      _ = ends.pop_front()
    }

    (_, rest) = ends.first() else fail TooLong { position: first }
    var cost = copy rest
    cost.add(kind)
    costs[first] = cost
    while ends.last() is some((_, other)) and other >= cost { _ = ends.pop_back() }
    ends.push_back((first, cost))
  }

  costs
}

// Of the cheapest places to end the volume that starts at `first`, returns the one that comes
// closest to an even share of what's left, so that the last volume isn't a scrap.
fn best_end(first: Size, costs: [Cost?], times: [Int], limit: Int) -> Size {
  require first < costs.size and costs.size == times.size

  claim first < result < costs.size and costs[result] is not none
  claim times[result] - times[first] <= limit

  // The cost counts the break at the start of this volume and of each later one, so it has one for
  // each volume. Even the book's start counts as a break.
  volumes_left = (costs[first] else panic("a volume doesn't start with a note")).break_count()
  share = (times[times.size - 1] - times[first]) / volumes_left

  var best: (Cost, Int, Size)? = none
  for end in first + 1..times.size {
    length = times[end] - times[first]
    if length > limit { break }
    cost = costs[end] else continue
    candidate: (Cost, Int, Size) = (cost, (length - share).abs(), end)
    if best is not some(known) or candidate < known { best = candidate }
  }

  (best else panic("least_costs found an end for every start")).2
}

// Whether the spans follow one another from the start of the book to `end`, with none empty.
pub spec fn covers(spans: [Span], end: Int) -> Bool {
  (if spans.size == 0 {
    end == 0
  } else {
    spans[0].first == 0 and spans[spans.size - 1].end == end
  })
    and (every span in spans { span.first < span.end <= end })
    and every at in 1..spans.size { spans[at - 1].end == spans[at].first }
}

// Whether the volume fits, and leaves no note of its last sentence for the next one.
pub spec fn is_sound(span: Span, readings: [Reading], limit: Int) -> Bool {
  span.first < span.end <= readings.size
    and (span.end == readings.size or readings[span.end].sentence.role is not :note)
    and playlist.wanted(readings[span.first..span.end], :full).size <= limit
}

// `limit` is the longest that a volume may be, in milliseconds.
pub fn divide(readings: [Reading], limit: Int) -> List<Span> {
  require readings.size > 0 and not readings[0].sentence.is_note()

  claim if succeeds { covers(result, readings.size) }
  claim if succeeds {
    every span in result { is_sound(span, readings, limit) }
  }

  times = start_times(readings)
  costs = least_costs(breaks(readings), times, limit)
  var spans = List<Span>(), first: Size = 0
  while first < readings.size {
    end = best_end(first, costs, times, limit)
    prove readings[..end] == readings[..first] + readings[first..end]
    spans.push(Span { first, end })
    first = end
  }

  spans
}
