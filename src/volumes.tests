import ./book { Sentence }
import ./recordings { Clip }

// A length of 0 stands for a sentence that isn't recorded.
fn reading(role: Role, length: Int) -> Reading {
  clip: Clip? = if length > 0 { Clip { recording: "r", start: 0, end: length } } else { none }
  Reading { sentence: Sentence { id: "x", role, text: "X." }, clip }
}

// Takes an outline such as "h1:2 s:5 n:1", and returns it with a bar between volumes.
fn divided(outline: Str, limit: Int) -> Text {
  words = outline.words().list()
  readings = words.map(word => {
    (kind, some(length)) = word.cut(':') else panic("a word has a length")
    role: Role = match kind {
      "s" => :body
      "n" => :note
      else => :heading(Level(kind.trim_prefix("h").to_int() else panic("a heading has a level")))
    }

    reading(role, length.to_int() else panic("a length is a number"))
  })

  divide(readings, limit).map(span => words[span.first..span.end].join(" ")).join(" | ")
}

test "a book that fits exactly is one volume" {
  expect divided("h1:1 s:4 h1:1 s:4", 10) == "h1:1 s:4 h1:1 s:4"
  expect divided("h1:1 s:4 h1:1 s:4", 9) == "h1:1 s:4 | h1:1 s:4"
}

test "a chapter that fits isn't split, even to save a volume" {
  expect divided("h1:1 s:5 h1:1 s:2 h2:1 s:2 h1:1 s:5", 10)
    == "h1:1 s:5 | h1:1 s:2 h2:1 s:2 | h1:1 s:5"
}

test "a long chapter is split at its own headings, and otherwise between sentences" {
  expect divided("h1:1 s:1 h2:1 s:4 s:4", 10) == "h1:1 s:1 | h2:1 s:4 s:4"
  expect divided("h1:1 s:5 s:5", 10) == "h1:1 s:5 | s:5"
}

test "of any two headings, the more important one is the better break" {
  outer = each(1..6)
  inner = each(outer + 1..7)
  expect divided("s:2 h{outer}:1 s:3 h{inner}:1 s:5", 10) == "s:2 | h{outer}:1 s:3 h{inner}:1 s:5"

  // A heading stays with the one below it, however many levels they're apart.
  expect divided("h{outer}:1 h{inner}:1 s:4 s:5", 10) == "h{outer}:1 h{inner}:1 s:4 | s:5"
}

test "volumes are evened out" {
  expect divided("h1:1 s:2 h1:1 s:2 h1:1 s:2 h1:1 s:2", 10)
    == "h1:1 s:2 h1:1 s:2 | h1:1 s:2 h1:1 s:2"
}

test "a heading ends a volume only if nothing else fits" {
  expect divided("h1:1 n:1 h2:1 s:4 s:4", 10) == "h1:1 n:1 h2:1 s:4 | s:4"
  expect divided("h1:1 s:10", 10) == "h1:1 | s:10"
}

test "a break between headings of one level is the second worst, and better the higher they are" {
  outer = each(1..6)
  inner = each(outer + 1..7)
  (high, low) = ("h{outer}", "h{inner}")
  expect divided("{high}:1 {high}:1 s:4 s:5", 10) == "{high}:1 {high}:1 s:4 | s:5"
  expect divided("{low}:5 {low}:1 s:5", 10) == "{low}:5 | {low}:1 s:5"
  expect divided("{high}:1 {high}:1 {low}:4 {low}:1 s:4", 10)
    == "{high}:1 | {high}:1 {low}:4 {low}:1 s:4"

  // Two better breaks are preferred to one between the low headings.
  expect divided("{high}:5 {high}:1 {low}:1 {low}:4 s:1 s:5", 10)
    == "{high}:5 | {high}:1 {low}:1 {low}:4 s:1 | s:5"

  // A more important heading starts something new.
  expect divided("s:4 s:4 {low}:1 {high}:1 s:4", 10) == "s:4 s:4 {low}:1 | {high}:1 s:4"
  expect divided("{high}:1 s:3 {low}:1 {high}:1 s:2", 5) == "{high}:1 s:3 {low}:1 | {high}:1 s:2"
}

test "a sentence keeps its notes, even those that aren't recorded yet" {
  expect divided("s:2 s:4 n:3 n:3 n:0 s:2", 10) == "s:2 | s:4 n:3 n:3 n:0 | s:2"
  expect divided("s:2 s:4 n:3 n:4 s:2", 10) fails TooLong { position: 1 }
}

type Kind = part_heading | chapter | sentence | note
type Length = Int where 0 <= it <= 4
type Outline = List<(Kind, Length)> where it.size <= 8
type Limit = Int where 1 <= it <= 12
data Levels { outer: Level, inner: Level } where outer < inner

fn readings_of(outline: [(Kind, Length)], levels: Levels) -> List<Reading> {
  roles: List<Role> = [:heading(levels.outer), :heading(levels.inner), :body, :note]
  outline.map(((kind, length)) => reading(roles[Int(kind)], length))
}

// Counts the breaks that a listener would mind, worst first, or returns none if they aren't
// allowed.
fn model_cost(outline: [(Kind, Length)], firsts: [Int], limit: Int) -> List<Int>? {
  var counts: List<Int> = [0, 0, 0, 0, 0, 0]
  for number, first in firsts {
    end = firsts.get(number + 1) else outline.size
    if outline[first..end].sum(item => item.1) > limit or outline[first].0 is :note { return none }
    before = outline[..first].last_where(item => item.0 is not :note) else continue
    counts[
      match (before.0, outline[first].0) {
        (:part_heading, :chapter) | (:part_heading | :chapter, :sentence) => 0
        (:chapter, :chapter) => 1
        (:part_heading, :part_heading) => 2
        (_, :sentence) => 3
        (_, :chapter) => 4
        else => 5
      }
    ] += 1
  }

  counts
}

test "no other division has better breaks" (
  opening: Length,
  rest: Outline,
  levels: Levels,
  limit: Limit,
) {
  var outline: List<(Kind, Length)> = [(:part_heading, opening)]
  outline.extend(rest)
  readings = readings_of(outline, levels)
  var costs = List<List<Int>>()
  for choice in 0..1 << rest.size {
    var firsts: List<Int> = [0]
    for at in 0..rest.size {
      if ((choice >> at) & 1) == 1 { firsts.push(at + 1) }
    }

    if model_cost(outline, firsts, limit) is some(cost) { costs.push(cost) }
  }

  if costs.is_empty() {
    expect divide(readings, limit) fails TooLong { .. }
  } else {
    firsts: List<Int> = divide(readings, limit).map(span => Int(span.first))
    expect model_cost(outline, firsts, limit) == costs.sorted()[0]
  }
}

type LongOutline = List<(Kind, Length)> where it.size <= 60

test "if each heading fits with its first sentence, no volume ends in between" (
  rest: LongOutline,
  levels: Levels,
) {
  var outline: List<(Kind, Length)> = [(:sentence, 1)]
  outline.extend(rest)

  // Each passage is any headings, their first sentence, and the notes of those. A part's heading
  // also starts one after a chapter that's empty.
  var starts = List<Int>(), lengths = List<Int>(), before = Kind.sentence
  for at, (kind, length) in outline {
    if kind is not :note {
      if before is :sentence or (before, kind) is (:chapter, :part_heading) {
        starts.push(at)
        lengths.push(0)
      }

      before = kind
    }

    lengths[lengths.size - 1] += length
  }

  longest = lengths.max() else panic("the book has a sentence")
  spans = divide(readings_of(outline, levels), longest + each(0..4))
  expect spans.all(span => starts.has(span.first))
}
