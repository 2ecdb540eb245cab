// The input files, and places in them.

pub data Source { name: Text, text: Text }

// A stretch of text, from the byte at `start` up to the one at `end`. Files are numbered from 0.
pub data Place { file: Size, line: Int, column: Int, start: Size, end: Size }

// From the start of this place to the end of a later one.
pub fn Place.through(self, last: Place) -> Place { Place { ..self, end: last.end } }

pub fn Place.contains(self, inner: Place) -> Bool {
  @file == inner.file and @start <= inner.start and inner.end <= @end
}

// Input that can't be understood. In a template or a function, `calls` says how it was reached,
// from the innermost call outward.
pub data Mistake { place: Place, message: Text, calls: List<Place> = [] }

pub fn Place.label(self, sources: [Source]) -> Text { "{sources[@file].name}:{@line}:{@column}" }

// The text at this place on one line, without comments.
pub fn Place.excerpt(self, sources: [Source]) -> Text {
  lines = sources[@file].text[@start..@end].lines()
  lines.flat_map(line => line.cut('#').0.words().list()).join(" ")
}

pub fn Mistake.describe(self, sources: [Source]) -> Text {
  "{@place.label(sources)}: {@message}"
    + @calls.map(call => "\n  used at {call.label(sources)}").join("")
}
