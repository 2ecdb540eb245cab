// The input files, and places in them.

// A stretch of text, from the byte at `start` up to the one at `end`. Files are numbered from 0.
pub data Place { file: Size, line: Int, column: Int, start: Size, end: Size }

// From the start of this place to the end of a later one.
pub fn Place.through(self, last: Place) -> Place { Place { ..self, end: last.end } }

// Input that can't be understood.
pub data Mistake { place: Place, message: Text }
