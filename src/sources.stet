// The input files, and places in them.

// A stretch of text, from the byte at `start` up to the one at `end`. Files are numbered from 0.
pub data Place { file: Size, line: Int, column: Int, start: Size, end: Size }
