import ./instants { at_time }
import ./samples { on }

fn texts(text: Str) -> Text { tokenize(text, 0).map(token => token.text).join("|") }

fn complaint(text: Str) -> Text {
  _ = tokenize(text, 0) catch e { return "{e.place.line}:{e.place.column} {e.message}" }
  "none"
}

test "text is split into tokens, without its comments" {
  expect texts("\u{feff}if S(d)>=1_000.5*5% # café\r\n\{stop}")
    == "if|S|(|d|)|>=|1_000.5|*|5%|\{|stop|}|"
  expect tokenize("iffy if 2027-01-07 10-2", 0).map(token => token.kind)
    == [:name, :keyword, :date(on("2027-01-07")), :number, :symbol, :number, :end]
}

test "a token knows its place" {
  expect tokenize("a\n  bc", 3)[1].place == Place { file: 3, line: 2, column: 3, start: 4, end: 6 }
}

test "what isn't a token is refused" {
  expect complaint("\n 2027-02-29") == "2:2 2027-02-29 isn't a date of the form YYYY-MM-DD"
  expect complaint("2027-1-7") == "1:1 2027-1-7 isn't a date of the form YYYY-MM-DD"
  expect complaint("1.") == "1:1 expected digits after the decimal point"
  expect complaint("a $") == "1:3 unexpected character `$`"
  expect complaint("é") == "1:1 unexpected character U+00E9"
  expect complaint("# a\rstop") == "1:1 a line has to end with LF or CR LF, and this has a lone CR"
}

test "a comment may hold any character, except one that Unicode counts as a line break" {
  refused = List
    .filled_by(0x10000, code => Char.of(u32(code)))
    .filter_map(char => char)
    .filter(char => complaint("# a{char}stop") != "none")

  // These are the classes BK, CR and NL of UAX #14. An LF just ends the comment.
  expect refused.map(char => Int(char)) == [0x0b, 0x0c, 0x0d, 0x85, 0x2028, 0x2029]
}

test "a time is HH:MM, from 00:00 to 23:59" {
  for hour in 0..100 {
    for minute in 0..100 {
      text = "{hour.zero_pad(2)}:{minute.zero_pad(2)}"
      if hour < 24 and minute < 60 {
        expect tokenize(text, 0).map(token => token.kind) == [:time(Time(60 * hour + minute)), :end]
        expect at_time(Time(60 * hour + minute)) == " at {text}"
      } else {
        expect tokenize(text, 0) fails Mistake { .. }
      }
    }
  }
}

test "a time of any other shape is refused" {
  text = each("9:00", "09:0", "009:00", "1:000", "100:0", "09:", "09::0", "09:0:", "09:00:00")
  expect complaint(text) == "1:1 {text} isn't a time of the form HH:MM, from 00:00 to 23:59"
  expect complaint("09 :00") == "1:4 unexpected character `:`"
}
