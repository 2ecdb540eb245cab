// Splits a file into words, numbers, dates, times and symbols.
import scan
import time
import ./calendars { Day }
import ./instants { Time }
import ./sources { Mistake, Place }

pub type Kind = name | keyword | number | date(Day) | time(Time) | symbol | end
pub data Token { kind: Kind, text: Text, place: Place }

const keywords: Set<Text> = Set.of([
  "and", "calendar", "chooses", "contract", "currency", "else", "every", "following", "for", "from",
  "if", "in", "include", "let", "modified", "not", "observable", "on", "or", "party", "pays",
  "preceding", "stop", "template", "then", "to",
])

// A symbol comes before any that it starts with.
const symbols = `<= >= == != < > = + - * / & , ( ) [ ] { }`.words().list()

const digits = ascii_set("0123456789")
const grouped_digits = ascii_set("0123456789_")
const time_bytes = ascii_set("0123456789:")
const word_bytes = ascii_set_where(c => c is 'a'..='z' | 'A'..='Z' | '0'..='9' | '_')

// The last token is always an `end`.
pub fn tokenize(text: Str, file: Size) -> List<Token> {
  var input = scan.new(text), tokens = List<Token>()
  _ = input.eat("\u{feff}")
  var line = 1, line_start = input.offset()
  loop {
    start = input.offset()

    // Only a comment can hold more than ASCII, so bytes and columns agree.
    here = Place { file, line, column: start - line_start + 1, start, end: start }
    first = input.peek_byte() else return tokens + [Token { kind: :end, text: "", place: here }]
    if input.eat("\n") {
      line += 1
      line_start = input.offset()
    } else if first == '#' {
      skip_comment(edit input, here)
    } else if first.is_space() {
      _ = input.next()
    } else {
      kind = read_token(edit input, here)
      tokens.push(Token {
        kind,
        text: input.text_since(start),
        place: Place { ..here, end: input.offset() },
      })
    }
  }
}

// An editor may break a line at any of these, and what follows would be silently left out.
fn skip_comment(edit input: scan.Scanner, place: Place) {
  for char in input.eat_until('\n').trim_end().chars {
    if char is '\u{b}' | '\u{c}' | '\r' | '\u{85}' | '\u{2028}' | '\u{2029}' {
      fail Mistake {
        place,
        message: "a line has to end with LF or CR LF, and this has {shown(char)}",
      }
    }
  }
}

fn shown(char: Char) -> Text {
  match char {
    '!'..='~' => "`{char}`"
    '\r' => "a lone CR"
    else => "U+{Int(char).hex(4).upper_ascii()}"
  }
}

fn read_token(edit input: scan.Scanner, place: Place) -> Kind {
  first = input.peek() else panic("the caller has seen a byte")
  if first.is_digit() {
    return if is_at_time(input) {
      :time(read_time(edit input, place))
    } else {
      read_number_or_date(edit input, place)
    }
  }

  word = input.eat_while(word_bytes)
  if not word.is_empty() {
    return if keywords.has(word) { :keyword } else { :name }
  }

  for symbol in symbols {
    if input.eat(symbol) { return :symbol }
  }

  fail Mistake { place, message: "unexpected character {shown(first)}" }
}

fn is_at_time(take ahead: scan.Scanner) -> Bool {
  ahead.skip_while(digits)
  ahead.eat(":")
}

fn read_time(edit input: scan.Scanner, place: Place) -> Time {
  text = input.eat_while(time_bytes)
  time_in(text) else fail Mistake {
    place,
    message: "{text} isn't a time of the form HH:MM, from 00:00 to 23:59",
  }
}

fn time_in(text: Str) -> Time? {
  if text.size != 5 or text[2] != ':' { return none }
  (hour, minute) = (try text[..2].to_int(), try text[3..].to_int())
  if minute < 60 { Time.of(60 * hour + minute) } else { none }
}

fn read_number_or_date(edit input: scan.Scanner, place: Place) -> Kind {
  start = input.offset()
  var ahead = input

  // Anything shaped like a date has to be one, so that 2027-2-30 isn't taken for a subtraction.
  if eat_date_shape(edit ahead) {
    input = ahead
    text = input.text_since(start)
    date = time.Date.parse(text)
      else fail Mistake { place, message: "{text} isn't a date of the form YYYY-MM-DD" }
    return :date(date.day_number())
  }

  input.skip_while(grouped_digits)
  if input.eat(".") and input.eat_while(digits).is_empty() {
    fail Mistake { place, message: "expected digits after the decimal point" }
  }

  _ = input.eat("%")
  :number
}

fn eat_date_shape(edit input: scan.Scanner) -> Bool {
  input.skip_while(digits)
  for _ in 0..2 {
    if not input.eat("-") or input.eat_while(digits).is_empty() { return false }
  }

  true
}
