// The model's arrivals and deadlines, and the generated text that declares them.
import random { Rng }
import ./dates { Calendar, Date, Rule, Unit }
import ./markets { any_unit, one_of }

// Times are compared as text, in which this comes after 23:59.
pub const end_of_day = "end"

pub data When { date: Date, time: Text = end_of_day }

pub When is Ordered

pub When is Shown {
  fn text(self) -> Text { "{@date}{time_words(@time)}" }
}

pub fn time_words(time: Str) -> Text {
  if time == end_of_day { "" } else { " at {time}" }
}

// A time as it's written. Its zone is empty, or is something like `UTC + 05:30`.
pub data Stated { time: Text, zone: Text = "" }

fn Stated.in_words(self) -> Text { "{time_words(@time)} {@zone}" }

fn hours_and_minutes(text: Str) -> (Int, Int) {
  (some(hours), some(minutes)) = (text[..2].to_int(), text[3..].to_int()) else panic("not HH:MM")
  (hours, minutes)
}

pub fn Stated.on(self, date: Date) -> When {
  if not @zone.has(':') { return When { date, time: @time } }
  (own, offset) = (hours_and_minutes(@time), hours_and_minutes(@zone.last_bytes(5)))
  way = if @zone.has('+') { -1 } else { 1 }
  var days = 0, hour = own.0 + way * offset.0, minute = own.1 + way * offset.1
  if not 0 <= minute < 60 {
    minute -= way * 60
    hour += way
  }

  if not 0 <= hour < 24 {
    hour -= way * 24
    days += way
  }

  When { date: date.plus_days(days), time: "{hour.zero_pad(2)}:{minute.zero_pad(2)}" }
}

pub data Timing { count: Int, unit: Unit, time: Stated }

pub fn Timing.after(self, date: Date) -> When { @time.on(date.shifted(@count, @unit)) }

pub fn Timing.before(self, date: Date) -> When {
  earlier = match @unit {
    :business_days(calendars) if @count == 0 =>
      date.adjusted(Rule { direction: -1, is_modified: false, calendars })
    else => date.shifted(-@count, @unit)
  }

  @time.on(earlier)
}

// Each timing has a line of its own, so that it can be taken out again.
fn marked(words: Str) -> Text { "\n{words} # timing\n" }

pub fn without_timings(text: Str) -> Text {
  text.lines().filter(line => not line.ends_with("# timing")).join("\n")
}

// There are few of them, so that they often tie.
fn any_time(edit rng: Rng) -> Stated {
  time = one_of(edit rng, "00:00 09:59 10:00 23:59 {end_of_day}")
  if time == end_of_day or rng.below(2) == 0 { return Stated { time } }
  zone =
    one_of(edit rng, "UTC UTC_-_12:00 UTC_-_00:01 UTC_+_00:01 UTC_+_05:30 UTC_+_10:00 UTC_+_14:00")
  Stated { time, zone: zone.replace("_", " ".repeat(rng.below(2))) }
}

pub fn any_choice_time(edit rng: Rng) -> (Text, Stated) {
  time = any_time(edit rng)
  (marked(time.in_words()), time)
}

// What may end the declaration that begins with this keyword.
pub fn any_timing(edit rng: Rng, keyword: Str, among: [Calendar]) -> (Text, Timing?) {
  if rng.below(3) == 0 { return ("", none) }
  (word, direction) = if keyword == "observable" {
    ("published", "later")
  } else {
    ("cutoff", "earlier")
  }

  time = any_time(edit rng)
  if time.time != end_of_day and rng.below(2) == 0 {
    return (marked("{word}{time.in_words()}"), Timing { count: 0, unit: :days, time })
  }

  (count, (text, unit)) = (rng.below(3), any_unit(edit rng, among))
  (marked("{word} {count} {text} {direction}{time.in_words()}"), Timing { count, unit, time })
}
