// The model's arrivals and deadlines, and the generated text that declares them.
import random { Rng }
import ./dates { Calendar, Date, Rule, Unit }
import ./markets { any_unit, one_of }

// Times are compared as text, in which this comes after 23:59.
pub const end_of_day = "end"

pub data When { date: Date, time: Text = end_of_day }

pub When is Ordered

pub When is Shown {
  fn text(self) -> Text { "{@date}{time_words(@time)}" }
}

pub fn time_words(time: Str) -> Text {
  if time == end_of_day { "" } else { " at {time}" }
}

pub data Timing { count: Int, unit: Unit, time: Text }

pub fn Timing.after(self, date: Date) -> When {
  When { date: date.shifted(@count, @unit), time: @time }
}

pub fn Timing.before(self, date: Date) -> When {
  earlier = match @unit {
    :business_days(calendars) if @count == 0 =>
      date.adjusted(Rule { direction: -1, is_modified: false, calendars })
    else => date.shifted(-@count, @unit)
  }

  When { date: earlier, time: @time }
}

// Each timing has a line of its own, so that it can be taken out again.
fn marked(words: Str) -> Text { "\n{words} # timing\n" }

pub fn without_timings(text: Str) -> Text {
  text.lines().filter(line => not line.ends_with("# timing")).join("\n")
}

// There are few of them, so that they often tie.
fn any_time(edit rng: Rng) -> Text { one_of(edit rng, "00:00 09:59 10:00 23:59 {end_of_day}") }

pub fn any_choice_time(edit rng: Rng) -> (Text, Text) {
  time = any_time(edit rng)
  (marked(time_words(time)), time)
}

// What may end the declaration that begins with this keyword.
pub fn any_timing(edit rng: Rng, keyword: Str, among: [Calendar]) -> (Text, Timing?) {
  if rng.below(3) == 0 { return ("", none) }
  (word, direction) = if keyword == "observable" {
    ("published", "later")
  } else {
    ("cutoff", "earlier")
  }

  time = any_time(edit rng)
  if time != end_of_day and rng.below(2) == 0 {
    return (marked("{word} at {time}"), Timing { count: 0, unit: :days, time })
  }

  (count, (text, unit)) = (rng.below(3), any_unit(edit rng, among))
  (marked("{word} {count} {text} {direction}{time_words(time)}"), Timing { count, unit, time })
}
