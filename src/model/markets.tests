// Generates calendars, and the conventions and lengths of time that use them.
import random { Rng }
import ../books { read_book }
import ../calendars { date_of }
import ../outlines { outline_of }
import ../sources { Mistake }
import ./dates { Calendar, Date, Refused, Rule, Unit, schedule }

// Dates and holidays crowd around the ends of a few months, with a year's end and a leap day.
pub fn any_date(edit rng: Rng) -> Date {
  Date { year: 2028, month: 1 + rng.below(3), day: 1 }.plus_days(rng.below(8) - 4)
}

pub fn one_of(edit rng: Rng, words: Str) -> Text {
  choices = words.words().list()
  choices[rng.below(choices.size)]
}

// Now and then a calendar is so short that dates fall outside it.
pub fn any_calendar(edit rng: Rng, name: Str) -> (Text, Calendar) {
  (first, last) = if rng.below(20) == 0 {
    (Date { year: 2027, month: 12, day: 28 }, Date { year: 2028, month: 2, day: 29 })
  } else {
    (Date { year: 2020, month: 1, day: 1 }, Date { year: 2039, month: 12, day: 31 })
  }

  weekend =
    one_of(edit rng, "saturday,sunday friday,saturday monday,tuesday wednesday,thursday none")
  holidays = List.filled_by(8, _ => any_date(edit rng)).filter(date => date <= last)
  lines = holidays.map(date => "holidays {date}").join(" ")
  (
    "calendar {name} from {first} to {last} \{ weekend {weekend} {lines} }",
    Calendar { name, first, last, weekend: weekend.split(',').map(day => Text(day)), holidays },
  )
}

fn one_or_all(edit rng: Rng, calendars: [Calendar]) -> (Text, List<Calendar>) {
  chosen: List<Calendar> = if calendars.get(rng.below(calendars.size + 1)) is some(one) {
    [one]
  } else {
    calendars
  }

  (chosen.map(calendar => calendar.name).join(" & "), chosen)
}

pub fn any_rule(edit rng: Rng, among: [Calendar]) -> (Text, Rule) {
  (names, calendars) = one_or_all(edit rng, among)
  (word, is_modified) = (one_of(edit rng, "following preceding"), rng.below(2) == 0)
  (
    "{if is_modified { "modified " } else { "" }}{word} {names}",
    Rule { direction: if word == "following" { 1 } else { -1 }, is_modified, calendars },
  )
}

pub fn any_unit(edit rng: Rng, among: [Calendar]) -> (Text, Unit) {
  match rng.below(12) {
    0..=2 => ("days", :days)
    3 => ("weeks", :weeks)
    4..=6 => ("months", :months)
    7 => ("years", :years)
    else => {
      (names, calendars) = one_or_all(edit rng, among)
      ("business days in {names}", :business_days(calendars))
    }
  }
}

test "a schedule that's adjusted and shifted has the model's dates" (seed: Int) {
  var rng = random.new(seed)
  (a, b) = (any_calendar(edit rng, "A"), any_calendar(edit rng, "B"))
  (start, end) = (any_date(edit rng), any_date(edit rng).plus_days(40))
  (count, shift) = (1 + rng.below(3), rng.below(7) - 3)
  (step_text, step) = any_unit(edit rng, [a.1, b.1])
  (unit_text, unit) = any_unit(edit rng, [a.1, b.1])
  (rule_text, rule) = any_rule(edit rng, [a.1, b.1])
  text = """
    {a.0} {b.0} party Bank, Client currency XAU
    let dates = every {count} {step_text} from {start} to {end} {rule_text}
    contract c \{
      for d in dates {if shift < 0 { "-" } else { "+" }} {shift.abs()} {unit_text} \{
        Bank pays Client XAU 1 on d
      }
    }
    """
  expected = schedule(count, step, start, end)
      .map(date => date.adjusted(rule))
      .map(date => "{date.shifted(shift, unit)}") catch Refused(_) {
    expect read_book([text]) fails Mistake { .. }
    return
  }

  events = outline_of(read_book([text]).contracts[0].term).events
  expect events.map(event => "{date_of(event.action.date.day)}") == expected
}
