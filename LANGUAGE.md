# The contract language

The files on the command line are read in order, and share their names. A name has to be declared before it's used. `#` starts a comment, and line breaks are just spaces. [examples/](examples) has whole contracts.

## Declarations

```
calendar London from 2027-01-01 to 2027-12-31 {
  weekend saturday, sunday              # or: weekend none
  holidays 2027-03-26, 2027-03-29       # any number of these lines
}

party Bank, Client
currency GBP modified following London  # adjusts the date of every payment in GBP
observable FTSE following London        # adjusts the date of every observation of FTSE
observable Rainfall, Temperature        # these are observed on any day

let expiry = 2027-06-18
let gain(S, start, end) = S(end) / S(start) - 1

template forward(S, date) { Bank pays Client GBP gain(S, 2027-01-04, date) on date }
contract tracker { include forward(FTSE, expiry) }
```

A calendar can only be asked about the dates that it covers. Each `contract` gets a verdict. A template is checked wherever it's included, and not by itself. Neither a template nor a function can use itself.

You may take the name of a built-in function, such as `average`. That hides it only from what's written after your declaration, so an earlier contract, template or function keeps its meaning.

## Statements

| Statement | Meaning |
|-|-|
| `Bank pays Client GBP amount on date` | A payment. |
| `Client chooses on date { exercise { … } lapse { … } }` | A choice among two or more options, whose names are up to you. It may have a time, as in `on date at 15:00` or `on date at 15:00 UTC+09:00`. |
| `if condition { … } else { … }` | The `else` is optional, and may be an `else if`. |
| `for date in dates { … }` | The block once for each item of a list. `for start, end in periods(dates)` takes each item apart. |
| `let name = expression` | A name that lasts to the end of the block. It may hide a top-level one, but doesn't reach into a function or a template that the block uses. To use it there, pass it as an argument. |
| `include name`, `include name(arguments)` | A contract or a template, as a part of this one. It's refused if that has a `stop` but no payment or choice, counting those that it includes. |
| `stop` | Cancels everything **written** after it in this contract or template, including a loop's later rounds. It cancels nothing written before it, whatever the dates, and nothing in a contract that includes this one. |

A payment or a choice needs every observation in the conditions around it, and the decision of every choice around it. It also needs those that decide whether an earlier `stop` is reached. A payment needs the observations in its amount too. If any need arrives after its deadline, or has a later date, the contract is rejected. One that arrives at the deadline is soon enough.

## Arrivals and deadlines

```
observable SOFR preceding NewYork published 1 business day in NewYork later at 08:00 UTC-05:00
observable SPX following NewYork published at 21:00
observable CPI, RPI published 6 weeks later
currency JPY modified following Tokyo cutoff 1 business day in Tokyo earlier at 15:00 UTC+09:00
```

An observable may have a `published`, and a currency a `cutoff`. Each follows any adjustment, applies to every name in its declaration, and has a length, a time or both. The length is any length of time, or a name for one. A time is HH:MM, from 00:00 to 23:59. `published`, `cutoff`, `later`, `earlier`, `at` and `UTC` can still be used as names.

A time may be followed by a zone: `UTC`, `UTC+HH:MM` or `UTC-HH:MM`, with or without spaces around the sign. Zones run from `UTC-12:00` to `UTC+14:00`, and have no summer time. So write winter's offset for a `published` and summer's for a `cutoff`, as [README.md](README.md) explains. A time with no zone is in UTC.

- An observation *arrives* on its adjusted date plus any length, at its time.
- A payment's *deadline* is its adjusted date minus any length, at its time.
- A choice's date and time are both its deadline and its decision's arrival.
- With no time, it's the end of the day in UTC, after 23:59. So a decision with no time is too late for a cutoff at 15:00 that day.
- Lengths count as in the shifts below, except that 0 business days `earlier` means `preceding`. The result isn't adjusted again.
- That date and time are then converted to UTC, and not adjusted again either. So Friday at `20:00 UTC-04:00` is Saturday at 00:00. The report gives every moment in UTC, including a choice's and its decision's. Payments and observations keep their own dates.
- An *own date* is the adjusted date of an observation, a payment or a choice, before any length or zone. A need whose own date is after its payment's or its choice's is rejected, even if a zone makes it arrive in time.
- An amount or a condition is known at the last arrival in it.

## Dates

| Expression | Meaning |
|-|-|
| `2027-03-26` | A date. |
| `d + 3 months`, `d - 1 week` | The units are `day`, `week`, `month` and `year`, with or without an s. A month that's too short gives its last day. |
| `d + 2 business days in London` | Counts only business days. With 0, it's the same as `following`. |
| `d following London`, `d preceding London` | `d` if it's a business day, and otherwise the next one, or the one before. |
| `d modified following London`, `d modified preceding London` | The same, but it goes the other way rather than leave the month. |
| `London & NewYork` | The calendar that's open when both are. It's built each time, so in a large book, name it with a top-level `let`. |
| `every 3 months from a to b` | A schedule of `a`, `a + 3 months`, `a + 6 months` and so on. It always ends with `b`, even if the last period is short. |
| `every 1 business day in London from a to b` | The business days from `a` to `b`. With 5, the first of them and every fifth after it. |

Shifts and adjustments apply from left to right, to a date or to each date of a list. An adjustment straight after `to b` applies to the whole schedule, but a shift there moves only `b`. To shift every date, put the schedule in brackets. The adjustment of a currency or an observable comes last of all, and a choice's date is adjusted only as it's written.

There's no end-of-month rule, so `every 3 months from 2027-09-30 to 2028-03-31` has December 30, March 30 and March 31. To get quarter ends, go back from the first of each next month: `(every 3 months from 2027-10-01 to 2028-04-01) - 1 day`.

Dates never depend on observations. To pay on one of two dates, write an `if` statement.

## Amounts and conditions

| Expression | Meaning |
|-|-|
| `1_000`, `0.25`, `3.5%` | A number. |
| `FTSE(date)`, `FTSE(dates)` | An observation, or a list of them. |
| `+ - * /`, `abs(x)`, `sqrt(x)`, `log(x)`, `exp(x)` | Arithmetic. |
| `average(…)`, `sum(…)`, `min(…)`, `max(…)` | Of any number of amounts, or lists of them. |
| `days(start, end)` | The number of days between two dates, which is known from the start. |
| `< <= > >= == !=`, `not`, `and`, `or` | Conditions. Only amounts can be compared. |
| `any(…)`, `all(…)`, `count(…)` | Of any number of conditions, or lists of them. |
| `if condition then a else b` | One of two amounts, or of two conditions. It needs all three parts. |

## Lists

| Expression | Meaning |
|-|-|
| `[a, b, c]` | A list, which is never empty. A schedule is a list of dates. |
| `[FTSE(d) > 8000 for d in dates]` | One item for each item of another list. |
| `first(list)`, `last(list)` | By position, and not by date. |
| `periods(dates)` | Each date paired with the next. |

A `let`, a parameter or a list can hold anything: an amount, a condition, a date, a length of time, a calendar, a party, a currency, an observable, a list, a function (built in or your own) or a template.
