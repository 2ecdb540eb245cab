# foresight

foresight checks that a financial contract can't see ahead. A holiday can move a payment to before the price that determines it, and this command finds such mistakes. It adjusts every date by your calendars, works out when each amount becomes known, and lists what each possible payment needs. Nothing is priced.

## Running it

Build the command, and give it your calendars and then your contracts:

    stet build -o tmp/foresight
    tmp/foresight examples/markets.txt examples/easter.txt

That checks this contract, whose price and payment are both written for Good Friday:

    contract quanto {
      let expiry = 2027-03-26
      Bank pays Client USD 10 * max(FTSE(expiry) - 8000, 0) on expiry
    }

New York opens again a day before London, so it prints:

    contract quanto: REJECTED

      2027-03-29  Bank pays Client USD 10 * max(FTSE(expiry) - 8000, 0)
        at examples/easter.txt:5:3, moved from 2027-03-26 by modified following NewYork
        amount known on 2027-03-30
        needs FTSE on 2027-03-30, for the amount
        error: depends on FTSE on 2027-03-30, 1 day later
          through the amount
          observed at examples/easter.txt:5:33, moved from 2027-03-26 by following London

    0 accepted, 1 rejected

The files are read in order, and one named `-` is standard input. There are two options:

- `--brief`, or `-b`, prints only the verdicts and the errors.
- `--expressions`, or `-e`, first prints the date, and any time, at which each amount and condition becomes known.

| Exit code | Meaning |
|-|-|
| 0 | Every contract is accepted. |
| 1 | At least one contract is rejected. |
| 2 | The input can't be read or understood, or has no contract. |
| 3 | The report couldn't be written. |
| 141 | The report's reader stopped early, as `head` does. |

## What gets a contract rejected

A *need* is an observation or a decision that a payment or a choice depends on. Numbers are never worked out, so `0 * price` needs the price. Both sides of every condition count as possible, and so does every option of a choice.

A need is *late* if it arrives after the deadline of its payment or choice, or has a later *own date*. That's the adjusted date, before any `published`, `cutoff` or zone is applied. So a payment on June 15 can't use a price of June 16, even one that comes out in Tokyo while it's still June 15 in UTC.

A contract is rejected if any need is late. That includes a decision that the report marks "if it's reached", which means that the payment or choice can also take place without reaching it.

## Writing contracts

[LANGUAGE.md](LANGUAGE.md) describes how to write calendars and contracts. [examples/desk.txt](examples/desk.txt) has an Asian call, a Bermudan put, an autocallable and a swaption.

An observable can say when it's `published`, a currency can have a `cutoff`, and a choice can have a time. A time may have a zone, as in `08:00 UTC-04:00`, and the report gives every moment in UTC. [examples/timings.txt](examples/timings.txt) has a SOFR average that's paid in yen.

### Summer time

A zone is a fixed offset, so where the clocks change, no one offset holds all year. The safe choice is **winter's offset for a `published`, and summer's for a `cutoff`**, which for New York are `UTC-05:00` and `UTC-04:00`. Take a New York price that's used for a payment on the same day:

    party Bank, Client
    observable X published at 08:00 UTC-04:00   # unsafe: this is summer's offset
    currency Y cutoff at 12:30
    contract all_year {
      for d in [2027-06-15, 2027-12-15] { Bank pays Client Y X(d) on d }
    }

That's accepted, though December's price comes at 13:00 UTC, after the cutoff. With `published at 08:00 UTC-05:00`, both prices count as late. So the safe choice may reject a payment that's just in time, as June's is here.

A choice's time is both a deadline and an arrival, so neither offset is always safe for it. Give each choice the offset of its own date, and split a loop of choices where the clocks change.

### Knock-outs

A `stop` ends only its own template or contract, so write a knock-out beside the payments that it cancels. An `include` of one that has a `stop` but no payment or choice is refused. That check has a limit: a knock-out that pays a rebate isn't refused, and still stops nothing outside itself. The same goes for one that has a choice.

## What's proved

`stet prove` checks the proofs. They begin after the text has been parsed, and end before the report is put into words. In short, **a contract is accepted exactly when none of its needs is late.**

**The verdict is right.** These proofs start from src/guarantees.stet, src/worlds.stet and `judge` in src/verdicts.stet.

- Every late need is found, and no other is called late.
- Nothing that arrives after the deadline of an accepted payment or choice can change whether it takes place or how much is paid, whatever the arithmetic is.
- No `published`, `cutoff`, time or zone excuses a need with a later own date.
- A run that finishes its report succeeds exactly when every contract that it read is accepted.

**The needs are right.** src/ways.stet defines what governs a payment or a choice.

- Every payment and choice is found, in the order written and as often as it occurs.
- Its needs are exactly those of its amount and of the conditions and choices that govern it. They're enough to settle it.
- Each observation is rightly marked as being for the amount, a condition or both.
- A payment needs a particular option exactly when it's inside that option, or all the others are certain to stop the contract first. If another is chosen, it doesn't take place.
- A decision is marked "if it's reached" exactly when what needs it can take place without reaching that choice.

**A contract is read as it's written.** These proofs start from `read_book` in src/books.stet.

- Names, functions, loops and templates expand into just the payments and choices that are written, and no operand is dropped.
- Every payment and observation gets the adjustment and the timing of its currency or observable, and every choice gets its time.
- An amount or a condition is known at the last arrival in it, and no sooner. So an average waits for all of its observations.
- No later declaration changes what an included contract means, or what a built-in function's name means in earlier text.
- No contract gets a verdict if it includes, at any depth, one that can stop but has no payment or choice.

**Dates follow LANGUAGE.md.** These proofs are in the modules calendars, schedules, timings, zones and instants.

- An adjusted date is the business day that its convention names, and only a weekend or a holiday is moved.
- A shift leads to the right day, and a schedule has just its dates, in order.
- An arrival or a deadline has the right date and time. In its own zone, no arrival is before its observation's date, and no deadline is after its payment's.
- Working these out fails only by leaving the calendar. A shift, an arrival or a deadline may also fail by leaving the years 0 to 9999.
- Converting times to UTC keeps them in their true order, and a time in UTC stays as it's written.
- Moments are compared by their dates in UTC, and then by their times. One with no time is at the end of its day in UTC. So a price published at `20:00 UTC-04:00` is late for a payment that day with no cutoff.

### What the proofs assume or leave out

- They're about input that isn't refused, and runs that finish without a crash. They say nothing of time or memory. Input that's nested too deeply is refused, but nothing limits how far it expands.
- They assume that LANGUAGE.md is rightly restated in the modules meanings, contexts, plans, readings, timings and zones. A change to the language has to be made there too.
- They go by the offsets that you wrote. Nothing checks that an offset is right for its date.
- The proof of "if it's reached" assumes that each decision belongs to just one choice, which is only tested.
- If a loop or a template repeats a late need at the same place, they show only that at least one of those copies is found.
- If it repeats a payment or a choice with the very same amount and date, the needs, options and marks are proved for those copies taken together. That each copy is listed with its own is only tested.

Three things that only a bug could break are checked as the program runs, and a failure ends it with 101. A formula's number has to exist, no amount may be worked out from a decision, and at most 1,000 calls may be open.

## What's only tested

`stet test --scripts` runs the tests. Only they check that:

- The files that you name are read and parsed correctly, including holidays, times, zones and the names of the conventions.
- Valid input isn't refused, and other input is, with the right message. That includes a schedule that's empty, runs backward or has a step of 0.
- An accepted contract stays accepted if you delete the timings and zones from its text. They change nothing in the report on input that has none.
- Every verdict, payment and need that was found is printed.
- The report has the right words and order, including its amounts, dates, times, counts of days, places and "moved from" notes.
- Each exit code has the right number.

src/model.tests compares the checker with a slow model, which has its own date arithmetic and carries each contract out in every possible way. It generates 3,000 files that use every statement, operator, convention and built-in function, with timings, zones and dates around month ends. It compares the reports on over 2,000 of them. The rest are refused by both, or have too many branches to try.

The scripts in test/ try large input. A book of 10,000 ten-year swaps takes about two seconds and 600 MB. With `--brief`, thirty years of daily choices, or five years of daily knock-outs on up to 125 names, take at most a few seconds.
