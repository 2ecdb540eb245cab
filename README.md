# foresight

Checks that a financial contract can't see ahead. It adjusts every date by your calendars, infers when each amount becomes known, and rejects any payment or choice that depends on an observation or a decision that arrives after its deadline, or has a later date. It also lists what each possible payment needs. Nothing is priced.

    stet build -o tmp/foresight
    tmp/foresight examples/markets.txt examples/easter.txt

That checks this contract, whose price and payment are both written for Good Friday:

    contract quanto {
      let expiry = 2027-03-26
      Bank pays Client USD 10 * max(FTSE(expiry) - 8000, 0) on expiry
    }

New York opens again a day before London, so it prints:

    contract quanto: REJECTED

      2027-03-29  Bank pays Client USD 10 * max(FTSE(expiry) - 8000, 0)
        at examples/easter.txt:5:3, moved from 2027-03-26 by modified following NewYork
        amount known on 2027-03-30
        needs FTSE on 2027-03-30, for the amount
        error: depends on FTSE on 2027-03-30, 1 day later
          through the amount
          observed at examples/easter.txt:5:33, moved from 2027-03-26 by following London

    0 accepted, 1 rejected

[LANGUAGE.md](LANGUAGE.md) describes how to write calendars and contracts, and [examples/desk.txt](examples/desk.txt) has an Asian call, a Bermudan put, an autocallable and a swaption.

An observable can say when it's `published`, a currency can have a `cutoff`, and a choice can have a time, as LANGUAGE.md describes. [examples/timings.txt](examples/timings.txt) has a SOFR average that's paid in yen. A time may have a zone, as in `08:00 UTC-04:00`, and the report gives every moment in UTC.

**A zone is a fixed offset, with no summer time.** Where the clocks change, no one offset holds all year. The safe choice is **winter's offset for a `published`, and summer's for a `cutoff`**, which for New York are `UTC-05:00` and `UTC-04:00`. Take a New York price that's used for a payment on the same day:

    observable X published at 08:00 UTC-04:00   # unsafe: this is summer's offset
    currency Y cutoff at 12:30

That passes in June and in December, though December's price comes at 13:00 UTC, after the cutoff. With `published at 08:00 UTC-05:00`, both are rejected. So the safe choice may reject a contract that's just in time, as June's is here.

A choice's time is both a deadline and an arrival, so neither offset is always safe for it. Give each choice the offset of its own date, and split a loop of choices where the clocks change.

A zone never excuses a need with a later date. A payment on June 15 can't use a price of June 16, even one that comes out in Tokyo while it's still June 15 in UTC.

**A `stop` ends only its own template or contract,** so write a knock-out beside the payments that it cancels. An `include` of one that has a `stop` but no payment or choice is refused. That check has a limit: a knock-out that pays a rebate isn't refused, and still stops nothing outside itself. The same goes for one that has a choice.

A decision's "needs" line ends with `, if it's reached` if the payment or choice can take place without reaching that choice. Both sides of every condition, and every option, count as possible. A late decision is an error either way.

- `--brief` prints only the verdicts and the backward dependencies.
- `--expressions` first prints the date, and any time, at which each amount and condition becomes known.
- A file named `-` is standard input.

It exits with 0 if every contract is accepted, 1 if any is rejected, 2 if the input can't be read or understood, and 3 if the report couldn't be written. A reader that stops early, such as `head`, ends it with 141.

## What's proved

The proofs begin after the text has been parsed, and end before the report is put into words. They're about input that isn't refused, and say nothing of time or memory. What a contract means is restated from LANGUAGE.md in src/meanings.stet, src/contexts.stet, src/plans.stet, src/readings.stet, src/timings.stet and src/zones.stet, so a change to the language has to be made there too.

A *need* is an observation or a decision that a payment or a choice depends on. The *own date* of any of these is its adjusted date, before any `published`, `cutoff` or zone is applied. A need is *late* if it arrives after the deadline of its payment or choice, or has a later own date.

**The verdict**
- A contract is accepted exactly when none of its needs is late (src/guarantees.stet). Every late need is found, and no other is called late. If a loop or a template repeats one at the same place, at least one of those copies is found (src/verdicts.stet, src/lateness.stet).
- No `published`, `cutoff`, time or zone excuses a need with a later own date (src/guarantees/untimed.stet). That an accepted contract stays accepted if you delete them from its text is only tested.
- Nothing that arrives after the deadline of an accepted payment or choice can change whether it takes place, or how much is paid, whatever the arithmetic is (src/worlds.stet).
- A run that finishes its report succeeds exactly when every contract that it read is accepted (src/main.stet). Reading the files that you name is only tested.

**Reading a contract**
- Names, functions, loops and templates expand into just the payments and choices that are written. No operand is dropped, and every payment and observation gets the adjustment and the timing of its currency or observable, and every choice its time (src/evaluator.stet, src/books.stet).
- An amount or a condition is known at the last arrival in it, and no sooner. So an average waits for every one of its observations to arrive (src/guarantees.stet).
- No later declaration changes what an included contract means, or what a built-in function's name means in earlier text (src/books.stet, src/contexts.stet).
- No contract gets a verdict if it includes, at any depth, one that can stop but has no payment or choice (src/books.stet).

**Dates**
- An adjusted date is the business day that its convention names, and only a weekend or a holiday is moved. An adjustment is refused only if it reaches a day that the calendar doesn't cover (src/calendars.stet).
- A shift leads to the day that LANGUAGE.md says, and a schedule has just its dates, in order. They fail only by leaving their calendar, or for a shift, the years 0 to 9999. Refusing a schedule that's empty, backward or has a step of 0 is only tested (src/schedules.stet).
- An arrival or a deadline is at the date and time that LANGUAGE.md says, and working it out fails only by leaving its calendar or the years 0 to 9999. In its own zone, no arrival is before its observation's date, and no deadline is after its payment's (src/timings.stet).
- Converting times to UTC keeps them in their true order, going by the offsets that you wrote. Nothing checks that an offset is right for its date. A time in UTC stays as it's written (src/zones.stet).
- Arrivals and deadlines are compared by their dates in UTC, and then by their times. One with no time is at the end of its day in UTC, and not in its market's zone. So a price published at `20:00 UTC-04:00` is late for a payment that day with no cutoff (src/instants.stet, src/zones.stet).

**Needs**
- Every payment and choice is found, in the order written and as often as it occurs. Its needs are exactly the observations and decisions in its amount and in the conditions and choices that govern it, and those are enough to settle it (src/terms.stet, src/verdicts.stet, src/worlds.stet).
- A payment needs a particular option of a choice exactly when it's inside that option, or that's the only option that isn't certain to stop the contract first. If another is chosen, the payment doesn't take place (src/terms.stet, src/worlds.stet).
- A decision is marked "if it's reached" exactly when what needs it can take place without reaching that choice. The proof assumes that each decision belongs to just one choice, which is only tested (src/terms.stet, src/verdicts.stet).
- Each observation is rightly marked as being for the amount, a condition or both (src/purposes.stet).

If a loop or a template repeats a payment or a choice with the very same amount and date, the needs, options and marks are proved for those copies taken together. That each copy is listed with its own is only tested.

## What's only tested

- Parsing, which includes reading a calendar's holidays, a time, a zone and the names of the conventions.
- That valid input isn't refused, and which input is, with what message.
- That timings and zones change nothing in the report on input that has none.
- That every verdict, payment and need that was found is printed.
- The words and order of the report, including the amounts, dates and times as they're printed, an error's count of days, the places and the "moved from" notes.
- The number of each exit code.

src/model.tests compares the checker with a model that has its own date arithmetic, and carries each contract out in every possible way. It tries 3,000 generated files, and compares the reports on over 2,000. The rest are refused by both, or have too many branches to try. They have calendars of their own, dates around month ends, timings, zones, and every statement, operator, convention and built-in function. test/large.sh checks a book of 10,000 ten-year swaps, with and without timings and zones, which takes about two seconds and 600 MB, and thirty years of daily choices. test/knockouts.sh checks five years of daily knock-outs with `--brief`, on up to 125 names and with various mistakes. Each takes a second or two.

## What's checked as it runs

The program isn't proved to finish, or never to crash. Input that's nested too deeply is refused, but nothing limits how far it expands. A few things that only a bug could break are checked on every use, and end the run with 101: that a formula's number exists, that no amount is worked out from a decision, and that at most 1,000 calls are open.
