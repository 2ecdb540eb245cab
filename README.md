# foresight

Checks that a financial contract can't see ahead. It adjusts every date by your calendars, infers when each amount becomes known, and rejects any payment or choice that depends on a later observation or decision. It also lists what each possible payment needs. Nothing is priced.

    stet build -o tmp/foresight
    tmp/foresight examples/markets.txt examples/easter.txt

That checks this contract, whose price and payment are both written for Good Friday:

    contract quanto {
      let expiry = 2027-03-26
      Bank pays Client USD 10 * max(FTSE(expiry) - 8000, 0) on expiry
    }

New York opens again a day before London, so it prints:

    contract quanto: REJECTED

      2027-03-29  Bank pays Client USD 10 * max(FTSE(expiry) - 8000, 0)
        at examples/easter.txt:5:3, moved from 2027-03-26 by modified following NewYork
        amount known on 2027-03-30
        needs FTSE on 2027-03-30, for the amount
        error: depends on FTSE on 2027-03-30, 1 day later
          through the amount
          observed at examples/easter.txt:5:33, moved from 2027-03-26 by following London

    0 accepted, 1 rejected

[LANGUAGE.md](LANGUAGE.md) describes how to write calendars and contracts, and [examples/desk.txt](examples/desk.txt) has an Asian call, a Bermudan put, an autocallable and a swaption.

- `--brief` prints only the verdicts and the backward dependencies.
- `--expressions` first prints the date on which each amount and condition becomes known.
- A file named `-` is standard input.

It exits with 0 if every contract is accepted, 1 if any is rejected, 2 if the input can't be read or understood, and 3 if the report couldn't be written.

## What's proved

These hold for a contract once its text has been read, its loops and templates expanded, and its dates worked out.

- Nothing observed or decided after the day of an accepted payment or choice can change whether it takes place, or how much is paid, whatever the arithmetic is (src/worlds.stet).
- A contract is accepted exactly when it has no backward dependency, and all of those are found, and no others (src/verdicts.stet).
- Every payment and choice is found. Its needs are exactly the observations and decisions in its amount and in the conditions and choices that govern it, and those are enough to settle it (src/terms.stet, src/verdicts.stet, src/worlds.stet).
- An amount or a condition is known on the day of the last observation that it's worked out from, and no sooner (src/formulas.stet).

Also, when a date is adjusted, the result is the business day that the convention names, and a business day is never moved (src/calendars.stet). Telling a date's weekday and the ends of its month is only tested.

## What's only tested

- Reading the language and expanding it. That includes giving an average all of its observations, and applying each adjustment before dates are compared.
- Shifting dates and making schedules.
- The words of the report, and the exit code.

src/model.tests compares the reports on 1,000 generated contracts with a model that carries each one out in every possible way. test/large.sh checks a book of 10,000 ten-year swaps, which takes about two seconds and 600 MB, and thirty years of daily choices.
