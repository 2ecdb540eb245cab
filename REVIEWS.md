# Reviews

## 2027-01-07, at b70cf96

I found one bug, in time and memory. I found no wrong verdict, no missing need and no panic.

### Bug: rejecting a daily knock-out takes minutes and gigabytes, even with `--brief`

This five-year contract tests the highest price of its whole life, where it should test the highest so far. That's just the kind of slip that the tool is for.

    calendar C from 2027-01-01 to 2040-12-31 { weekend saturday, sunday }
    party Bank, Client  currency USD  observable S
    contract accumulator {
      let dates = every 1 business day in C from 2027-01-04 to 2032-01-04
      for d in dates {
        if max(S(dates)) > 120 { stop }
        Client pays Bank USD 100 - S(d) on d
      }
    }

- **The right answer** is a rejection within seconds. With the `if` moved above the loop, `--brief` prints the same 850,860 errors in 0.3 s and 181 MB. The corrected contract, with the highest price so far, is accepted in 0.2 s.
- **The program,** with `--brief`, took **194 s and 7.5 GB** to reject it. Three years took 41 s and 1.9 GB, two took 12 s and 582 MB, and one took 1 s.
- The owner has accepted a slow *full* report on a daily knock-out, but NOTES.md says there that `--brief` takes under a second. Here there's no quick way to get the verdict.

### For the owner to decide

README.md or NOTES.md names both of these gaps, so I don't count them as bugs.

1. **Summer time can get a late price accepted, with no warning.** Take `observable X published at 08:00 UTC-04:00`, `currency Y cutoff at 12:30`, and `Bank pays Client Y X(d) on d` for 2027-06-15 and 2027-12-15. It's accepted, though in December 08:00 in New York is 13:00 UTC. README.md says to write the offset that holds on your dates, but an observable has only one, and any contract of a year spans both. Is that enough, or should it name the safe choice: winter's offset for a `published`, and summer's for a `cutoff`?
2. **The same two moments get different verdicts in different zones.** A choice on `2027-06-15 at 21:00 UTC-04:00`, inside one on `2027-06-16 at 08:00 UTC+09:00`, is rejected, though it comes two hours after it. Written in UTC, they're accepted. The report lists the outer choice on June 15 and the inner on June 16, and then says of the outer "whose own date, 2027-06-16, is after 2027-06-15". This is the open question in NOTES.md, and choices may deserve an answer of their own, since the ticket lets only payments and observations keep their dates.

### What I tried

- 3,000 generated files with conventions, lengths, times and zones, around month ends, a leap day and a year end. Their verdicts, moments, needs and errors all matched a separate model that uses Python's zones.
- The ends of the ranges of zones and years, about 30 malformed zones and dates, zones with no time, and `UTC` and `at` as names.
- One party's decisions of one day, in several zones. The needs are listed by time, as NOTES.md says, but the errors stay in the order written.
- 6,000 copies of the examples, cut short or with a token dropped or changed. All ended with 0, 1 or 2.
- A template included twice under different conditions, a `stop` written after a later payment, contract text in comments, CR LF and a byte-order mark.
- The same file twice, links, pipes, odd file names, the report as input, and output that's full or closed.
- Deep nesting, 740,000 stops, thirty years of timed daily choices, and 1,000 ten-year swaps on daily averages, each in under 2 s. 10,000 swaps that join two calendars at every date took 14 s, which LANGUAGE.md warns of.
