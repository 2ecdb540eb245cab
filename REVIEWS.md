# Reviews

## 2027-01-07, at b70cf96

I found one bug, in time and memory. I found no wrong verdict, no missing need and no panic.

### Bug: rejecting a daily knock-out takes minutes and gigabytes, even with `--brief`

This five-year contract tests the highest price of its whole life, where it should test the highest so far. That's just the kind of slip that the tool is for.

    calendar C from 2027-01-01 to 2040-12-31 { weekend saturday, sunday }
    party Bank, Client  currency USD  observable S
    contract accumulator {
      let dates = every 1 business day in C from 2027-01-04 to 2032-01-04
      for d in dates {
        if max(S(dates)) > 120 { stop }
        Client pays Bank USD 100 - S(d) on d
      }
    }

- **The right answer** is a rejection within seconds. With the `if` moved above the loop, `--brief` prints the same 850,860 errors in 0.3 s and 181 MB. The corrected contract, with the highest price so far, is accepted in 0.2 s.
- **The program,** with `--brief`, took **194 s and 7.5 GB** to reject it. Three years took 41 s and 1.9 GB, two took 12 s and 582 MB, and one took 1 s.
- The owner has accepted a slow *full* report on a daily knock-out, but NOTES.md says there that `--brief` takes under a second. Here there's no quick way to get the verdict.

### For the owner to decide

README.md or NOTES.md names both of these gaps, so I don't count them as bugs.

1. **Summer time can get a late price accepted, with no warning.** Take `observable X published at 08:00 UTC-04:00`, `currency Y cutoff at 12:30`, and `Bank pays Client Y X(d) on d` for 2027-06-15 and 2027-12-15. It's accepted, though in December 08:00 in New York is 13:00 UTC. README.md says to write the offset that holds on your dates, but an observable has only one, and any contract of a year spans both. Is that enough, or should it name the safe choice: winter's offset for a `published`, and summer's for a `cutoff`?
2. **The same two moments get different verdicts in different zones.** A choice on `2027-06-15 at 21:00 UTC-04:00`, inside one on `2027-06-16 at 08:00 UTC+09:00`, is rejected, though it comes two hours after it. Written in UTC, they're accepted. The report lists the outer choice on June 15 and the inner on June 16, and then says of the outer "whose own date, 2027-06-16, is after 2027-06-15". This is the open question in NOTES.md, and choices may deserve an answer of their own, since the ticket lets only payments and observations keep their dates.

### What I tried

- 3,000 generated files with conventions, lengths, times and zones, around month ends, a leap day and a year end. Their verdicts, moments, needs and errors all matched a separate model that uses Python's zones.
- The ends of the ranges of zones and years, about 30 malformed zones and dates, zones with no time, and `UTC` and `at` as names.
- One party's decisions of one day, in several zones. The needs are listed by time, as NOTES.md says, but the errors stay in the order written.
- 6,000 copies of the examples, cut short or with a token dropped or changed. All ended with 0, 1 or 2.
- A template included twice under different conditions, a `stop` written after a later payment, contract text in comments, CR LF and a byte-order mark.
- The same file twice, links, pipes, odd file names, the report as input, and output that's full or closed.
- Deep nesting, 740,000 stops, thirty years of timed daily choices, and 1,000 ten-year swaps on daily averages, each in under 2 s. 10,000 swaps that join two calendars at every date took 14 s, which LANGUAGE.md warns of.

## 2027-01-07, again, at 493aa00

The code is the same, so the bug above is still open. I looked elsewhere, and found one more bug, in time alone. I found no wrong verdict, no missing need and no panic.

### Bug: accepting a daily barrier on a large basket takes minutes, even with `--brief`

This correct contract pays on the first day that any of 125 names falls below a barrier. Write out `N1` to `N125` in both lists.

    calendar C from 2027-01-01 to 2040-12-31 { weekend saturday, sunday }
    party Bank, Client  currency USD
    observable N1, N2, …, N125
    let names = [N1, N2, …, N125]
    contract first_touch {
      for d in every 1 business day in C from 2027-01-04 to 2032-01-04 {
        for S in names {
          if S(d) < 50 { Bank pays Client USD 100 on d  stop }
        }
      }
    }

- **The right answer** is "accepted" within seconds. Nothing is late, and `--brief` prints just two lines. Written as `if any([S(d) < 50 for S in names])`, the same deal takes 0.1 s. Without the `stop`, the same conditions and payments take 0.5 s.
- **The program,** with `--brief`, took **260 s** and 406 MB to accept it. Three years took 49 s, and one took 4 s. A similar five-year contract took 17 s with 50 names and under 1 s with 10, so only a large basket suffers.
- Unlike the bug above, this needs no mistake in the contract. Nor is it the slow *full* report that the owner has accepted.

### For the owner to decide

LANGUAGE.md or NOTES.md gives the rule behind each of these, so I don't count them as bugs. None gets a warning.

1. **Moving a knock-out into a template turns it off.** `if S(2027-12-15) > 120 { stop }`, before a payment on 2027-06-15, is rejected. With `template ko(d) { if S(d) > 120 { stop } }` and `include ko(2027-12-15)` in its place, it's accepted, and the payment "needs nothing". Should an `include` that can stop, but has no payment or choice, be refused?
2. **A local name doesn't reach a shared function.** Take `let expiry = 2027-01-04` and `let payoff(k) = S(expiry) - k` at the top level. A contract that says `let expiry = 2027-12-15` and pays `payoff(100)` on 2027-06-15 is accepted, on January's price. Paying `S(expiry) - 100` is rejected. Should a contract be allowed to hide a top-level name?
3. **A schedule between month ends can gain a payment.** `every 3 months from 2027-09-30 to 2028-03-31` pays on September 30, December 30, March 30 and March 31. A desk would mean three quarter ends. Is an end-of-month rule wanted?
4. **A payment can seem to need opposite decisions.** Put `Client chooses on 2027-06-15 { exercise {} lapse { stop } }` in an `if`, and the same choice in its `else`, with the `stop` under `exercise`. A later payment then needs "the decision of Client on 2027-06-15" both "to be exercise" and "to be lapse". It looks impossible, but isn't. Should such a line say "if it's reached"?

### What I tried

- 4,000 generated files that nest conditions, choices, loops, `stop`s and templates, including templates passed as arguments. A separate model agreed on every verdict, and on the needs, options and late needs of all 32,535 payments and choices. Both refused the same 284 files, for what follows a certain `stop`.
- The same files, which use `published`, `cutoff`, `later`, `earlier`, `at` and `UTC` as names, through the builds from before timings (b1eb770) and before zones (9f1ddaf). The output and exit codes were identical, with `--expressions` and with `--brief`. `--brief` also had just the errors of the full report.
- A choice at every minute of a leap day, in every allowed zone. All 2,247,840 were printed at the right moment in UTC.
- `--expressions` through functions, lists and top-level names, shifts and adjustments in one chain, recursion through a parameter, and 497 functions called inside 498 templates.
- A thirty-year callable range accrual, and five years of daily choices on a running average, each in under 1 s. A five-year knock-out on a 200-day average took 11 s for its full report, and under 0.1 s with `--brief`.
