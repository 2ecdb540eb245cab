# Notes

There are no open questions about the spec.

## Rules that must always hold
1. A contract is accepted exactly when none of its needs is late, and every late need is reported. A need is an observation or a decision that a payment or a choice depends on, through an amount, a condition or a choice. It's late if it arrives after the deadline, or has a later own date. So no timing or zone gets a contract accepted that's rejected without it.
2. Dates are compared after business day adjustment, and an adjusted date is the business day that its convention names. An arrival or a deadline is counted from that date and converted to UTC as LANGUAGE.md says, and isn't adjusted again.
3. An expression is known at the last arrival in it, and no sooner. So an average is known only when all of its observations have arrived, in whatever order they're written.
4. Every possible payment is listed, with all the observations and decisions that it needs, and no others. A decision is marked "if it's reached" exactly when what needs it can take place without reaching that choice.
5. Input that can't be understood is refused with its place, and is never accepted on a guess.
6. A contract means the same wherever it's included as it did when it got its verdict, whatever has been declared since.
7. No contract gets a verdict if it includes one that can stop but has no payment or choice, counting those that it includes.

## Other rules that a user would notice
These are the ones that SPEC.md, README.md and LANGUAGE.md don't give.

### Input
- The first mistake in the input ends the run, and no contract gets a verdict.
- A payment to oneself is refused, and so is a statement or a loop's round that comes after a certain `stop`.
- A holiday outside its calendar's range is refused, as a likely typing mistake.
- An arrival or a deadline that leaves its calendar is refused even if no verdict depends on it. Converting to UTC asks no calendar, and is refused only for leaving the years 0 to 9999.
- If two dates of a schedule are adjusted to the same day, both are kept.
- `UTC-00:00` and `UTC+00:00` both mean `UTC`.
- A comment ends only at LF or CR LF. Any other line break in it, such as a lone CR or U+2028, is refused, since it would hide the next line.
- After a number, `business` and the units of time always begin a length of time, even if a party has that name.
- Three numbers joined by `-` with no spaces have to be a date, so `10-2-3` is refused.
- A name inside a contract, a template or a function can't hide another local one.
- A template or a function looks up top-level names when it's used, so they only have to be declared by then. The name of a built-in function is the exception, as LANGUAGE.md says.

### The report
- Payments and choices are listed in the order written. Their needs and errors are listed by the date printed, which for an observation is its own and not its arrival's.
- The needs of one date are in ASCII order, with one party's decisions by the time printed and an untimed one last. The errors of one date are in the order in which the contract's text makes their observations and decisions.
- An error that would be repeated word for word under one payment or choice is shown once.
- An error counts calendar days from the deadline's date to the arrival's, both in UTC. On the same date it says "later that day". If the need arrives in time but has a later date, it gives their own dates instead.
- A payment's amount is shown as it's written. If it's just a name, the expression that the name stands for is shown, and an observation with its adjusted date.
- A payment in a template has the template's place, and not the `include`'s.
- A need names a decision only by its party, its date and any time, so two choices may look alike.
- A decision that's needed "to be" an option has to be that one if the choice is reached. One that's needed "not to stop" has several options that can lead to the payment.
- For "if it's reached", each `if` can go either way, even if another tests the very same condition.
- "Moved from" lists a date's adjustments since it was last shifted.
- A `published` or a `cutoff` is shown even if it moves nothing, as with `0 days`.

### Size
- Blocks and expressions may each be written 200 deep, and reach 500 deep through templates and functions. Each `else if` is a level deeper.
- There's no other limit on size, by the owner's decision. So 30 templates that each include the last one twice can use up the memory.
- A full report on a daily knock-out needn't be quick, even on a mistaken one. One that tests a running total takes about 3 seconds for two years and 40 for four. Five years that each day test `max(S(dates))` give 4 million lines, and take over a minute. With `--brief`, each takes under a second.
