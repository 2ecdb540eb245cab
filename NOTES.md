# Notes

## Open questions about the spec
- **Does a full report on a mistaken daily knock-out have to be quick too?** If each day of five years tests `max(S(dates))`, `--brief` takes under a second, but the full report has 4 million lines and takes over a minute. That's taken to fall under the decision on size below, since the time limits were set for `--brief`.

## Rules that must always hold
1. No accepted payment or choice depends on an observation or a decision made after it, whether through its amount or through a condition.
2. A contract is accepted exactly when everything that each payment and choice needs, through an amount, a condition or a choice, arrives by its deadline, whatever zones they're written in, and has no later date of its own. Every other need is reported.
3. Dates are compared after business day adjustment, and an adjusted date is the business day that its convention names.
4. An expression is known at the last arrival in it, and no sooner. So an average is known only when all of its observations have arrived, in whatever order they're written.
5. Every possible payment is listed, with all the observations and decisions that it needs, and no others.
6. Input that can't be understood is refused with its place, and is never accepted on a guess.
7. A contract means the same wherever it's included as it did when it got its verdict, whatever has been declared since.
8. An observation arrives on its adjusted date plus its `published` length, and a payment's deadline is its adjusted date minus its `cutoff` length, each at its time. A choice's date and time are both its deadline and its decision's arrival. Each date and time is then converted from its zone to UTC, and isn't adjusted again. A time with no zone is in UTC. With no time, it's the end of the day in UTC, after 23:59.
9. A contract that's rejected without any timings is never accepted with them. So 0 business days `earlier` means `preceding`, and no zone excuses a need whose own date is after its payment's or its choice's.
10. Timings change nothing in the report on input that has none, even if it uses `published`, `cutoff`, `later`, `earlier` or `at` as a name. Nor do zones on input that has none, even if it uses `UTC` as a name.
11. No contract gets a verdict if it includes one that can stop but has no payment or choice, counting those that it includes.
12. A decision is marked "if it's reached" exactly when what needs it can take place without reaching that choice.

## Other rules that a user would notice
LANGUAGE.md has the rules of the language.
- The first mistake in the input ends the run, and no contract gets a verdict. So does input that has no contract at all.
- Payments and choices are listed in the order written, a payment under its own date and a choice under its date in UTC. Their needs and errors are listed by the date printed, which is an observation's own and not its arrival's, and a decision's in UTC. An error that would be repeated word for word under one of them is shown once.
- A payment's amount is shown as it's written. If it's just a name, the expression that the name stands for is shown, and an observation with its adjusted date.
- A decision that's needed "to be" an option has to be that one if the choice is reached. One that's needed "not to stop" has several options that can lead to the payment.
- For "if it's reached", each `if` can go either way, even if another tests the very same condition.
- "Moved from" lists a date's adjustments since it was last shifted.
- A payment to oneself is refused, and so is a statement or a loop's round that comes after a certain `stop`.
- If two dates of a schedule are adjusted to the same day, both are kept.
- An arrival or a deadline that leaves its calendar is refused even if no verdict depends on it. Converting to UTC asks no calendar, and is refused only for leaving the years 0 to 9999.
- `UTC-00:00` and `UTC+00:00` both mean `UTC`.
- A `published` or a `cutoff` is shown in the report even if it moves nothing, as with `0 days`.
- An error counts calendar days from the deadline's date to the arrival's, both in UTC. On the same date it says "later that day". If the need arrives in time but has a later date, it gives their own dates instead.
- A holiday outside its calendar's range is refused, as a likely typing mistake.
- A comment ends only at LF or CR LF. Any other line break in it, such as a lone CR or U+2028, is refused, since it would hide the next line.
- After a number, `business` and the units of time always begin a length of time, even if a party has that name.
- Three numbers joined by `-` with no spaces have to be a date, so `10-2-3` is refused.
- A name inside a contract, a template or a function can't hide another local one.
- A template or a function looks up top-level names when it's used, so they only have to be declared by then. The name of a built-in function is the exception, as LANGUAGE.md says.
- Blocks and expressions may each be written 200 deep, and reach 500 deep through templates and functions. Each `else if` is a level deeper.

The owner has decided these, which were open questions:
- Times decide whether the same day is soon enough. A need that arrives at the deadline is, so a payment or a choice with no time may use anything that arrives on its deadline's date.
- Among the needs, one party's decisions of one day are listed by the time printed, with an untimed one last.
- A late decision is as bad as a late observation.
- Numbers are never worked out. `0 * price` depends on the price, and both sides of every condition count as possible.
- Asking a calendar about a date that it doesn't cover is refused, for an arrival or a deadline too.
- In a template, `average` stays the built-in function if that name is only declared after the template.
- A shift after `to b` moves only `b`, even in business days, and needs no brackets.
- A need names a decision only by its party, its date and any time, so two choices may look alike. A payment in a template has the template's place, and not the `include`'s.
- No zone excuses a need with a later own date, between two choices either. Its moments are still printed as converted.
- A local name may hide a top-level one, and doesn't reach into a shared function or template.
- There's no end-of-month rule: a schedule from February 28 stays on the 28th. LANGUAGE.md shows how to get quarter ends.
- There's no limit on size. So 30 templates that each include the last one twice can use up the memory. A full report on a daily knock-out by a running total takes time that grows with the cube of its length: about 3 seconds for two years and 40 for four, where `--brief` takes under one.
