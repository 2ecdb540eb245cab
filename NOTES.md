# Notes

## Open questions about the spec
- **Is the same day soon enough?** The spec forbids an observation made *after* a payment, and has no times of day. So a payment or a choice may use an observation or a decision of its own day.
- **Is a later decision as bad as a later observation?** The spec's rule names only observations. Nobody can know a decision before it's made either, so both are rejected.
- **What counts as depending?** Nothing is priced, so numbers are never worked out. `0 * price` depends on the price, and both sides of every condition count as possible.
- **What is known of a date that a calendar doesn't reach?** Nothing. Each calendar says which dates it covers, and asking it about any other is an error, since a missing holiday could hide a backward dependency.
- **Which `average` does a template mean, if that name is declared between the template and its use?** The built-in one, as it did where the template was written. A later file would otherwise change what an earlier one says.
- **Should a shift after `to b` move the whole schedule?** It moves only `b`, so that `to a + 1 year` works, though an adjustment there moves every date. So `every 3 months from a to b + 2 business days in London` adds a short last period, where a desk may mean a settlement lag. The alternative is to refuse business days there without brackets.
- **Should the report tell apart two choices that one party makes on one day?** A need names a decision only by its party and date, so a payment may need one "to be exercise" and its twin "to be lapse". Likewise a payment in a template has the template's place, and not the `include`'s. Adding the places would make each line longer.
- **Should there be a limit on size?** There's none, since any would refuse some valid book. So 30 templates that each include the last one twice can use up the memory. A full report on a daily knock-out by a running total takes time that grows with the cube of its length: about 3 seconds for two years and 40 for four, where `--brief` takes under one.

## Rules that must always hold
1. No accepted payment or choice depends on an observation or a decision made after it, whether through its amount or through a condition.
2. A contract is rejected only if it has such a dependency, and every one of them is reported.
3. Dates are compared after business day adjustment, and an adjusted date is the business day that its convention names.
4. An expression is known on the day of the last observation in it, and no sooner. So an average is known only on the last of its dates, in whatever order they're written.
5. Every possible payment is listed, with all the observations and decisions that it needs, and no others.
6. Input that can't be understood is refused with its place, and is never accepted on a guess.
7. A contract means the same wherever it's included as it did when it got its verdict, whatever has been declared since.

## Other rules that a user would notice
LANGUAGE.md has the rules of the language.
- The first mistake in the input ends the run, and no contract gets a verdict. So does input that has no contract at all.
- Payments and choices are listed in the order written, and their needs by date. An error that would be repeated word for word under one of them is shown once.
- A payment's amount is shown as it's written. If it's just a name, the expression that the name stands for is shown, and an observation with its adjusted date.
- A decision that's needed "to be" an option has to be that one if the choice is reached. One that's needed "not to stop" has several options that can lead to the payment.
- "Moved from" lists a date's adjustments since it was last shifted.
- A payment to oneself is refused, and so is a statement or a loop's round that comes after a certain `stop`.
- If two dates of a schedule are adjusted to the same day, both are kept.
- Monthly steps have no end-of-month rule: a schedule from February 28 stays on the 28th.
- An observation is known on its own date. A rate that's published a day later has to be written with that later date.
- A holiday outside its calendar's range is refused, as a likely typing mistake.
- A comment ends only at LF or CR LF. Any other line break in it, such as a lone CR or U+2028, is refused, since it would hide the next line.
- After a number, `business` and the units of time always begin a length of time, even if a party has that name.
- Three numbers joined by `-` with no spaces have to be a date, so `10-2-3` is refused.
- A name inside a contract, a template or a function may hide a top-level one, but no other.
- A template or a function looks up top-level names when it's used, so they only have to be declared by then. The name of a built-in function is the exception, as LANGUAGE.md says.
- Blocks and expressions may each be written 200 deep, and reach 500 deep through templates and functions. Each `else if` is a level deeper.
