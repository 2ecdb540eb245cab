# Notes

## Open questions about the spec
- **Is the same day soon enough?** The spec forbids an observation made *after* a payment, and has no times of day. So a payment or a choice may use an observation or a decision of its own day.
- **Is a later decision as bad as a later observation?** The spec's rule names only observations. Nobody can know a decision before it's made either, so both are rejected.
- **What counts as depending?** Nothing is priced, so numbers are never worked out. `0 * price` depends on the price, and both sides of every condition count as possible.
- **What is known of a date that a calendar doesn't reach?** Nothing. Each calendar says which dates it covers, and asking it about any other is an error, since a missing holiday could hide a backward dependency.

## Rules that must always hold
1. No accepted payment or choice depends on an observation or a decision made after it, whether through its amount or through a condition.
2. A contract is rejected only if it has such a dependency, and every one of them is reported.
3. Dates are compared after business day adjustment, and an adjusted date is the business day that its convention names.
4. An expression is known on the day of the last observation in it, and no sooner. So an average is known only on the last of its dates, in whatever order they're written.
5. Every possible payment is listed, with all the observations and decisions that it needs, and no others.
6. Input that can't be understood is refused with its place, and is never accepted on a guess.
