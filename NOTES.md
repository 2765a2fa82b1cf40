# Notes

## Open questions about the spec
None.

## Rules that must always hold
1. An expert's answer is the item's answer in every report, however many reviewers disagree.
2. Only my latest verdict on an item counts in any report, and it counts once, whichever of my names it was sent under.
3. Nothing decided under one policy version replaces a decision under another, or affects a report on it.
4. I'm never rated, or shown or counted as dissenting, on an item that nobody else judged. Another name of mine isn't someone else.
5. A pair of categories is never said to confuse the team on the strength of one reviewer's verdicts, whichever way it's listed.
6. A pair is never the personal habit of most of the team.
7. The reports agree with each other. An example's `right` is its item's answer in `ITEM`. The dissents that `TREND` counts in a period are exactly those that `EXAMPLES` lists from it, each once. My `doubted` is exactly the number of items in `DOUBTS` that I gave a verdict on.
8. A decision or a rename that the server has confirmed is never lost, and a rename is never half done.
9. No report that's asked for after a rename is confirmed shows an earlier name.
10. Renaming someone to an unused name changes no pair, rating or cause.
11. Only team leads can read ratings, and nobody without a token can read or send anything.

## Other rules
### Decisions
- Declaring a policy version again with the same categories, in any order, succeeds and changes nothing.
- An item's latest expert answer counts, whoever gave it. It can be replaced, but not withdrawn.
- Times are kept and compared to the microsecond. Any finer part is dropped, from a trend's `start` as from a decision's time.
- From `OK outdated` and `ERR full`, a tool can learn that a later decision exists, when it was made, and whether two names are one person's. It never learns a category.

### Reports
- An expert answer isn't a verdict, so it doesn't rate the expert.
- A reviewer with no shared item isn't in `REVIEWERS`, and asking about them gets `ERR unrated`.
- Each reviewer starts with some imaginary verdicts, 80% of them right, and some imaginary items, which have the whole team's mix of categories but under two items of any one. The more categories, the more of both. They steady the estimates, and aren't in any reported count.
- If two categories are equally likely, either may be named as the answer. The item is then always a doubt.
- When a reviewer's verdicts are left out to test a pair, their expert answers stay in.
- If two reviewers are each the main partner of the most people, the pair is estimated again without just one of them. Their verdicts decide which, and their names don't.
- Pairs are ordered by their rates before rounding, and a reviewer's mixups by how many items they're on. Ties go by the pair's categories in ASCII order, with `a` as `b` before `b` as `a`. Equally uncertain doubts go by their item numbers.

### Renames
- Of two joined verdicts with one time that were both saved before `RENAME` existed, the one whose name, as it was sent, is first in ASCII order stays.
- A verdict that gives way to another in a join no longer counts toward its version's million, though it stays on disk.
- An expert whose answers have all been replaced, and who gave no verdict, gets `ERR no_person`. Their earlier names stay theirs.

### Refusals
- The server closes the connection after a failed sign-in, an unknown command (a blank line is one), a line over 8,192 bytes, `ERR down`, or ten idle minutes. src/refusal.stet lists the reasons for refusing a request.
- A report that waits five minutes for other analyses gets `ERR busy`.
- If `EXAMPLES` or `TREND` has several malformed arguments, the refusal is for the first of them.
- A `days` or `periods` that isn't a number gets `ERR bad_period`. So does a `start` that's written in the year 9999 but is after it in UTC.
- The server exits without listening if a token is both a tool's and a lead's (code 2), or if another server is using its data (code 3).
