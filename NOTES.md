# Notes

## Open questions about the spec
None.

## Rules that must always hold
1. An expert's answer is the item's answer, however many reviewers disagree.
2. Only my latest verdict on an item counts, and it counts once, whichever of my names it was sent under.
3. Nothing decided under one policy version affects a report on another.
4. I'm never rated on an item that nobody else judged. Another name of mine isn't someone else.
5. A pair of categories is never said to confuse the team on the strength of one reviewer's verdicts, whichever way it's listed.
6. A decision that the server has confirmed is never lost.
7. Only team leads can read ratings, and nobody without a token can read or send anything.
8. The second way of listing a pair only adds pairs. Each that the first way lists keeps its line.
9. The dissents that `TREND` counts in a period are exactly those that `EXAMPLES` lists from that period, each once.
10. Neither `EXAMPLES` nor `TREND` shows or counts a replaced verdict, one under another version, or one on an item that nobody else judged.
11. An example's `right` is always its item's answer in `ITEM`, and so the expert's where there is one.
12. No report that's asked for after a rename is confirmed shows an earlier name.
13. A rename is never half done, and a confirmed one survives a crash.
14. My `doubted` is exactly the number of items in `DOUBTS` that I gave a verdict on.
15. A pair is never the personal habit of most of the team.
16. Renaming someone to an unused name changes no pair, rating or cause.

## Other rules
The owner has settled these:
- The "latest" verdict is the last one made, so a tool that replays its stream can't undo a correction that has a later time. Of two with the same time, the later arrival counts.
- Each policy version keeps its own verdicts. One under a new version doesn't replace one under an old version.
- An expert is "someone else", so one verdict and an expert answer are enough to rate a reviewer, unless the expert is that same person.
- A reviewer is rated against their own expert answer if someone else judged the item too.
- If two experts disagree, the latest answer counts, whoever gave it.
- The thresholds for clearer guidance and for another look are those in README.md.
- For a rare category, "everyone" is whoever has judged a shared item of it.
- A pair rests on one reviewer's verdicts (rule 5) if its five split items don't survive leaving those verdicts out. In the first way of listing it, it also does if its majority doesn't survive leaving out the reviewer who gives the others their second opinions. That person's expert answers stay in, and one reviewer may still be the one who tips a majority.
- Each reviewer has their own mix of categories, though the textbook's Dawid-Skene has one mix for all.
- The first way may list a pair on duels alone.
- All tools are trusted alike. Any of them can send expert answers, or use up a version's 2,000 reviewers. Only a lead's joining two of them frees a place.
- A tool can learn from `OK outdated` that a later decision exists, and so when it was made, but never its category.
- Decisions are kept forever. A version that's full takes only corrections and renames.
- Of two joined verdicts with one time that were both saved before `RENAME` existed, the one whose name, as it was sent, is first in ASCII order stays.
- A join needn't be asked for: renaming someone to a name that's in use is one.
- `PAIRS` doesn't say when its evidence is thin.
- Ratings from duels may be backwards. They only have to show `doubted`.

These hold too:
- A decision dated over a minute ahead of the server's clock is refused, since it would block its own correction.
- Declaring a policy version again with the same categories, in any order, succeeds and changes nothing.
- A tool may report for any reviewer or expert. An expert answer can be replaced, but not withdrawn.
- An expert answer isn't a verdict, so it doesn't rate the expert.
- A reviewer with no shared item isn't in `REVIEWERS`, and `REVIEWER` gives `ERR unrated`.
- If two categories are equally likely, either may be named as the answer. The item is then always a doubt.
- If two reviewers are each the main partner of the most people, the pair is estimated again without just one of them. Their verdicts decide which, and their names don't.
- Pairs are ordered by their rates before rounding.
- Each reviewer starts with some imaginary verdicts, 80% of them right, and some imaginary items, which have the whole team's mix of categories but under two items of any one. The more categories, the more of both. They steady the estimates, and aren't in any reported count.
- The server closes the connection after a failed sign-in, an unknown command (a blank line is one), a line over 8,192 bytes, `ERR down`, or ten idle minutes. src/refusal.stet lists the reasons for refusing a request.
- A report that waits five minutes for other analyses gets `ERR busy`.
- Times are kept and compared to the microsecond. Any finer part is dropped, from a trend's `start` as from a decision's time.
- If `EXAMPLES` or `TREND` has several malformed arguments, the refusal is for the first of them.
- A `days` or `periods` that isn't a number gets `ERR bad_period`. So does a `start` that's written in the year 9999 but is after it in UTC.
- A verdict that gives way to another in a join no longer counts toward its version's million, though it stays on disk.
- An expert whose answers have all been replaced, and who gave no verdict, gets `ERR no_person`. Their earlier names stay theirs.
- A tool that sends decisions under two names can tell from `OK outdated` or `ERR full` whether they're one person's.
