# Notes

## Open questions about the spec
- **Is the "latest" verdict the last one made, or the last one to arrive?** We take the last one made, so each decision carries its time, and a tool that replays its stream can't undo a correction that has a later time. Of two with the same time, the later arrival counts.
- **Does a verdict under a new policy version replace the same reviewer's verdict under an old one?** We say no. Each version keeps its own.
- **Is an expert "someone else"?** We say yes, so one verdict and an expert answer are enough to rate a reviewer, unless the expert is that same person.
- **What if two experts disagree?** The latest answer counts, whoever gave it.
- **How much confusion calls for clearer guidance, and how much doubt for another look?** The thresholds in README.md are our choices.
- **When does a pair rest on "one reviewer's verdicts" (rule 5)?** We say when the five split items in README.md don't survive leaving those verdicts out, or the majority doesn't survive leaving out the reviewer who gives the others their second opinions. That person's expert answers stay in, since they outrank verdicts. One reviewer may still be the one who tips a majority.
- **May the model depart from the textbook's Dawid-Skene?** It does in one way: each reviewer has their own mix of categories. With one mix for all, teams that get different kinds of post are given wrong answers and ratings.
- **Should a pair be listed on duels alone?** We say yes. But if a category is about as rare as slips into it are, the pair can be listed for a careful team. Requiring a third verdict or expert answers would stop that, and leave a team that has neither with no pairs.
- **Should I be rated against my own expert answer?** We say yes, if someone else judged the item too. So a reviewer who also answers as an expert can raise their own accuracy. The alternative is to leave that verdict out of their rating.
- **Should every tool be trusted alike?** We say yes. So any tool can send expert answers, or use up a version's 2,000 reviewers for good.
- **How long should decisions be kept?** The spec doesn't say, so nothing is ever removed. A version that's full takes only corrections.

## Rules that must always hold
1. An expert's answer is the item's answer, however many reviewers disagree.
2. Only my latest verdict on an item counts, and it counts once.
3. Nothing decided under one policy version affects a report on another.
4. I'm never rated on an item that nobody else judged.
5. A pair of categories is never said to confuse the team on the strength of one reviewer's verdicts, whichever way it's listed.
6. A decision that the server has confirmed is never lost.
7. Only team leads can read ratings, and nobody without a token can read or send anything.
8. The second way of listing a pair only adds pairs. Each that the first way lists keeps its line.

## Other rules
- A decision dated over a minute ahead of the server's clock is refused, since it would block its own correction.
- Declaring a policy version again with the same categories, in any order, succeeds and changes nothing.
- A tool may report for any reviewer or expert. An expert answer can be replaced, but not withdrawn.
- A tool can learn from `OK outdated` that a later decision exists, and so when it was made, but never its category.
- An expert answer isn't a verdict, so it doesn't rate the expert.
- A reviewer with no shared item isn't in `REVIEWERS`, and `REVIEWER` gives `ERR unrated`.
- If two categories are equally likely, either may be named as the answer. The item is then always a doubt.
- Pairs are ordered by their rates before rounding, and alphabetically if those are equal.
- Each reviewer starts with some imaginary verdicts, 80% of them right, and some imaginary items, which have the whole team's mix of categories. The more categories, the more of both. They steady the estimates, and aren't in any reported count.
- The server closes the connection after a failed sign-in, an unknown command (a blank line is one), a line over 8,192 bytes, `ERR down`, or ten idle minutes. src/refusal.stet lists the reasons for refusing a request.
- A report that waits five minutes for other analyses gets `ERR busy`.
