# Notes

## Open questions about the spec
- **Is the "latest" verdict the last one made, or the last one to arrive?** We take the last one made, so each decision carries its time, and a tool that replays its stream can't undo a correction. Of two with the same time, the later arrival counts.
- **Does a verdict under a new policy version replace the same reviewer's verdict under an old one?** We say no. Each version keeps its own.
- **Is an expert "someone else"?** We say yes, so one verdict and an expert answer are enough to rate a reviewer, unless the expert is that same person.
- **What if two experts disagree?** The latest answer counts, whoever gave it.

## Rules that must always hold
1. An expert's answer is the item's answer, however many reviewers disagree.
2. Only my latest verdict on an item counts, and it counts once.
3. Nothing decided under one policy version affects a report on another.
4. I'm never rated on an item that nobody else judged.
5. One person's mistakes are never reported as a pair of categories that confuses the team.
6. A decision that the server has confirmed is never lost.
7. Only team leads can read ratings, and nobody without a token can read or send anything.
