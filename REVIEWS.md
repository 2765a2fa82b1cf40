# Reviews

## 2027-01-08, at ee9a43f

### What I tried
All of it was on the built server. These showed no fault:
- 240 random streams of decisions and renames, with many ties and some restarts. Each receipt matched a model of my own, and each report matched a fresh version that was sent only the surviving decisions.
- Three leads renaming at once while a tool wrote, and then a kill. Renames on data saved by the build before `RENAME`.
- Strangers, tools asking for a lead's requests, half-sent lines, odd times and numbers, and an empty version.
- A second server on the same data, data behind a link, and a file cut short. After a clean stop, the server refuses a file that has lost writes. After a kill, it logs the torn line and starts without the writes that were cut off.
- A million verdicts with up to 2,000 reviewers or 64 categories, also with joins, reports and writes at once. No report took over 7 s, and another tool's writes waited 0.1 s at most.

I also tried simulated teams whose faults are known, and compared `PAIRS` before and after a rename. Each showed a bug.

### Bugs

**1. In most teams of eight equally good reviewers who miss a tenth of the violations, someone is given a habit.** After `POLICY v fine hate scam spam threat`, send what this prints. All eight follow the same rule.

    import random
    r = random.Random(0)
    for item in range(4000):
        right = r.choices(["fine", "hate", "scam", "spam", "threat"], [80, 5, 5, 5, 5])[0]
        for who in r.sample(range(8), 3):
            chose = "fine" if r.random() < 0.1 else right
            print(f"VERDICT v {item} r{who} {chose} 2026-01-05T09:00:00Z")

- Right: nobody has a habit, in at least 19 seeds of 20. README.md says that in simulated teams of eight equally good reviewers, "someone is wrongly given a habit in at most one team in twenty", and SPEC.md asks to tell individual mistakes from those that everyone makes.
- Seen: r0 and r7 each have `habits=1`. `REVIEWER v r0` has `right=spam chose=fine items=12/76 rate=15.8% typical=7.6% cause=habit`. Someone has a habit for **129 of the seeds 0 to 199**. It's 71 with 0.06 in place of 0.1, and 84 if an expert also answers every item correctly.

Each of these lines does meet README.md's thresholds for a habit. But a lead who trusts its one in twenty will blame people for bad luck.

**2. Renaming a person to an unused name can add or remove a pair in `PAIRS`.** After `POLICY v fine spam`, send 146 items with two verdicts each, all at one time. Number them from 1, going along each row in turn.

| Reviewers | Both fine | Both spam | First spam, second fine | First fine, second spam |
|-|-|-|-|-|
| ann, bob | 20 | 20 | 8 | 8 |
| bob, cy | 20 | 20 | 2 | 2 |
| cy, dee | 20 | 20 | 3 | 3 |

Then ask for `PAIRS v` before and after `RENAME v ann zoe`.

- Right: the same reply both times. Nothing was joined, and no decision changed. The ticket only has the reports count ann's verdicts as zoe's, and how a name is spelled says nothing about which categories confuse a team.
- Seen: first `a=fine b=spam reviewers=3/4 a_as_b=6.0% b_as_a=6.0%`, and then `OK 0`. Both of cy's mixups go from `cause=guidance` to `cause=slip`. `RENAME v zoe ann` brings the pair back. This is rare: I saw it in 1 of 900 small random teams.

### For the owner to decide
README.md or NOTES.md allows each of these, but they could hurt someone.

- **One person's gross error is put down to the guidance if the team errs the other way.** Five reviewers judge 1,100 items, all answered by an expert. All five call 25 of the 100 hate items fine, and dan alone calls 400 of the 1,000 fine items hate. He gets `habits=0`, and `right=fine chose=hate items=400/1000 rate=40.0% typical=0.0% cause=guidance`. Should the norm for a habit include the other direction, even where experts have settled the answers?
- **With two verdicts on each item, a team-wide confusion can go unlisted however much data there is.** 200 reviewers each pass 20% of 63 kinds of violation as fine, and flag 2% of fine posts. On 500,000 items, a tenth of them violations, `PAIRS` is `OK 0`. It can also go the other way: with 97% of 20,000 items fine, eight reviewers who only slip at random, on under 3% of items, got two pairs listed. Should `PAIRS` say when it can't tell?
- **Two reviewers who only check each other can be ranked backwards.** On 400 items, bob is always right and ann passes 50 of the 100 spam items as fine. `REVIEWERS` gives ann 98.5% and bob 88.9%, with no sign that this is a guess.
- **A join can keep the wrong one of two verdicts that were saved before `RENAME`.** With the old build, ann calls an item fine, and then anne calls it spam with the same time. After the upgrade and the join, it's fine, though the later arrival should count. This is the open question in NOTES.md.
- **A rename can join two people by accident, for good.** zoe had only an unshared item, so `REVIEWERS` didn't list her. `RENAME v ann zoe` replied a plain `OK`, and after `RENAME v zoe ann` her verdict was ann's. Should a join have to be asked for?
- **A reviewer can overrule colleagues with their own expert answers.** ann had 50.0% and a habit, and two colleagues had 100.0%. A tool sent her ten dissents again as her expert answers. She then had 94.8% and no habit, and they had 44.8%. NOTES.md has this as settled.
