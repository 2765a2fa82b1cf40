# Reviews

## 2027-01-08, at ee9a43f

### What I tried
All of it was on the built server. These showed no fault:
- 240 random streams of decisions and renames, with many ties and some restarts. Each receipt matched a model of my own, and each report matched a fresh version that was sent only the surviving decisions.
- Three leads renaming at once while a tool wrote, and then a kill. Renames on data saved by the build before `RENAME`.
- Strangers, tools asking for a lead's requests, half-sent lines, odd times and numbers, and an empty version.
- A second server on the same data, data behind a link, and a file cut short. After a clean stop, the server refuses a file that has lost writes. After a kill, it logs the torn line and starts without the writes that were cut off.
- A million verdicts with up to 2,000 reviewers or 64 categories, also with joins, reports and writes at once. No report took over 7 s, and another tool's writes waited 0.1 s at most.

I also tried simulated teams whose faults are known, and compared `PAIRS` before and after a rename. Each showed a bug.

### Bugs

**1. In most teams of eight equally good reviewers who miss a tenth of the violations, someone is given a habit.** After `POLICY v fine hate scam spam threat`, send what this prints. All eight follow the same rule.

    import random
    r = random.Random(0)
    for item in range(4000):
        right = r.choices(["fine", "hate", "scam", "spam", "threat"], [80, 5, 5, 5, 5])[0]
        for who in r.sample(range(8), 3):
            chose = "fine" if r.random() < 0.1 else right
            print(f"VERDICT v {item} r{who} {chose} 2026-01-05T09:00:00Z")

- Right: nobody has a habit, in at least 19 seeds of 20. README.md says that in simulated teams of eight equally good reviewers, "someone is wrongly given a habit in at most one team in twenty", and SPEC.md asks to tell individual mistakes from those that everyone makes.
- Seen: r0 and r7 each have `habits=1`. `REVIEWER v r0` has `right=spam chose=fine items=12/76 rate=15.8% typical=7.6% cause=habit`. Someone has a habit for **129 of the seeds 0 to 199**. It's 71 with 0.06 in place of 0.1, and 84 if an expert also answers every item correctly.

Each of these lines does meet README.md's thresholds for a habit. But a lead who trusts its one in twenty will blame people for bad luck.

**2. Renaming a person to an unused name can add or remove a pair in `PAIRS`.** After `POLICY v fine spam`, send 146 items with two verdicts each, all at one time. Number them from 1, going along each row in turn.

| Reviewers | Both fine | Both spam | First spam, second fine | First fine, second spam |
|-|-|-|-|-|
| ann, bob | 20 | 20 | 8 | 8 |
| bob, cy | 20 | 20 | 2 | 2 |
| cy, dee | 20 | 20 | 3 | 3 |

Then ask for `PAIRS v` before and after `RENAME v ann zoe`.

- Right: the same reply both times. Nothing was joined, and no decision changed. The ticket only has the reports count ann's verdicts as zoe's, and how a name is spelled says nothing about which categories confuse a team.
- Seen: first `a=fine b=spam reviewers=3/4 a_as_b=6.0% b_as_a=6.0%`, and then `OK 0`. Both of cy's mixups go from `cause=guidance` to `cause=slip`. `RENAME v zoe ann` brings the pair back. This is rare: I saw it in 1 of 900 small random teams.

### For the owner to decide
README.md or NOTES.md allows each of these, but they could hurt someone.

- **One person's gross error is put down to the guidance if the team errs the other way.** Five reviewers judge 1,100 items, all answered by an expert. All five call 25 of the 100 hate items fine, and dan alone calls 400 of the 1,000 fine items hate. He gets `habits=0`, and `right=fine chose=hate items=400/1000 rate=40.0% typical=0.0% cause=guidance`. Should the norm for a habit include the other direction, even where experts have settled the answers?
- **With two verdicts on each item, a team-wide confusion can go unlisted however much data there is.** 200 reviewers each pass 20% of 63 kinds of violation as fine, and flag 2% of fine posts. On 500,000 items, a tenth of them violations, `PAIRS` is `OK 0`. It can also go the other way: with 97% of 20,000 items fine, eight reviewers who only slip at random, on under 3% of items, got two pairs listed. Should `PAIRS` say when it can't tell?
- **Two reviewers who only check each other can be ranked backwards.** On 400 items, bob is always right and ann passes 50 of the 100 spam items as fine. `REVIEWERS` gives ann 98.5% and bob 88.9%, with no sign that this is a guess.
- **A join can keep the wrong one of two verdicts that were saved before `RENAME`.** With the old build, ann calls an item fine, and then anne calls it spam with the same time. After the upgrade and the join, it's fine, though the later arrival should count. This is the open question in NOTES.md.
- **A rename can join two people by accident, for good.** zoe had only an unshared item, so `REVIEWERS` didn't list her. `RENAME v ann zoe` replied a plain `OK`, and after `RENAME v zoe ann` her verdict was ann's. Should a join have to be asked for?
- **A reviewer can overrule colleagues with their own expert answers.** ann had 50.0% and a habit, and two colleagues had 100.0%. A tool sent her ten dissents again as her expert answers. She then had 94.8% and no habit, and they had 44.8%. NOTES.md has this as settled.

## 2027-01-08, at 73d0baf

The code hasn't changed since the review above, so its findings still stand.

### What I tried
All of it was on the built server. These showed no fault:
- 20,000 good and bad lines mixed and cut into random packets, CRLF, a tool that closes its sending side early, and times in the year 0, before 1970 and on a leap second.
- Twelve leads writing and reading back at once, over more versions than the cache holds. No report was out of date.
- A stop during an analysis while three tools streamed, and a data file that couldn't grow. After a restart, there were exactly as many verdicts as had been confirmed.
- 1,000 versions, five of them with a million verdicts, and then a kill. That took 1 GB, and the restart 2 s.
- A million noisy verdicts in 64 categories, with one person giving every second opinion. The analysis took 47 s at most. Pure noise at every limit took 187 s on a busy machine, where README.md says two minutes.

I also tried 1,800 random teams in which just one reviewer ever errs, with one or two queues of posts. That never listed a pair, but showed bug 1. And I compared 900 teams, with every item answered by an expert, against README.md's rules in exact fractions. Whether the pair was listed always matched, but the causes showed bug 2.

### Bugs

**1. If a careless reviewer works in two queues, faultless colleagues can be given his habit, though they outvote him two to one.** After `POLICY v fine spam`, send what this prints. ann and bob work a queue that's 95% spam, and cy and dee one that's 95% fine. Those four are always right. zed is the third reviewer in both, and passes 30% of posts as fine without looking.

    for start, team, usual, rare in (0, "ann bob zed", "spam", "fine"), (1000, "cy dee zed", "fine", "spam"):
        for i in range(1000):
            right = usual if i < 950 else rare
            for who in team.split():
                chose = "fine" if who == "zed" and i % 10 < 3 else right
                print(f"VERDICT v {start + i} {who} {chose} 2026-01-05T09:00:00Z")

- Right: zed has 85% and the habit of calling spam fine, and nobody else has one. He's the lone dissenter on every split item, and passes 30% of the spam in each queue. SPEC.md asks for each reviewer's habits. README.md says that reviewers "needn't all get the same kinds of post", and that "careful reviewers aren't blamed for their mix of posts or for an erratic partner".
- Seen: **zed has `accuracy=97.2% habits=0`, and ann and bob each have `accuracy=75.5% habits=1`.** `REVIEWER v ann` has `right=fine chose=spam items=245/295 rate=83.1% typical=0.0% cause=habit`. All 285 spam items that zed passed in her queue have `answer=fine`. They're listed as doubts, but the ratings carry no warning, and `SUMMARY` says `settled=yes`.

Some variations:
- With 900 in place of 950, the ratings are right.
- With 980, `ITEM v 0` is 95.8% sure of zed's verdict. ann and bob keep their habits with ten times the items, or if zed passes only 10%. They also keep them after an expert has answered 30 of the split items, all in their favor.
- It happens with two verdicts on each item too. Leave out bob and dee, and ann still has the habit.

A reviewer who never erred had a habit in 210 of my 1,800 random teams, which had 3 to 8 people and often lopsided queues. 26 of those had three verdicts on each item. It didn't happen in 50 teams where zed was one of eleven in each queue.

**2. A reviewer at exactly twice the norm is sometimes not given the habit.** After `POLICY v fine spam`, the expert eve answers items 1 to 20 spam and 21 to 40 fine. ann, bob and cy judge all 40, and are right except that all three call 21 to 24 spam, bob and cy call 1 and 2 fine, and ann calls 1 to 12 fine.

- Right: ann has the habit. The norm is 10% + 20% = 30%. Her 60% is "twice as often as the norm", and is six more items, where README.md asks for five.
- Seen: `habits=0`, and `right=spam chose=fine items=12/20 rate=60.0% typical=10.0% cause=guidance`. If the same norm is made of 15% + 15% (21 to 23, and 1 to 3), her 12/20 is a habit.

This is minor. All 24 mismatches that I saw, in 4,665 mixups, were exactly on that edge.

### For the owner to decide
- **Someone who gives every second opinion, and passes everything, is rated best.** Four faultless reviewers share out 1,000 items, 200 of them spam, and zed calls all 1,000 fine. `REVIEWERS` gives zed 100.0% and the others 80.0%. A spam item is a doubt, but has `answer=fine basis=estimate confidence=100.0%`. README.md does say that a duel can't show who is wrong. Should an accuracy or a confidence that rests on duels alone say so?
