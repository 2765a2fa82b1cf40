import ./teams { evidence_of, OneOfThree, opinion }

type Person = r0 | r1 | r2 | eve  // Anyone may answer as an expert, and eve does nothing else.

test "the splits are those left when any one reviewer's verdicts are taken out" (
  drawn: [([OneOfThree?; 3], (Person, OneOfThree)?)],
  is_prone_reviewer: [Bool; 3],
) {
  items = drawn.map(((choices, answer)) => {
    var item = Item { expert: answer.map(((who, category)) => opinion(who.name, category)) }

    for i, choice in choices {
      if choice is some(category) { item.verdicts.push(opinion("r{i}", category)) }
    }

    item
  })

  prone: Set<Name> = Set.of([0, 1, 2].filter(i => is_prone_reviewer[i]).map(i => Name("r{i}")))
  left = ["r0", "r1", "r2"].map(absent => items.count(item => {
    var opinions = item.verdicts.filter(it => it.judge != absent)
    if not opinions.any(it => prone.has(it.judge) and it.category < 2) { return false }
    if item.expert is some(expert) { opinions.push(expert) }
    chosen = opinions.map(it => it.category)
    chosen.has(0) and chosen.has(1) and Set.of(opinions.map(it => it.judge)).size >= 2
  }))

  expect count_without_any_one(evidence_of(items), Mixup { truth: 0, chosen: 1 }, prone)
    == left.min()
}
