test "the typical rate is the median of the reviewers who have seen enough" {
  tallies: List<Tally> = [
    Tally { made: 900, seen: 1_000 },
    Tally { made: 4, seen: 4 },
    Tally { made: 1, seen: 10 },
    Tally { made: 1, seen: 11 },
  ]

  expect typical_rate(tallies)?.to_float() == 0.1 and typical_rate(tallies[..2]) is none
  both_ways = tallies.map(one_way => BothWays { one_way, other_way: Tally { made: 0, seen: 0 } })
  expect compare(both_ways).team() == TeamRecord { compared: 3, prone: 2 }
}

test "a reviewer is prone to a pair if their rates in its two directions add up to a tenth" {
  one_way = Tally { made: 3, seen: 100 }
  expect is_prone(BothWays { one_way, other_way: Tally { made: 14, seen: 200 } })
  expect not is_prone(BothWays { one_way, other_way: Tally { made: 13, seen: 200 } })
  expect not is_prone(BothWays { one_way, other_way: Tally { made: 4, seen: 4 } })
}
