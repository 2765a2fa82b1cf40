test "the chance is the share of all possible draws that have that many mistakes" {
  (all_made, seen) = (each(0..=8), each(0..=8))

  // Each bit is one of eight verdicts, and the lowest are the mistakes.
  draws = List.filled_by(256, bits => u8(bits)).filter(draw => draw.count_ones() == seen)
  counts = draws.map(draw => (Int(draw) % (1 << all_made)).count_ones())
  for made in Set.of(counts) {
    share = F64(counts.count(it => it >= made)) / F64(counts.size)
    expect (chance_of_at_least(made, seen, all_made, 8) - share).abs() < 1e-9
  }
}

test "a million verdicts neither overflow nor underflow" {
  expect 0.5 < chance_of_at_least(250_000, 500_000, 500_000, 1_000_000) < 0.502
  expect chance_of_at_least(5, 500_000, 400_000, 1_000_000) > 0.999
}
