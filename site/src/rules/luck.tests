fn judge(a: Size, m: GroupSize, b: Size, n: GroupSize) -> Difference {
  between_versions(Share { won: a, size: m }, Share { won: b, size: n })
}

expect judge(5, 40, 12, 40) == :could_be_luck and judge(5, 40, 13, 40) == :more_won
expect judge(72, 100, 10, 20) == :could_be_luck and judge(74, 100, 10, 20) == :fewer_won
expect judge(0, 40, 0, 40) == :could_be_luck and judge(100, 100, 20, 20) == :could_be_luck
expect judge(0, 100, 100, 100) == :more_won

// It's the shares that count, and not the numbers who won.
expect judge(30, 100, 15, 20) == :more_won

// These differ by 0.24, and twice the root of 0.4 × 0.6 × 0.06 is just that.
expect judge(4, 20, 44, 100) == :could_be_luck and judge(4, 20, 45, 100) == :more_won

// The rule as it's worded. A gap that's within rounding of the limit is equal to it.
fn by_the_words(a: F64, m: F64, b: F64, n: F64) -> Difference {
  p = (a + b) / (m + n)
  limit = 2.0 * (p * (1.0 - p) * (1.0 / m + 1.0 / n)).sqrt()
  if (a / m - b / n).abs() <= limit + 1e-12 { return :could_be_luck }
  if b / n > a / m { :more_won } else { :fewer_won }
}

fn expect_the_worded_rule(m: GroupSize, n: GroupSize) {
  for a in 0..=m {
    for b in 0..=n {
      expect judge(a, m, b, n) == by_the_words(F64(a), F64(m), F64(b), F64(n))
    }
  }
}

test "every pair of results in the sizes on offer is judged as the rule is worded" {
  expect_the_worded_rule(each(20, 40, 100), each(20, 40, 100))
}

test "every pair of results in groups of any size is judged as the rule is worded" (
  m: GroupSize,
  n: GroupSize,
) {
  expect_the_worded_rule(m, n)
}
