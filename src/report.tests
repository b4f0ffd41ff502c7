import ./fixtures { court }

// Long division to two places. The second decides whether the first goes up.
fn to_a_tenth(numerator: Int, denominator: Int) -> Text {
  hundredths = 100 * numerator / denominator
  tenths = hundredths / 10 + if hundredths % 10 >= 5 { 1 } else { 0 }
  "{tenths / 10}.{tenths % 10}"
}

fn modeled_rate(rate: Rate) -> Text {
  "{rate.complained} of {rate.served} ({to_a_tenth(100 * rate.complained, rate.served)}%)"
}

fn expect_exact(built: Estate, own: Rate, similar: Rate) {
  ratio = to_a_tenth(own.complained * similar.served, own.served * similar.complained)
  cells = rate_row(built, built.sources[0], Comparison { own, similar })
  expect cells[3..].join(", ") == "{modeled_rate(own)}, {modeled_rate(similar)}, {ratio}x"
}

// Every odd number out of 2,000 is an exact half as a rate, and as a ratio to 1 in 100.
test "every exact half of a tenth is rounded up, in a rate and in a ratio" {
  built = court()
  for complained in 0..=2000 {
    expect_exact(built, Rate { complained, served: 2000 }, Rate { complained: 1, served: 100 })
  }
}

test "rates and ratios are printed to the nearest tenth" (own: (u16, u16), similar: (u16, u16)) {
  expect_exact(
    court(),
    Rate { complained: own.0, served: 1 + Int(own.0) + own.1 },
    Rate { complained: 1 + Int(similar.0), served: 1 + Int(similar.0) + similar.1 },
  )
}
