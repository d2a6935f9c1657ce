test rank_of {
  0, 10                      => 1
  50, 1                      => 1
  50, 10                     => 5
  50, 11                     => 6
  99, 100                    => 99
  99, 101                    => 100
  99.9, 1000                 => 999
  99.9999, 1_000_000         => 999_999
  100, 7                     => 7
  100, 0x7fff_ffff_ffff_ffff => 0x7fff_ffff_ffff_ffff
}

test "a range is certainly over a limit only when all of it is" {
  range = Range { low: 10, high: 20 }
  expect range.verdict(9) == :certainly_over
  expect range.verdict(10) == :possibly_over
  expect range.verdict(19) == :possibly_over
  expect range.verdict(20) == :not_over
}

test "a range of one value prints as that value" {
  expect "{Range { low: 7, high: 7 }}" == "7"
  expect "{Range { low: -2, high: 7 }}" == "-2 to 7"
}
