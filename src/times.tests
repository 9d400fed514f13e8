test "times are rounded to the nearest sample" {
  expect to_samples(20ms, 44_100) == 882
  expect to_samples(10us, 48_000) == 0 and to_samples(11us, 48_000) == 1
  expect to_samples(24h, 768_000) == 66_355_200_000
  expect to_samples(each(-1s, 24h * 365 * 30_000), 768_000) is none
}
