import /test/helpers/samples

test "the tests of large arrays have every size of batch" {
  for (size, batch) in samples.batch_sizes { expect batch_size(size) == batch }
  expect batch_size(0) == samples.batch_sizes[0].1
  for power in 0..=56 {
    expect samples.batch_sizes.any(((_, batch)) => batch == batch_size(1 << power))
  }
}
