import ./samples { cloud, mixture }

fn falls_of(before: [List<Int>], after: [List<Int>]) -> List<Fall> {
  (method, first, second) = (samples.method(), samples.stored(before), samples.stored(after))
  measure(
    method,
    first,
    second,
    method.compare(first.batch(0, first.count), second.batch(0, second.count)),
  )
}

const forest = mixture(450, 30, 20)  // Its cover is 900.

test "each cover is rounded down before they're subtracted" {
  expect falls_of([forest], [mixture(200, 100, 0)]) == [900 - 666]
  expect falls_of([mixture(599, 1, 0)], [mixture(333, 167, 1)]) == [998 - 664]
  expect falls_of([mixture(500, 0, 0)], [mixture(0, 0, 500)]) == [1000]
}

test "only loss has a fall" {
  after = each(mixture(420, 60, 20), mixture(500, 0, 0), mixture(0, 0, 0), copy cloud)
  expect falls_of([forest], [after]) == [0]
}

test "each pixel has its own fall, in any batch" {
  count = 3 * batch_size + 5
  leaves = List.filled_by(count, at => if at % 5 == 0 { 450 } else { at % 397 })
  after = leaves.map(share => mixture(share, 500 - share, 0))
  expect falls_of(List.filled(count, forest), after) == leaves.map(share => Fall(900 - 2 * share))
}
