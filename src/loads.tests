import ./samples { tubes_weighing }
import ./tubes { TubeWeight }

fn is_accepted(weights: [TubeWeight], buckets: [Bucket], dummies: [Dummy] = []) -> Bool {
  Load.of(tubes_weighing(weights), Layout { buckets, dummies }) is not none
}

test "opposing buckets may differ by a gram, and no more" {
  (one, other): (Bucket, Bucket) = each((:a, :c), (:c, :a), (:b, :d), (:d, :b))
  expect is_accepted([12.0, 13.0], [one, other])
  expect not is_accepted([12.0, 13.1], [one, other])
}

test "neighbors don't balance each other" {
  expect not is_accepted([12.0, 12.0], [:a, each(:b, :d)])
}

test "a dummy adds its weight to its own bucket" {
  expect is_accepted([12.5], [:a], [Dummy { weight: 12.0, bucket: :c }])
  expect not is_accepted([12.5], [:a], [Dummy { weight: 12.0, bucket: each(:a, :b, :d) }])
}

test "a bucket has four slots, and a dummy takes one" {
  expect is_accepted([5.0, 5.0, 5.0, 5.0, 20.0], [:a, :a, :a, :a, :c])
  expect not is_accepted([5.0, 5.0, 5.0, 5.0, 5.0, 25.0], [:a, :a, :a, :a, :a, :c])

  dummy = Dummy { weight: 6.0, bucket: :a }
  expect not is_accepted([5.0, 5.0, 5.0, 5.0, 25.0], [:a, :a, :a, :a, :c], [dummy])
}

test "a load has at least one tube, and a bucket for each" {
  expect not is_accepted([], [])
  expect not is_accepted([12.0, 12.0, 12.0], [:a, :c])
}

test "recipes that differ in speed or in time don't share a load" {
  var batch = tubes_weighing([12.0, 12.0])
  batch[1].recipe = each(Recipe { rpm: 3001, seconds: 600 }, Recipe { rpm: 3000, seconds: 601 })
  expect Load.of(batch, Layout { buckets: [:a, :c], dummies: [] }) is none
}
