import ./sample { Value }

fn at(label: Str, acidity: Value, clay: Value) -> Sample {
  Sample { label, point: [acidity, clay, 0, 0] }
}

fn bucket_of(samples: [Sample]) -> Bucket {
  var bucket = Bucket.empty(block.everything)
  for sample in samples { _ = bucket.add(sample) }
  bucket
}

test "a sample is stored once, and its label may be used again" {
  var bucket = bucket_of([at("a", 1, 1)])
  expect not bucket.add(at("a", 1, 1))
  expect bucket.add(at("a", 1, 2)) and bucket.add(at("b", 1, 1))
  expect bucket.remove(Query { ranges: block.everything, label: "a" }) == 2
  expect bucket.matching(Query { ranges: block.everything }).keys() == [at("b", 1, 1)]
}

test "halves merge, and a half with a quarter doesn't" {
  whole = bucket_of([at("a", 1, 1), at("b", 5, 1), at("c", 5, 5)])
  (left, right) = whole.split(Line { axis: 0, value: 5 })
  (bottom_right, top_right) = right.split(Line { axis: 1, value: 5 })
  expect left.samples.keys() == [at("a", 1, 1)] and top_right.samples.keys() == [at("c", 5, 5)]
  expect left.merge(bottom_right) is none and top_right.merge(left) is none
  expect top_right.merge(bottom_right) == right and left.merge(right) == whole
}

test "only a bucket that's over its capacity and can be divided has to split" {
  expect not bucket_of([at("a", 1, 1), at("b", 1, 2)]).must_split(2)
  expect bucket_of([at("a", 1, 1), at("b", 1, 1), at("c", 1, 2)]).must_split(2)
  expect not bucket_of([at("a", 1, 1), at("b", 1, 1), at("c", 1, 1)]).must_split(2)
}

test is_sparse {
  70, 100 => true
  71, 100 => false
  1, 1    => true
  2, 2    => false
}
