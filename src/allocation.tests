const ordinary = Request {}
const frequent = Request { is_frequent: true }

fn blocking(first: Int, last: Int) -> List<Range> { [Range { first, last }] }

test "frequent fields get the short numbers, wherever they stand" {
  expect allocate([ordinary, frequent, ordinary, frequent], Set(), []) == [16, 1, 17, 2]
}

test "shipped and blocked numbers are passed over" {
  expect allocate([frequent, ordinary], Set.of([1, 18]), blocking(2, 17)) == [19, 20]
  expect allocate([frequent, ordinary], Set.of([1, 16]), blocking(2, 3)) == [4, 17]
  expect allocate([ordinary, ordinary], Set(), blocking(16, 18_998)) == [18_999, 20_000]
}

test "a kept number wins over a written one" {
  requests = [Request { written: 20 }, Request { kept: 20, written: 3, is_frequent: true }]
  expect allocate(requests, Set.of([20]), []) == [16, 20]
}

test "a written number stays only if it's free" {
  expect allocate([frequent, Request { written: 1 }, Request { written: 1 }], Set(), [])
    == [2, 1, 16]
  written = each(0, 5, 19_000, max_number + 1)
  expect allocate([Request { written }], Set(), blocking(5, 5)) == [16]
}

test "a new frequent field leaves a long number only for a short one" {
  request = Request { written: 40, is_frequent: true }
  expect allocate([request], Set(), blocking(1, 14)) == [15]
  expect allocate([ordinary, request], Set(), blocking(1, 39)) == [41, 40]
}

test "short numbers go to ordinary fields when nothing else is left" {
  expect allocate([ordinary, frequent], Set(), blocking(3, max_number)) == [2, 1]
  expect allocate([ordinary, ordinary], Set(), blocking(1, max_number - 1)) fails OutOfNumbers {
    index: 1,
  }
}

test "the long number that a frequent field leaves is free for an ordinary one" {
  requests = [Request { written: 16, is_frequent: true }, ordinary]
  blocked = blocking(each(2, 3), 15) + blocking(17, max_number)
  expect allocate(requests, Set(), blocked) == [1, 16]
}

test "values get the lowest free numbers from 1, once the written ones are settled" {
  requests = [Request { kept: 2 }, ordinary, Request { written: 1 }, Request { written: 1 }]
  expect allocate_values(requests, Set.of([2, 3]), blocking(5, 18_999)) == [2, 4, 1, 19_000]
}

test "only the first value is given 0, and only if that's free" {
  expect allocate_values([each(ordinary, Request { written: 7 }), ordinary], Set.of([7]), [])
    == [0, 1]
  expect allocate_values([ordinary, Request { written: 0 }], Set(), []) == [1, 0]
  expect allocate_values([ordinary, ordinary], Set.of([0]), []) == [1, 2]
  expect allocate_values([ordinary, ordinary], Set(), blocking(-1, 1)) == [2, 3]
}

test "a value may be written with any int32, but is never given a negative one" {
  written = each(-2_147_483_648, -1, 19_500, 2_147_483_647)
  expect allocate_values([Request { written }], Set(), []) == [written]
  expect allocate_values([ordinary], Set(), blocking(0, 2_147_483_646)) == [2_147_483_647]
  expect allocate_values(
    [ordinary, ordinary],
    Set(),
    blocking(0, 2_147_483_646),
  ) fails OutOfNumbers { index: 1 }
}
