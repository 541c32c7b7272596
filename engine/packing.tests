const numbers = [0, 1, 2, 3, 4, 5, 6, 7, 8, 9, 10, 11, 12, 13, 14, 15]

test "the chosen lanes land in order after those that are kept, and then wrap around" (
  chosen: Lanes,
  start: Lane,
) {
  expected = List.filled(start, -1) + numbers.filter(lane => ((chosen >> lane) & 1) == 1)
  packing = Packing.of(chosen, start)
  var first = [-1; lanes], second = [-1; lanes]
  packing.apply(numbers, edit first)
  packing.rest().apply(numbers, edit second)
  expect concat_rows(first, second)[..expected.size] == expected[..]
}

fn concat_rows(first: [Int], second: [Int]) -> List<Int> { first + second }

test "a set's lanes are visited from the lowest up" (set: Lanes) {
  var visited = List<Int>()
  each_lane(set, lane => visited.push(lane))
  expect visited.is_sorted() and visited.size == set.count_ones()
  expect lanes_where(lane => visited.has(lane)) == set
}
