// Moving one question in a member's order.

// Returns `order` with `moved` just ahead of `before`. It goes last if `before` isn't there.
pub fn move(order: [Int], moved: Int, before: Int?) -> List<Int> {
  claim result.count(serial => serial == moved) == 1
  claim result.filter(serial => serial != moved) == order.filter(serial => serial != moved)
  claim if before is some(next) and next != moved and order.has(next) {
    any at in 1..result.size { result[at - 1] == moved and result[at] == next }
  } else {
    result.last() == moved
  }

  var others = order.filter(serial => serial != moved)
  others.insert(others.find_where(serial => serial == before) else others.size, moved)
  others
}

expect move([1, 2, 3], 3, 1) == [3, 1, 2]
expect move([1, 2, 3], 1, 3) == [2, 1, 3]
expect move([1, 2, 3], 1, none) == [2, 3, 1]
