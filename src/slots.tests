const frame = Area { page: 1, left: 0, right: 51, top: 2, bottom: 5 }

fn around(notices: [Area]) -> List<(Int, Int, Int)> {
  of_area(frame, notices).map(slot => (Int(slot.row), Int(slot.left), Int(slot.right)))
}

test "each row is one slot when nothing is in the way" {
  expect around([]) == [(2, 0, 51), (3, 0, 51), (4, 0, 51)]
  expect around([Area { ..frame, page: 2 }]) == around([])
}

test "text goes on both sides of a notice, a cell away from it" {
  notice = Area { page: 1, left: 13, right: 38, top: 3, bottom: 4 }
  expect around([notice]) == [(2, 0, 51), (3, 0, 12), (3, 39, 51), (4, 0, 51)]
}

test "a sliver beside a notice stays empty" {
  notice = Area { page: 1, left: 12, right: 30, top: 0, bottom: 4 }
  expect around([notice]) == [(2, 31, 51), (3, 31, 51), (4, 0, 51)]
}

test "a frame that's covered has no slots" { expect around([frame]) == [] }
