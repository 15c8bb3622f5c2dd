test "an id finds nothing once its slot is reused" {
  var (ids, _) = Ids.pair(1, 1)
  expect ids.allocate() == 0
  first = ids.id_at(0)
  ids.release(0)
  expect ids.find(first) is none
  expect ids.allocate() == 0
  expect ids.find(first) is none and ids.find(ids.id_at(0)) == 0
}

test "only the ids that were handed out are found" (id: Id) {
  var (ids, _) = Ids.pair(3, 3)
  expect [ids.allocate(), ids.allocate(), ids.allocate(), ids.allocate()] == [0, 1, 2, none]
  expect ids.is_full()
  ids.release(1)
  expect (ids.find(id) is not none) == (id == ids.id_at(0) or id == ids.id_at(2))
}

test "a slot that has used its last id is retired" {
  var (ids, _) = Ids.pair(1, 1)
  ids.entries[0] = -Int.max_value()
  expect ids.allocate() == 0
  ids.release(0)
  expect ids.allocate() is none and ids.find(Int.max_value()) is none
}

test "a small table skips only the other's blocks, so a large one doesn't make it run out" {
  var (_, ids) = Ids.pair(4, 1), used = List<Int>()
  for _ in 0..9 {
    expect ids.allocate() == 0
    used.push(ids.id_at(0))
    ids.release(0)
  }

  expect used == [8, 9, 10, 11, 16, 17, 18, 19, 24]
}
