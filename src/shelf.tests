test "a full shelf keeps the tables that are in use, and makes room by dropping the others" {
  var shelf = Shelf<u64>.new()
  for salt in u64(0)..capacity { expect shelf.table_for(salt, () => salt) == salt }
  expect shelf.table_for(99, () => 99) is none

  for _ in 0..=max_idle_batches {
    expect shelf.table_for(3, () => 0) == 3
    shelf.end_batch()
  }

  expect shelf.table_for(99, () => 99) == 99 and shelf.entries.size == 2
}
