// One core's tables for the groups that it has met lately.
//
// There's room for only so many, so that a dump with a great many groups doesn't take a great deal
// of memory. A group without a table is just slower.
pub const capacity = 8

// A table is dropped when this many batches in a row haven't used it.
pub const max_idle_batches = 32

pub type Shelf<T> { pub readonly entries: List<Entry<T>> = [] }

pub type Entry<T> { pub readonly salt: u64, idle_batches: Int, pub readonly table: T }

pub fn Shelf.new<T>() -> Shelf<T> { Shelf {} }

// Returns none if the group has no table, and there's no room for one.
pub fn Shelf.table_for<T>(edit self, salt: u64, make: fn() -> T) -> edit T? {
  index = @entries.find_where(entry => entry.salt == salt) else @entries.size
  if index == capacity { return none }
  if index == @entries.size {
    @entries.push(Entry { salt, idle_batches: 0, table: make() })
  }

  @entries[index].idle_batches = 0
  @entries[index].table
}

pub fn Shelf.end_batch<T>(edit self) {
  @entries.retain(entry => entry.idle_batches < max_idle_batches)
  for edit entry in @entries { entry.idle_batches += 1 }
}
