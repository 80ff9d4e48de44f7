// What proofs remember about each slot, bucket or branch. Nothing here is compiled.

// It has an item for every u32, so that a proof never has to show that an id is in range.
pub spec type Table<T: Exact> { pub readonly items: List<T> } where items.size == 1 << 32

pub spec fn Table.of(item_for: fn(u32) -> T) -> Table<T> {
  claim every id: u32 { result.at(id) == item_for(id) }

  Table { items: range_list(0, 1 << 32).map(id => item_for(u32(id))) }
}

pub spec fn Table.filled(item: T) -> Table<T> {
  opaque

  claim every id: u32 { result.at(id) == item }

  Table.of(_ => item)
}

pub spec fn Table.at(self, id: u32) -> T { @items[id] }

pub spec fn Table.set(self, id: u32, item: T) -> Table<T> {
  Table { items: @items.with_item_at(id, item) }
}

pub spec fn Table.swapped(self, a: u32, b: u32) -> Table<T> { @set(a, @at(b)).set(b, @at(a)) }

pub proof fn same_items<T: Exact>(a: Table<T>, b: Table<T>) {
  require every id: u32 { a.at(id) == b.at(id) }

  claim a == b
}
