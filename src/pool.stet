// A list whose items keep their positions, and whose released positions are used again.

pub type Pool<T: Plain> { pub readonly items: List<T>, vacant: List<u32> }

pub fn Pool.new() -> Pool<T> { Pool { items: [], vacant: [] } }

// Stores an item, and returns its position.
pub fn Pool.add(edit self, item: T) -> u32 {
  position = @reuse() else return @extend(item)
  @items[position] = item
  position
}

// Returns a released position, if there is one. It still has the item that was left there.
pub inline fn Pool.reuse(edit self) -> u32? { @vacant.pop() }

// Stores an item at a position that has never been used.
pub inline fn Pool.extend(edit self, item: T) -> u32 {
  position = u32.of(@items.size) else panic("a pool holds at most 2^32 items")
  @items.push(item)
  position
}

pub inline fn Pool.at(self, position: u32) -> edit T {
  @items.get(position) else panic("a position comes from this pool")
}

// Returns the item that was there. The caller mustn't use the position until `add` gives it again.
pub fn Pool.release(edit self, position: u32) -> T {
  @vacant.push(position)
  @items[position]
}
