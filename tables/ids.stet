// Hands out the slots of a fixed table, each under an id that's never used again. An id's low bits
// are its slot, and its high bits grow each time that slot is used. Tables come in pairs, which
// take alternate blocks of numbers, so that an id of one is never an id of the other.

must not panic

import ./queues { Capacity, Queues }

pub type Id = Int where it > 0

// An entry is the id of a slot that's in use, or else its next id negated. The table is padded to a
// power of two, so that finding a slot takes a mask and not a division.
pub type Ids { entries: List<Int>, free: Queues, share: Share } where entries.size > 0
  claim @free.owner_count() == 1 and @free.item_count <= @entries.size < 2 * @free.item_count
  claim is_numbered(@entries, @free) and is_within(@entries, @share)

// Every other block of numbers. A block is as long as the larger table of the pair.
type Share { block_size: Size, is_odd: Bool }

pub fn Ids.pair(first: Capacity, second: Capacity) -> (Ids, Ids) {
  claim result.0.is_fresh(first) and result.1.is_fresh(second) and result.0.is_paired_with(result.1)

  (first_size, second_size) = (padded(first), padded(second))
  block_size = max(first_size, second_size)
  (
    Ids.new(first, first_size, Share { block_size, is_odd: true }),
    Ids.new(second, second_size, Share { block_size, is_odd: false }),
  )
}

fn Ids.new(capacity: Capacity, size: Size, share: Share) -> Ids {
  proved require capacity <= size < 2 * capacity and share.suits(size)
  claim result.is_fresh(capacity) and result.padded_size() == size and result.share == share

  var free = Queues.new(1, capacity)
  for slot in 0..capacity { free.push(0, u32(slot)) }

  start = if share.is_odd { share.block_size } else { 2 * share.block_size }
  Ids { entries: List.filled_by(size, slot => -(start + slot)), free, share }
}

fn padded(capacity: Capacity) -> Size {
  claim is_power_of_two(result) and capacity <= result < 2 * capacity

  var size = 1
  while size < capacity { size *= 2 }

  size
}

pub fn Ids.capacity(self) -> u32 { @free.item_count }
pub fn Ids.padded_size(self) -> Size { @entries.size }

pub fn Ids.is_full(self) -> Bool { @free.first(0) is none }

// Takes the slot that has been free for longest.
pub fn Ids.allocate(edit self) -> u32? {
  claim (result is none) == (old self).is_full()
  claim if result is some(slot) {
    slot < @capacity()
      and @is_used(slot)
      and not (old self).is_used(slot)
      and @differs_only_at(old self, slot)
  } else {
    identical(self, old self)
  }

  slot = try @free.pop(0)
  @entries[slot] = -@entries[slot]
  slot
}

pub fn Ids.release(edit self, slot: u32) {
  proved require @is_used(slot)
  claim not @is_used(slot) and @differs_only_at(old self, slot)

  // A slot that has run out of ids is retired, since starting over would revive the old ones.
  id = @id_at(slot)
  next = id.checked_add(@share.step_from(id, @entries.size)) else {
    @entries[slot] = 0
    return
  }

  @entries[slot] = -next
  @free.push(0, slot)
}

// How far it is to the next id for the same slot. At a block's end, that skips the other table's.
fn Share.step_from(self, id: Id, size: Size) -> Size {
  proved require @suits(size)
  claim result > 0
  claim if id + result <= Int.max_value() {
    (id + result) & (size - 1) == id & (size - 1) and @has(id + result) == @has(id)
  } by bits

  if (id & (@block_size - 1)) + size < @block_size { size } else { size + @block_size }
}

pub fn Ids.id_at(self, slot: u32) -> Id {
  proved require @is_used(slot)
  claim @find(result) == slot

  @entries[slot]
}

pub fn Ids.find(self, id: Id) -> u32? {
  claim if result is some(slot) { slot < @capacity() and @is_used(slot) and @entry(slot) == id }
  claim every slot in 0..@capacity() {
    if @entry(slot) == id { result == u32.of(slot) }
  }

  slot = id & (@entries.size - 1)
  if @entries[slot] == id { u32(slot) } else { none }
}

pub spec fn Ids.entry(self, slot: Int) -> Int { @entries.get(slot) else 0 }

pub spec fn Ids.is_used(self, slot: Int) -> Bool {
  0 <= slot < @entries.size and @entries[slot] > 0
}

spec fn Ids.is_fresh(self, capacity: Int) -> Bool {
  @capacity() == capacity and every slot in 0..capacity { not @is_used(slot) }
}

pub spec fn Ids.is_paired_with(self, second: Ids) -> Bool {
  @share.block_size == second.share.block_size == max(@entries.size, second.entries.size)
    and @share.is_odd
    and not second.share.is_odd
}

// In two pairs with the same capacities, one's first table and the other's second share no id.
pub proof fn pairs_share_no_id(one: (Ids, Ids), other: (Ids, Ids), id: Id) {
  require one.0.is_paired_with(one.1) and other.0.is_paired_with(other.1)
  require one.0.capacity() == other.0.capacity() and one.1.capacity() == other.1.capacity()
  claim one.0.find(id) is none or other.1.find(id) is none

  near_powers_are_equal(one.0.entries.size, other.0.entries.size)
  near_powers_are_equal(one.1.entries.size, other.1.entries.size)
}

spec fn Ids.differs_only_at(self, before: Ids, slot: Int) -> Bool {
  @capacity() == before.capacity()
    and @share == before.share
    and @padded_size() == before.padded_size()
    and every other in 0..@entries.size {
      other == slot or @entries[other] == before.entries[other]
    }
}

spec fn is_power_of_two(size: Int) -> Bool { 0 < size <= 1 << 31 and size & (size - 1) == 0 }

spec fn Share.has(self, id: Int) -> Bool {
  0 < id <= Int.max_value() and (id & @block_size != 0) == @is_odd
}

spec fn Share.suits(self, size: Int) -> Bool {
  is_power_of_two(size) and is_power_of_two(@block_size) and size <= @block_size
}

proof fn near_powers_are_equal(one: Size, other: Size) {
  require is_power_of_two(one) and is_power_of_two(other) and one < 2 * other and other < 2 * one
  claim one == other by bits
}

// Each id, whether in use or still to come, is in the table's own blocks.
spec fn is_within(entries: [Int], share: Share) -> Bool {
  opaque

  share.suits(entries.size)
    and every entry in entries { entry == 0 or share.has(max(entry, -entry)) }
}

// Each id, whether in use or still to come, names its own slot, and only free slots are queued.
spec fn is_numbered(entries: [Int], free: Queues) -> Bool {
  opaque

  is_power_of_two(entries.size)
    and (every slot, entry in entries {
      entry == 0 or (entry > Int.min_value() and max(entry, -entry) & (entries.size - 1) == slot)
    })
    and (every slot, entry in entries {
      if entry > 0 { slot < free.item_count }
    })
    and every slot, entry in entries {
      if slot < free.item_count and free.owner_of(slot) is not none { entry < 0 }
    }
}
