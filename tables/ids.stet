// Hands out the slots of a fixed table, each under an id that's never used again. An id's low bits
// are its slot, and its high bits count how often that slot has been used.

must not panic

import ./queues { Capacity, Queues }

pub type Id = Int where it > 0

// An entry is the id of a slot that's in use, or else its next id negated. The table is padded to a
// power of two, so that finding a slot takes a mask and not a division.
pub type Ids { entries: List<Int>, free: Queues } where entries.size > 0
  claim @free.owner_count() == 1 and @free.item_count <= @entries.size
  claim is_numbered(@entries, @free)

pub fn Ids.new(capacity: Capacity) -> Ids {
  claim result.capacity() == capacity
  claim every slot in 0..capacity { not result.is_used(slot) }

  var size = 1
  while size < capacity {
    invariant is_power_of_two(size)

    size *= 2
  }

  var free = Queues.new(1, capacity)
  for slot in 0..capacity { free.push(0, u32(slot)) }

  Ids { entries: List.filled_by(size, slot => -(size + slot)), free }
}

pub fn Ids.capacity(self) -> u32 { @free.item_count }
pub fn Ids.padded_size(self) -> Size { @entries.size }

pub fn Ids.is_full(self) -> Bool { @free.first(0) is none }

// Takes the slot that has been free for longest.
pub fn Ids.allocate(edit self) -> u32? {
  claim (result is none) == (old self).is_full()
  claim if result is some(slot) {
    slot < @capacity()
      and @is_used(slot)
      and not (old self).is_used(slot)
      and @differs_only_at(old self, slot)
  } else {
    identical(self, old self)
  }

  slot = try @free.pop(0)
  @entries[slot] = -@entries[slot]
  slot
}

pub fn Ids.release(edit self, slot: u32) {
  proved require @is_used(slot)
  claim not @is_used(slot) and @differs_only_at(old self, slot)

  // A slot that has run out of ids is retired, since starting over would revive the old ones.
  next = @id_at(slot).checked_add(@entries.size) else {
    @entries[slot] = 0
    return
  }

  proof next_id_has_same_slot(@entries[slot], @entries.size)
  @entries[slot] = -next
  @free.push(0, slot)
}

pub fn Ids.id_at(self, slot: u32) -> Id {
  proved require @is_used(slot)
  claim @find(result) == slot

  @entries[slot]
}

pub fn Ids.find(self, id: Id) -> u32? {
  claim if result is some(slot) { slot < @capacity() and @is_used(slot) and @entry(slot) == id }
  claim every slot in 0..@capacity() {
    if @entry(slot) == id { result == u32.of(slot) }
  }

  slot = id & (@entries.size - 1)
  if @entries[slot] == id { u32(slot) } else { none }
}

pub spec fn Ids.entry(self, slot: Int) -> Int { @entries.get(slot) else 0 }

pub spec fn Ids.is_used(self, slot: Int) -> Bool {
  0 <= slot < @entries.size and @entries[slot] > 0
}

spec fn Ids.differs_only_at(self, before: Ids, slot: Int) -> Bool {
  @capacity() == before.capacity()
    and @padded_size() == before.padded_size()
    and every other in 0..@entries.size {
      other == slot or @entries[other] == before.entries[other]
    }
}

spec fn is_power_of_two(size: Int) -> Bool { 0 < size <= 1 << 31 and size & (size - 1) == 0 }

proof fn next_id_has_same_slot(id: Id, size: Size) {
  require is_power_of_two(size) and id + size <= Int.max_value()
  claim (id + size) & (size - 1) == id & (size - 1) by bits
}

// Each id, whether in use or still to come, names its own slot, and only free slots are queued.
spec fn is_numbered(entries: [Int], free: Queues) -> Bool {
  opaque

  is_power_of_two(entries.size)
    and (every slot, entry in entries {
      entry == 0 or (entry > Int.min_value() and max(entry, -entry) & (entries.size - 1) == slot)
    })
    and (every slot, entry in entries {
      if entry > 0 { slot < free.item_count }
    })
    and every slot, entry in entries {
      if slot < free.item_count and free.owner_of(slot) is not none { entry < 0 }
    }
}
