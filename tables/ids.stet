// Hands out the slots of a fixed table, each under an id that's never used again. An id's low bits
// are its slot, and its high bits count how often that slot has been used.

import ./queues { Capacity, Queues }

pub type Id = Int where it > 0

// An entry is the id of a slot that's in use, or else its next id negated. The table is padded to a
// power of two, so that finding a slot takes a mask and not a division.
pub type Ids { entries: List<Int>, free: Queues } where entries.size > 0

pub fn Ids.new(capacity: Capacity) -> Ids {
  var size = 1
  while size < capacity { size *= 2 }
  var free = Queues.new(1, capacity)
  for slot in 0..capacity { free.push(0, u32(slot)) }
  Ids { entries: List.filled_by(size, slot => -(size + slot)), free }
}

pub fn Ids.padded_size(self) -> Size { @entries.size }

pub fn Ids.is_full(self) -> Bool { @free.first(0) is none }

// Takes the slot that has been free for longest.
pub fn Ids.allocate(edit self) -> u32? {
  slot = try @free.pop(0)
  @entries[slot] = -@entries[slot]
  slot
}

pub fn Ids.release(edit self, slot: u32) {
  // A slot that has run out of ids is retired, since starting over would revive the old ones.
  next = @id_at(slot).checked_add(@entries.size) else {
    @entries[slot] = 0
    return
  }

  @entries[slot] = -next
  @free.push(0, slot)
}

// Returns the id of a slot that's in use.
pub fn Ids.id_at(self, slot: u32) -> Id { @entries[slot] }

pub fn Ids.find(self, id: Id) -> u32? {
  slot = id & (@entries.size - 1)
  if @entries[slot] == id { u32(slot) } else { none }
}
