// A family of queues that share one fixed set of items, like a kernel's intrusive lists. Owners and
// items are both numbered from 0, and an item is in at most one queue. Every operation takes
// constant time, and only `new` allocates.

// Links are 32 bits wide, and have to reach both the items and the owners.
pub type Capacity = Int where 1 <= it <= 1 << 31

type Link { previous: u32, next: u32 }

// Each queue is a ring through its owner's link, which comes after all of the items' links. An
// item that's in no queue is a ring by itself, so removal needs no special cases.
pub type Queues { item_count: u32, links: List<Link> }

pub fn Queues.new(owners: Capacity, items: Capacity) -> Queues {
  links = List.filled_by(items + owners, at => Link { previous: u32(at), next: u32(at) })
  Queues { item_count: u32(items), links }
}

pub fn Queues.is_queued(self, item: u32) -> Bool { @links[item].next != item }

pub fn Queues.first(self, owner: u32) -> u32? { @after(@item_count + owner) }

// Returns the item that follows this one, which has to be queued.
pub fn Queues.after(self, item: u32) -> u32? {
  next = @links[item].next
  if next < @item_count { next } else { none }
}

// Adds an item at the back. One that's already queued keeps its place.
pub fn Queues.push(edit self, owner: u32, item: u32) {
  if @is_queued(item) { return }
  head = @item_count + owner
  last = @links[head].previous
  @links[item] = Link { previous: last, next: head }
  @links[last].next = item
  @links[head].previous = item
}

// Takes an item out of whichever queue it's in, if any.
pub fn Queues.remove(edit self, item: u32) {
  Link { previous, next } = @links[item]
  @links[previous].next = next
  @links[next].previous = previous
  @links[item] = Link { previous: item, next: item }
}

pub fn Queues.pop(edit self, owner: u32) -> u32? {
  item = try @first(owner)
  @remove(item)
  item
}
