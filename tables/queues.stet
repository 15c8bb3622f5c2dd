// A family of queues that share one fixed set of items, like a kernel's intrusive lists. Owners and
// items are both numbered from 0, and an item is in at most one queue. Every operation takes
// constant time, and only `new` allocates.
//
// The claims describe the queues as a ticket machine would. Each item that joins a queue takes the
// next ticket, and the item with the lowest one is at the front.

must not panic

// Links are 32 bits wide, and have to reach both the items and the owners.
pub type Capacity = Int where 1 <= it <= 1 << 31

type Link { previous: u32, next: u32 }

// For each link, the ring that it's in and its ticket. A ring is named by its owner, so an item by
// itself has none. An owner's own link has ticket 0.
spec type Order { rings: List<u32?>, tickets: List<Int>, next_ticket: Int }

// Each queue is a ring through its owner's link, which comes after all of the items' links. An
// item that's in no queue is a ring by itself, so removal needs no special cases.
pub type Queues { pub readonly item_count: u32, links: List<Link>, order: ProofOnly<Order> }
  claim @item_count < @links.size <= 1 << 32
  claim @order.rings.size == @links.size and @order.tickets.size == @links.size
  claim are_rings(@item_count, @links, @order)

pub fn Queues.new(owners: Capacity, items: Capacity) -> Queues {
  claim result.has_room(owners, items)
  claim every item in 0..items { result.owner_of(item) is none }

  links = List.filled_by(items + owners, at => Link { previous: u32(at), next: u32(at) })
  order: ProofOnly<Order> = proof_only(
    Order {
      rings: range_list(0, items + owners)
        .map(at => if at < items { none } else { u32.of(at - items) }),
      tickets: range_list(0, items + owners).map(_ => 0),
      next_ticket: 1,
    }
  )

  Queues { item_count: u32(items), links, order }
}

pub fn Queues.is_queued(self, item: u32) -> Bool {
  proved require item < @item_count
  claim result == (@owner_of(item) is not none)

  @links[item].next != item
}

pub fn Queues.first(self, owner: u32) -> u32? {
  proved require owner < @owner_count()
  claim if result is some(item) {
    item < @item_count and @owner_of(item) == owner and 0 < @ticket(item) < @next_ticket()
  }

  claim every other in 0..@item_count {
    if @owner_of(other) == owner {
      result is some(item) and (other == item or @ticket(item) < @ticket(other))
    }
  }

  @item_after(@item_count + owner)
}

// Returns the item that follows this one, which has to be queued.
pub fn Queues.after(self, item: u32) -> u32? {
  proved require item < @item_count
  claim if @owner_of(item) is not none and result is some(next) {
    next < @item_count
      and @owner_of(next) == @owner_of(item)
      and @ticket(item) < @ticket(next) < @next_ticket()
  }

  claim every other in 0..@item_count {
    if @owner_of(item) is not none
        and @owner_of(other) == @owner_of(item)
        and other != item
        and @ticket(other) >= @ticket(item) {
      result is some(next) and (other == next or @ticket(next) < @ticket(other))
    }
  }

  @item_after(item)
}

fn Queues.item_after(self, link: u32) -> u32? {
  proved require link < @links.size

  next = @links[link].next
  if next < @item_count { next } else { none }
}

// Adds an item at the back. One that's already queued keeps its place.
pub fn Queues.push(edit self, owner: u32, item: u32) {
  proved require owner < @owner_count() and item < @item_count
  claim @has_room((old self).owner_count(), (old self).item_count)
  claim every other in 0..@item_count {
    if other == item and (old self).owner_of(item) is none {
      @owner_of(item) == owner and @ticket(item) == (old self).next_ticket() < @next_ticket()
    } else {
      @owner_of(other) == (old self).owner_of(other) and @ticket(other) == (old self).ticket(other)
    }
  }

  if @is_queued(item) { return }
  head = @item_count + owner
  last = @links[head].previous
  @links[item] = Link { previous: last, next: head }
  @links[last].next = item
  @links[head].previous = item
  @order = proof_only(
    Order {
      rings: @order.rings.with_item_at(item, owner),
      tickets: @order.tickets.with_item_at(item, @order.next_ticket),
      next_ticket: @order.next_ticket + 1,
    }
  )
}

// Takes an item out of whichever queue it's in, if any.
pub fn Queues.remove(edit self, item: u32) {
  proved require item < @item_count
  claim @is_without(old self, item)

  Link { previous, next } = @links[item]
  @links[previous].next = next
  @links[next].previous = previous
  @links[item] = Link { previous: item, next: item }
  @order = proof_only(Order { ..@order, rings: @order.rings.with_item_at(item, none) })
}

pub fn Queues.pop(edit self, owner: u32) -> u32? {
  proved require owner < @owner_count()
  claim result == (old self).first(owner)
  claim if result is some(item) { @is_without(old self, item) } else { identical(self, old self) }

  item = try @first(owner)
  @remove(item)
  item
}

pub spec fn Queues.owner_count(self) -> Int { @links.size - @item_count }

pub spec fn Queues.has_room(self, owners: Int, items: Int) -> Bool {
  @owner_count() == owners and @item_count == items
}

// Whose queue an item is in.
pub spec fn Queues.owner_of(self, item: Int) -> u32? { try @order.rings.get(item) }
pub spec fn Queues.ticket(self, item: Int) -> Int { @order.tickets.get(item) else 0 }
pub spec fn Queues.next_ticket(self) -> Int { @order.next_ticket }

// These three are for a loop that walks a queue, and has got to `next`.
pub spec fn Queues.is_walking(self, owner: u32, next: u32?) -> Bool {
  if next is some(item) {
    item < @item_count and @owner_of(item) == owner and @ticket(item) < @next_ticket()
  } else {
    true
  }
}

pub spec fn Queues.has_passed(self, owner: u32, item: Int, next: u32?) -> Bool {
  @owner_of(item) == owner
    and if next is some(ahead) { @ticket(item) < @ticket(ahead) } else { true }
}

pub spec fn Queues.distance_left(self, next: u32?) -> Int {
  if next is some(item) { @next_ticket() - @ticket(item) } else { 0 }
}

pub spec fn Queues.is_without(self, before: Queues, item: Int) -> Bool {
  @has_room(before.owner_count(), before.item_count)
    and @order.tickets == before.order.tickets
    and @next_ticket() == before.next_ticket()
    and every other in 0..@item_count {
      @owner_of(other) == if other == item { none } else { before.owner_of(other) }
    }
}

// The links agree with each other, and lead from each ticket in a ring to the next.
spec fn are_rings(item_count: Int, links: [Link], order: Order) -> Bool {
  opaque

  Order { rings, tickets, next_ticket } = order
  0 <= item_count
    and rings.size == links.size
    and tickets.size == links.size
    and (every at in 0..links.size {
      links[at].next < links.size
        and links[at].previous < links.size
        and 0 <= tickets[at] < next_ticket
    })
    and (every at in 0..links.size {
      links[links[at].next].previous == at and links[links[at].previous].next == at
    })
    and (every at in 0..links.size { rings[links[at].next] == rings[at] })
    and (every at in 0..links.size {
      if at >= item_count {
        rings[at] == u32.of(at - item_count) and tickets[at] == 0
      } else if links[at].next == at {
        rings[at] is none
      } else {
        rings[at] is some(owner) and owner < links.size - item_count and tickets[at] > 0
      }
    })
    and (every at in 0..links.size {
      if links[at].next < item_count and rings[at] is not none {
        tickets[at] < tickets[links[at].next]
      }
    })
    and every at in 0..links.size {
      every later in 0..item_count {
        if rings[at] is not none
            and rings[at] == rings[later]
            and later != at
            and tickets[at] <= tickets[later] {
          links[at].next == later
            or (links[at].next < item_count and tickets[links[at].next] < tickets[later])
        }
      }
    }
}
