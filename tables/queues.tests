type Owner = u32 where it < 2
type Item = u32 where it < 4
type Step = push(Owner, Item) | remove(Item) | pop(Owner)

fn Queues.items(self, owner: u32) -> List<u32> {
  var items = List<u32>(), next = @first(owner)
  while next is some(item) {
    items.push(item)
    next = @after(item)
  }

  items
}

test "queues agree with plain lists" (steps: List<Step>) {
  var queues = Queues.new(2, 4), lists = List.filled(2, List<u32>())
  for step in steps {
    match step {
      :push(owner, item) => {
        queues.push(owner, item)
        if not lists.any(list => list.has(item)) { lists[owner].push(item) }
      }
      :remove(item) => {
        queues.remove(item)
        for edit list in lists { list.retain(other => other != item) }
      }
      :pop(owner) => {
        expect queues.pop(owner) == lists[owner].first()
        if not lists[owner].is_empty() { _ = lists[owner].remove(0) }
      }
    }

    expect [queues.items(0), queues.items(1)] == lists
    for item in u32(0)..4 {
      expect queues.is_queued(item) == lists.any(list => list.has(item))
    }
  }
}
