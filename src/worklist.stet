// The nodes that are waiting to be looked at, each at most once.
//
// A look at a node reads all of its links, so nodes with few links go first. A hub then waits until
// its small neighbors have settled, and isn't read again after each of their moves. Nodes of about
// the same size take turns.

// Nodes with fewer links than this share a queue, which keeps most graphs in their memory order.
const few_links = 32
const queue_count = 64

type Rank = u8 where it < queue_count
data Entry { rank: Rank, is_queued: Bool }

pub type Worklist { queues: List<Deque<Size>>, entries: List<Entry> }
  claim @queues.size == queue_count
  claim every queue in @queues {
    every node in queue { node < @entries.size }
  }
  claim every node, entry in @entries {
    if entry.is_queued { @queues[entry.rank].items().has(node) }
  }

// Every node starts out waiting.
pub fn Worklist.new(link_counts: [Size]) -> Worklist {
  claim never panics
  claim result.node_count() == link_counts.size
  claim every node in 0..link_counts.size { result.has(node) }

  entries = link_counts.map(count => {
    Entry { rank: u8((count / few_links).bit_width()), is_queued: false }
  })

  var waiting = Worklist { queues: List.filled(queue_count, Deque<Size>()), entries }
  for node in 0..link_counts.size { waiting.add(node) }
  waiting
}

pub fn Worklist.add(edit self, node: Size) {
  proved require node < @node_count()
  claim never panics
  claim @node_count() == (old self).node_count()
  claim every other: Int { @has(other) == (other == node or (old self).has(other)) }

  if @entries[node].is_queued { return }
  @entries[node].is_queued = true
  @queues[@entries[node].rank].push_back(node)
}

pub fn Worklist.next(edit self) -> Size? {
  claim never panics
  claim if result is some(node) { node < @node_count() }
  claim @node_count() == (old self).node_count()
  claim every other: Int { @has(other) == (result != other and (old self).has(other)) }
  claim if result is not none { @count() < (old self).count() }
  claim if result is none {
    every other: Int { not @has(other) }
  }

  rank = try @queues.find_where(queue => not queue.is_empty())
  node = try @queues[rank].pop_front()
  @entries[node].is_queued = false
  node
}

pub spec fn Worklist.node_count(self) -> Int { @entries.size }

pub spec fn Worklist.count(self) -> Int {
  claim result >= 0

  @queues.sum(queue => queue.size)
}

pub spec fn Worklist.has(self, node: Int) -> Bool { @entries.get(node)?.is_queued == true }
