// The nodes that are waiting to be looked at, each at most once.
//
// A look at a node reads all of its links, so nodes with few links go first. A hub then waits until
// its small neighbors have settled, and isn't read again after each of their moves. Nodes of about
// the same size take turns.
//
// A node that's woken also waits for a look at its whole piece. That may read `reach` links, so it
// comes after the nodes of about that size or less, and before the hubs.
//
// A hub can be drawn to a small group, which then breaks up, and so on to the next of thousands. So
// a hub that keeps moving stops waking its neighbors. It's then still in such a group when the
// round ends, the joins bring all of the others to it, and they break up together in the next
// round.

// A node with at least this many links is a hub. The others share a queue, which keeps most graphs
// in their memory order.
const hub_links = 32
const queue_count = 64

// How far the moves of one round may go.
pub data Effort {
  // The most nodes and links that a look at a piece may read.
  reach: Size,
  // How many of a hub's moves wake its neighbors.
  patience: Size,
}

type Rank = u8 where it < queue_count
data Entry { rank: Rank, is_hub: Bool, is_in_reach: Bool, is_queued: Bool }

// A look at a node, or at the piece that it's in.
pub data Job { node: Size, is_for_piece: Bool = false }

pub type Worklist {
  queues: List<Deque<Size>>,
  entries: List<Entry>,
  pieces: Set<Size>,
  piece_rank: Rank,
  // How often each hub has moved, up to `patience`.
  hub_moves: Map<Size, Size>,
  patience: Size,
}
  claim every node in @pieces { node < @entries.size }
  claim @queues.size == queue_count
  claim every queue in @queues {
    every node in queue { node < @entries.size }
  }
  claim every node, entry in @entries {
    if entry.is_queued { @queues[entry.rank].items().has(node) }
  }

fn rank_of(link_count: Size) -> Rank { u8((link_count / hub_links).bit_width()) }

// Every node starts out waiting, and no piece does.
pub fn Worklist.new(link_counts: [Size], effort: Effort) -> Worklist {
  claim never panics
  claim result.node_count() == link_counts.size and not result.has_pieces()
  claim every node in 0..link_counts.size { result.has(node) }

  entries = link_counts.map(count => {
    Entry {
      rank: rank_of(count),
      is_hub: count >= hub_links,
      is_in_reach: count < effort.reach,
      is_queued: false,
    }
  })

  var waiting = Worklist {
    queues: List.filled(queue_count, Deque<Size>()),
    entries,
    pieces: Set(),
    piece_rank: rank_of(effort.reach),
    hub_moves: Map(),
    patience: effort.patience,
  }

  for node in 0..link_counts.size { waiting.add(node) }
  waiting
}

fn Worklist.add(edit self, node: Size) {
  proved require node < @node_count()
  claim never panics
  claim @node_count() == (old self).node_count()
  claim @has_pieces() == (old self).has_pieces()
  claim every other: Int { @has(other) == (other == node or (old self).has(other)) }

  if @entries[node].is_queued { return }
  @entries[node].is_queued = true
  @queues[@entries[node].rank].push_back(node)
}

// Whether this is a hub that has used up its patience.
pub fn Worklist.is_restless(self, node: Size) -> Bool {
  @entries[node].is_hub and (@hub_moves.get(node) else 0) >= @patience
}

pub fn Worklist.count_move(edit self, node: Size) {
  proved require node < @node_count(), not @is_restless(node)
  claim never panics
  claim @node_count() == (old self).node_count()

  if @entries[node].is_hub { @hub_moves.get_or_insert(node, 0) += 1 }
}

// Something next to this node has moved.
pub fn Worklist.wake(edit self, node: Size) {
  proved require node < @node_count()
  claim never panics
  claim @node_count() == (old self).node_count()

  @add(node)
  if @entries[node].is_in_reach { @pieces.add(node) }
}

// One look at a piece does for all of its nodes.
pub fn Worklist.drop_pieces(edit self, nodes: [Size]) {
  claim never panics
  claim @node_count() == (old self).node_count() and @count() <= (old self).count()
  claim every node: Int { @has(node) == (old self).has(node) }

  for node in nodes { @pieces.swap_remove(node) }
}

pub fn Worklist.next(edit self) -> Job? {
  claim never panics
  claim if result is some(job) { job.node < @node_count() }
  claim @node_count() == (old self).node_count()
  claim every other: Int {
    is_taken = result is some(job) and job.node == other and not job.is_for_piece
    @has(other) == ((old self).has(other) and not is_taken)
  }

  claim if @has_pieces() or result?.is_for_piece == true { (old self).has_pieces() }
  claim if result is not none { @count() < (old self).count() }
  claim if result is none {
    every other: Int { not @has(other) }
  }

  first = @queues.find_where(queue => not queue.is_empty())
  if first is some(rank) and (rank <= @piece_rank or @pieces.is_empty()) {
    node = try @queues[rank].pop_front()
    @entries[node].is_queued = false
    return Job { node }
  }

  if @pieces.is_empty() { return none }
  node = @pieces.key_at(@pieces.size - 1)
  @pieces.swap_remove(node)
  Job { node, is_for_piece: true }
}

pub spec fn Worklist.has_pieces(self) -> Bool { @pieces.size > 0 }

pub spec fn Worklist.node_count(self) -> Int { @entries.size }

pub spec fn Worklist.count(self) -> Int {
  claim result >= 0

  @queues.sum(queue => queue.size) + @pieces.size
}

pub spec fn Worklist.has(self, node: Int) -> Bool { @entries.get(node)?.is_queued == true }
