// What's true of the ranked bids, and why taking them in order lets ids follow their masters.

part of ids

spec fn is_real(bid: Bid, earlier: [Int?], groups: [List<Size>]) -> Bool {
  bid.group < groups.size and was_held_by(earlier, groups[bid.group], bid.id)
}

spec fn has_bid(bids: [Bid], id: Int, group: Int) -> Bool {
  any bid in bids { bid.id == id and bid.group == group }
}

// The group has an overlap with each id that one of its members had.
spec fn has_overlaps(overlaps: [Overlap], earlier: [Int?], group: Int, members: [Size]) -> Bool {
  every node in members {
    if earlier.get(node) is some(some(id)) {
      any overlap in overlaps { overlap.bid.id == id and overlap.bid.group == group }
    }
  }
}

spec fn is_of(bid: Bid, node: Int, earlier: [Int?], group_of: [Size]) -> Bool {
  had_id(earlier, node, bid.id) and group_of.get(node) == bid.group
}

spec fn are_all_of(bids: [Bid], nodes: [Int], earlier: [Int?], group_of: [Size]) -> Bool {
  every bid in bids {
    any node in nodes { is_of(bid, node, earlier, group_of) }
  }
}

// The master at this position has a bid, and only masters up to it have one before that.
spec fn has_place(bids: [Bid], masters: [Int], earlier: [Int?], group_of: [Size], at: Int) -> Bool {
  0 <= at < masters.size and any place, bid in bids {
    is_of(bid, masters[at], earlier, group_of)
      and are_all_of(bids[..place + 1], masters[..at + 1], earlier, group_of)
  }
}

// The masters' bids come ahead of all others, in the order of the masters.
spec fn puts_masters_first(bids: [Bid], masters: [Int], earlier: [Int?], group_of: [Size]) -> Bool {
  every at, node in masters {
    if earlier.get(node) is some(some(_)) { has_place(bids, masters, earlier, group_of, at) }
  }
}

spec fn clashes(a: Bid, b: Bid) -> Bool { a.id == b.id or a.group == b.group }

// Each bid's group has its id, unless that's so of one before it with the same id or group.
spec fn is_first_come(bids: [Bid], ids: [Int]) -> Bool {
  every at, bid in bids {
    any first in 0..=at {
      clashes(bids[first], bid) and ids.get(bids[first].group) == bids[first].id
    }
  }
}

// The successor is the id of the group of the retired id's first bid.
spec fn leads_to_first(gone: Retirement, bids: [Bid], ids: [Int]) -> Bool {
  any at, bid in bids {
    bid.id == gone.id
      and ids.get(bid.group) == gone.successor
      and every before in 0..at { bids[before].id != gone.id }
  }
}

proof fn ids_follow_masters(
  bids: [Bid],
  masters: [Int],
  earlier: [Int?],
  group_of: [Size],
  ids: [Int],
) {
  require earlier.size == group_of.size, are_nodes(masters, earlier.size)
  require puts_masters_first(bids, masters, earlier, group_of), is_first_come(bids, ids)
  claim follows_masters(masters, earlier, group_of, ids)
}

proof fn successors_follow_masters(
  bids: [Bid],
  masters: [Int],
  earlier: [Int?],
  group_of: [Size],
  ids: [Int],
  retired: [Retirement],
) {
  require earlier.size == group_of.size, are_nodes(masters, earlier.size)
  require puts_masters_first(bids, masters, earlier, group_of)
  require every gone in retired { leads_to_first(gone, bids, ids) }
  claim leads_to_masters(retired, masters, earlier, group_of, ids)
}

proof fn runs_cover(ids: [Int]) {
  claim every id in ids {
    any run in ids.chunks_by(each => each) { run.get(0) == id }
  }
}
