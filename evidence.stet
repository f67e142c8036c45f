// Clusters nodes from weighted "same" and "different" edges. It chooses the number of groups
// itself, and lists the evidence that it had to overrule.
//
// Nodes are numbered from 0, and a result names an edge by its position in the list that you gave.

pub module

import ./src/absolutes { Bundles, tied_moves_cover_single_ones }
import ./src/chains
import ./src/ids { Handover, hand_on_ids }
import ./src/judgments
import ./src/outcome { find_overruled, list_members }
import ./src/partitions
import ./src/review { find_loops }
import ./src/rules
import ./src/search { search }
import ./src/starts { regroup }

// A record `{ a, b, judgment }`. The functions below are short ways to make one.
pub type Edge = judgments.Edge
pub type Judgment = judgments.Judgment

// A whole number that isn't negative. Check one that comes from outside with `Weight.of`.
pub type Weight = judgments.Weight
pub type NodeCount = partitions.NodeCount

// Evidence that a and b belong together. Parting them costs `weight`.
pub fn same(a: Int, b: Int, weight: Weight) -> Edge { Edge { a, b, judgment: :same(weight) } }

// Evidence that a and b belong apart. Grouping them costs `weight`.
pub fn different(a: Int, b: Int, weight: Weight) -> Edge {
  Edge { a, b, judgment: :different(weight) }
}

// An absolute judgment that a and b belong together.
pub fn must_be_same(a: Int, b: Int) -> Edge { Edge { a, b, judgment: :must_be_same } }

// An absolute judgment that a and b belong apart.
pub fn must_differ(a: Int, b: Int) -> Edge { Edge { a, b, judgment: :must_differ } }

// Edges that can't all be right, as a record `{ edge, chain, nodes }`. `chain` has the edges that
// lead from `edge`'s a to its b, and `nodes` has the nodes on the way, with both ends.
pub type Loop = chains.Loop

pub data Clustering {
  // Each group's nodes in ascending order, with the groups in the order of their lowest nodes.
  groups: List<List<Size>>,
  // For each node, the position of its group in `groups`.
  group_of: List<Size>,
  // The positions of the edges that the groups contradict, in ascending order.
  overruled: List<Size>,
  // The total weight of the overruled edges.
  cost: Int,
  // A loop for each of the heaviest overruled edges, heaviest first. Its `edge` is the overruled
  // one, and its `chain` is the shortest run of upheld edges that says the opposite.
  loops: List<Loop>,
}

pub type Problem =
  // The edge at this position has an end that isn't in `0..node_count`.
  | unknown_node(Size)
  // The weights add up to more than an Int holds, so a cost might not fit in one.
  | too_heavy
  // The loop's edge is a must_differ, and its chain of must_be_same edges says the opposite.
  | contradiction(Loop)

Problem is Shown {
  fn text(self) -> Text {
    match self {
      :unknown_node(edge) => "edge {edge} names a node that doesn't exist"
      :too_heavy => "the weights add up to more than {Int.max_value()}"
      :contradiction(found) => {
        nodes = found.nodes.map(node => "{node}").join(" = ")
        "edge {found.edge} says that two nodes must differ, but they must be the same: {nodes}"
      }
    }
  }
}

// Groups the nodes `0..node_count`, looking for the groups that contradict the least weight.
//
// Each loop takes a search of one or two groups, so `max_loops` says how many you want. For all of
// them, pass `edges.size`.
pub fn cluster(node_count: NodeCount, edges: [Edge], max_loops: Size = 100) -> Clustering
    fails Problem {
  claim terminates
  claim never panics
  claim if succeeds { result.group_of.size == node_count }
  claim if succeeds { rules.lists_members(result.groups, result.group_of) }
  claim if succeeds { rules.are_in_order(result.groups) }
  claim if succeeds { rules.is_connected(edges, result.group_of) }
  claim if succeeds { rules.is_permitted(edges, result.group_of) }
  claim if succeeds { rules.no_move_helps(edges, result.group_of) }
  claim if succeeds { rules.no_tied_move_helps(edges, result.group_of) }
  claim if succeeds { rules.no_join_helps(edges, result.group_of) }
  claim if succeeds {
    rules.lists_overruled(result.overruled, edges, result.group_of)
  }

  claim if succeeds { result.cost == rules.cost_of(edges, result.group_of) }
  claim if succeeds {
    result.cost == result.overruled.sum(at => rules.weight_of(edges[at]))
  }

  claim if succeeds { result.loops.size == min(max_loops, result.overruled.size) }
  claim if succeeds {
    every found in result.loops { rules.explains_overruling(edges, result.group_of, found) }
  }

  claim if succeeds { rules.lists_heaviest(result.loops, edges, result.overruled) }

  // Bad edges are always refused, and ahead of any contradiction.
  claim if succeeds or fails :contradiction(_) {
    rules.is_light(edges) and rules.are_in_range(edges, node_count)
  }

  claim if fails :contradiction(found) { rules.is_contradiction(edges, found) }
  claim if fails :unknown_node(at) {
    at < edges.size and not rules.has_ends_below(edges[at], node_count)
  }

  claim if fails :too_heavy { not rules.is_light(edges) }

  check_edges(node_count, edges)
  bundles = Bundles(node_count, edges)
  if bundles.find_contradiction() is some(found) { fail :contradiction(found) }

  group_of = bundles.expand(search(bundles.count(), bundles.edges_between()))
  describe(edges, group_of, max_loops)
}

fn describe(edges: [Edge], take group_of: List<Size>, max_loops: Size) -> Clustering {
  proved require rules.is_light(edges), rules.are_in_range(edges, group_of.size)
  proved require group_of.size <= 1 << 32, partitions.is_numbered_below(group_of, group_of.size)
  proved require partitions.is_numbered_in_order(group_of), rules.is_settled(edges, group_of)

  claim never panics
  claim result.group_of == group_of and result.groups.size <= group_of.size
  claim rules.no_move_helps(edges, result.group_of)

  // Moving one node is just one way of moving those that are tied to it.
  proof tied_moves_cover_single_ones(edges, group_of)

  overruled = find_overruled(edges, group_of)
  Clustering {
    groups: list_members(group_of),
    loops: find_loops(edges, group_of, overruled.edges, max_loops),
    group_of,
    overruled: overruled.edges,
    cost: overruled.cost,
  }
}

// A node that had an id and now has another, as a record `{ node, from, to }`.
pub type Change = ids.Change

// An id that no group took, as a record `{ id, successor }`. If a master had it, the successor is
// the id that the first such master has now. Otherwise it's the id of the group that has most of
// its nodes, or on a tie of the one that's listed first.
pub type Retirement = ids.Retirement

pub data Reclustering {
  // All that `cluster` returns.
  clustering: Clustering,
  // The id of each of `clustering.groups`.
  ids: List<Int>,
  // The next unused id, to pass to the next rerun.
  next_id: Int,
  // Each node that had an id and now has another, in the order of the nodes.
  changed: List<Change>,
  // The ids that are new, in ascending order.
  created: List<Int>,
  // The ids that some node had and no group took, in ascending order. An id whose records were all
  // deleted isn't here, since no node had it.
  retired: List<Retirement>,
}

// Each node's id, as the next rerun takes them.
pub fn Reclustering.node_ids(self) -> List<Int?> {
  @clustering.group_of.map(group => some(@ids[group]))
}

pub type IdProblem =
  // There isn't exactly one entry, an id or none, for each node.
  | wrong_entry_count
  // The next unused id is negative, or leaves no room in an Int for a new id for each node.
  | bad_next_id
  // This node is the first whose earlier id is negative, or isn't below the next unused id.
  | bad_earlier_id(Size)
  // This number is the first in the list of masters that isn't in `0..node_count`.
  | unknown_master(Int)

IdProblem is Shown {
  fn text(self) -> Text {
    match self {
      :wrong_entry_count => "there has to be one earlier id, or none, for each node"
      :bad_next_id => "the next unused id is negative, or leaves no room for an id for each node"
      :bad_earlier_id(node) => "node {node}'s id is negative, or isn't below the next unused id"
      :unknown_master(master) => "master {master} isn't one of the nodes"
    }
  }
}

// Groups the nodes again, from their earlier groups, and hands those groups' ids on.
// `earlier` has each node's id, or none for a new node. For a first run, pass none for every node,
// and 0 for `next_id`.
//
// An island of connected nodes only changes its groups to keep an absolute judgment or to cost
// strictly less, and never costs more than it does in `cluster`. Nor are any of its groups swapped
// for dearer ones on the same nodes, unless an absolute judgment requires it.
//
// `masters` lists nodes whose ids should follow them, most important first. Each one's group takes
// its earlier id, unless a master before it has decided that group's id or taken that id.
pub fn recluster(
  node_count: NodeCount,
  edges: [Edge],
  earlier: [Int?],
  next_id: Int,
  max_loops: Size = 100,
  masters: [Int] = [],
) -> Reclustering fails IdProblem | Problem {
  claim terminates
  claim never panics

  // All that `cluster` promises.
  claim if succeeds {
    Clustering { groups, group_of, overruled, cost, loops } = result.clustering
    group_of.size == node_count
      and rules.lists_members(groups, group_of)
      and rules.are_in_order(groups)
      and rules.is_settled(edges, group_of)
      and rules.no_move_helps(edges, group_of)
      and rules.lists_overruled(overruled, edges, group_of)
      and cost == rules.cost_of(edges, group_of)
      and cost == overruled.sum(at => rules.weight_of(edges[at]))
      and loops.size == min(max_loops, overruled.size)
      and (every found in loops { rules.explains_overruling(edges, group_of, found) })
      and rules.lists_heaviest(loops, edges, overruled)
  }

  claim if succeeds {
    any start: List<Size> {
      rules.is_start(edges, earlier, start)
        and rules.changes_for_a_reason(edges, start, result.clustering.group_of)
        and rules.no_region_costs_more(edges, result.clustering.group_of, start)
    }
  }

  claim if succeeds {
    rules.no_island_costs_more(
      edges,
      result.clustering.group_of,
      cluster(node_count, edges, 0).group_of,
    )
  }

  claim if succeeds { result.ids.size == result.clustering.groups.size }
  claim if succeeds { rules.are_distinct(result.ids) }
  claim if succeeds {
    every group, id in result.ids {
      0 <= id < result.next_id
        and (id >= next_id or rules.was_held_by(earlier, result.clustering.groups[group], id))
    }
  }

  claim if succeeds {
    rules.follows_masters(masters, earlier, result.clustering.group_of, result.ids)
  }

  claim if succeeds {
    rules.lists_changes(result.changed, earlier, result.clustering.group_of, result.ids)
  }

  claim if succeeds {
    rules.lists_created(result.created, result.ids, next_id, result.next_id)
  }

  claim if succeeds {
    rules.lists_retired(result.retired, earlier, result.clustering.group_of, result.ids)
  }

  claim if succeeds {
    rules.leads_to_masters(result.retired, masters, earlier, result.clustering.group_of, result.ids)
  }

  // Bad ids and masters are always refused, in this order, and ahead of all that `cluster` refuses.
  spec has_entries = earlier.size == node_count
  spec has_room = 0 <= next_id and next_id + node_count <= Int.max_value()
  claim (fails :wrong_entry_count) == not has_entries
  claim (fails :bad_next_id) == (has_entries and not has_room)
  claim (fails :bad_earlier_id(_))
    == (has_entries and has_room and not rules.are_ids_below(earlier, next_id))
  claim if fails :bad_earlier_id(node) { rules.is_first_bad_id(earlier, next_id, node) }

  spec has_good_ids = has_entries and has_room and rules.are_ids_below(earlier, next_id)
  claim (fails :unknown_master(_)) == (has_good_ids and not rules.are_nodes(masters, node_count))
  claim if fails :unknown_master(master) { rules.is_first_unknown(masters, node_count, master) }

  claim if succeeds or fails :contradiction(_) {
    rules.is_light(edges) and rules.are_in_range(edges, node_count)
  }

  claim if fails :contradiction(found) { rules.is_contradiction(edges, found) }
  claim if fails :unknown_node(at) {
    at < edges.size and not rules.has_ends_below(edges[at], node_count)
  }

  claim if fails :too_heavy { not rules.is_light(edges) }

  check_ids(node_count, earlier, next_id)
  check_masters(node_count, masters)

  // The plain call also refuses bad edges and contradictions.
  plain = cluster(node_count, edges, max_loops: 0).group_of
  clustering = describe(edges, regroup(node_count, edges, earlier, plain), max_loops)
  Handover { ids, changed, created, retired } =
    hand_on_ids(earlier, next_id, masters, clustering.groups, clustering.group_of)

  Reclustering { clustering, ids, next_id: next_id + created.size, changed, created, retired }
}

fn check_ids(node_count: NodeCount, earlier: [Int?], next_id: Int) fails IdProblem {
  if earlier.size != node_count { fail :wrong_entry_count }
  if not 0 <= next_id <= Int.max_value() - node_count { fail :bad_next_id }
  for node, entry in earlier {
    if entry is some(id) and not 0 <= id < next_id { fail :bad_earlier_id(node) }
  }
}

fn check_masters(node_count: NodeCount, masters: [Int]) fails IdProblem {
  if masters.first_where(node => not 0 <= node < node_count) is some(master) {
    fail :unknown_master(master)
  }
}

// Each sum that the search makes counts an edge at most once, so none overflows if the total fits.
fn check_edges(node_count: NodeCount, edges: [Edge]) fails Problem {
  claim if succeeds { rules.are_in_range(edges, node_count) }
  claim if succeeds { rules.is_light(edges) }
  claim never panics

  claim if fails :unknown_node(at) {
    at < edges.size and not rules.has_ends_below(edges[at], node_count)
  }

  claim if fails :too_heavy { not rules.is_light(edges) }
  claim never fails :contradiction(_)

  var total = 0
  for at, edge in edges {
    if not (0 <= edge.a < node_count and 0 <= edge.b < node_count) { fail :unknown_node(at) }
    total = total.checked_add(edge.weight()) else fail :too_heavy
  }
}
