// Short forms of what a rerun reports, for the cases that were worked out by hand.

import evidence { Reclustering }

// Each change as (node, from, to).
pub fn changes(found: Reclustering) -> List<(Size, Int, Int)> {
  found.changed.map(change => (change.node, change.from, change.to))
}

// Each retirement as (id, successor).
pub fn retirements(found: Reclustering) -> List<(Int, Int)> {
  found.retired.map(retired => (retired.id, retired.successor))
}
