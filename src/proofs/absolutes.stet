// Why a search over bundles keeps the absolutes, and leaves no node or bundle with a better move.

part of absolutes

proof fn bundles_keep_absolutes(
  edges: [Edge],
  bundle_of: [Size],
  group_of_bundle: [Size],
  group_of: [Size],
) {
  require are_in_range(edges, bundle_of.size)
  require is_composed(group_of, bundle_of, group_of_bundle)
  require keeps_together(edges, is_tie, bundle_of), keeps_apart(edges, bundle_of)
  require keeps_apart(contracted(edges, bundle_of), group_of_bundle)
  claim is_permitted(edges, group_of)
}

// The nodes that are tied to one are its bundle, and a permitted move takes them all to one group.
proof fn settled_bundles_settle_ties(
  edges: [Edge],
  bundle_of: List<Size>,
  group_of_bundle: [Size],
  group_of: [Size],
) {
  require are_in_range(edges, bundle_of.size)
  require keeps_together(edges, is_tie, bundle_of), is_finest(edges, is_tie, bundle_of)
  require is_composed(group_of, bundle_of, group_of_bundle)
  require no_move_helps(contracted(edges, bundle_of), group_of_bundle)
  claim no_tied_move_helps(edges, group_of)

  prove every node in 0..group_of.size {
    every after: List<Size> {
      if moves_only_tied(edges, group_of, after, node) and is_permitted(edges, after) {
        cost_of(edges, after) >= cost_of(edges, group_of)
      }
    }
  } by {
    moved_bundles = group_of_bundle.with_item_at(bundle_of[node], after[node])
    prove cuts_no_tie(edges, bundle_of) and keeps_together(edges, is_tie, after)
    prove not move_helps(
      contracted(edges, bundle_of),
      group_of_bundle,
      bundle_of[node],
      after[node],
    )

    // The cost changes by as much for the nodes as for the bundles.
    contraction_keeps_cost(edges, bundle_of, group_of_bundle, group_of)
    contraction_keeps_cost(edges, bundle_of, moved_bundles, after)
    contraction_keeps_permission(edges, bundle_of, moved_bundles, after)
  }
}

pub proof fn tied_moves_cover_single_ones(edges: [Edge], group_of: [Size]) {
  require group_of.size <= 1 << 32, no_tied_move_helps(edges, group_of)
  claim no_move_helps(edges, group_of)
}
