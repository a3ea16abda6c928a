part of plan

// The lenders' slots add up to the pool, so if that isn't full, one of them has a slot free.
proof fn slots_add_up(marks: [Mark], nodes: [NodeId], slots: Int) {
  require nodes.all_distinct(node => node), every node in nodes { count_on(marks, node) <= slots }
  decreases nodes.size
  claim count_among(marks, nodes) <= nodes.size * slots
  claim if count_among(marks, nodes) < nodes.size * slots {
    any node in nodes { count_on(marks, node) < slots }
  }

  if nodes.last() is some(last) {
    others = nodes[..nodes.size - 1]
    slots_add_up(marks, others, slots)
  }
}
