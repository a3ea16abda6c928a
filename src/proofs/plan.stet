part of plan

// The lenders' slots add up to the pool, so if that isn't full, one of them has a slot free.
proof fn slots_add_up(marks: [Mark], nodes: [NodeId], slots: Int) {
  require nodes.all_distinct(node => node), every node in nodes { count_on(marks, node) <= slots }
  decreases nodes.size
  claim count_among(marks, nodes) <= nodes.size * slots
  claim if count_among(marks, nodes) < nodes.size * slots {
    any node in nodes { count_on(marks, node) < slots }
  }

  if nodes.last() is some(last) {
    others = nodes[..nodes.size - 1]
    slots_add_up(marks, others, slots)
  }
}

proof fn kept_marks_are_a_prefix(marks: [Mark], cursor: Int) {
  require ascends(marks)
  decreases marks.size

  spec kept = marks.filter(mark => mark.step <= cursor)
  claim kept == marks[..kept.size]
  claim every index in kept.size..marks.size { marks[index].step > cursor }

  if marks.size > 0 { kept_marks_are_a_prefix(marks[..marks.size - 1], cursor) }
}
