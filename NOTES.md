# Notes

## Open questions about the spec
- **Can the node that builds the image crash?** The spec only speaks of holders crashing. Here node
  0, the imager, runs the backward pass and never crashes. Any or all of the others may.
- **What takes up a slot?** Here every state of the forward wave that a node has in memory does,
  even one that it's still computing or fetching. The wave at rest, step 0, takes none, since any
  node can make it. The image and the imager's own backward wave aren't snapshots.

## Rules that must always hold
1. The backward pass uses every step exactly once, from the last to the first.
2. I get the same integers as from an uninterrupted run, whatever crashes, stalls or is lost.
3. No node ever holds more snapshots than it has slots.
4. Each stretch is rebuilt from the known snapshot with the lowest estimated cost of fetching it
   and computing from it.
5. When a holder crashes or a transfer stalls, the remaining snapshots are respaced and my run still
   finishes, even if only the imager is left.
6. The same command always prints the same report.
