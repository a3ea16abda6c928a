# Notes

## Rules that must always hold
1. The backward pass uses every step exactly once, from the last to the first.
2. A run gives the same integers as an uninterrupted one, whatever crashes, stalls or is lost. A
   survey is either imaged in that way, or refused before anything is printed.
3. No node ever holds more snapshots than it has slots. A state that's being fetched or computed
   takes a slot too.
4. Each stretch is rebuilt from the known snapshot with the lowest estimated cost of fetching it
   and computing from it.
5. Node 0, the imager, never crashes, but any or all of the others may. When a holder crashes or a
   transfer stalls, the remaining snapshots are respaced and the run finishes, even if only the
   imager is left.
6. No run's total time is past its deadline, whatever crashes, stalls, is lost or is late. A run
   that gives up on its helpers says so, takes none of them back, and keeps rules 1 to 4.
7. If the last helper was benched with no snapshots kept, and none has come back since, giving up
   doesn't interrupt the imager. It ends by the time of that bench plus the lone time for the steps
   then to go. In any other case, the imager keeps the step that it needs next, if it has that, and
   plans the rest afresh. Its other snapshots can then only be the source of its first stretch, so
   such a run often ends right at its deadline, even if it was already alone.
8. The nodes get the work done together. A lone node and README's first example never give up. Nor
   do runs with mild faults, of up to 45 steps, 5 nodes and 5 slots.
9. When `--slots` is at least `--steps`, a run prints just what `--nodes 1` prints, with `--trace`
   too, whatever its faults. Its options are checked against the `--nodes` that was given.
10. The report depends only on the command and the survey, and the survey decides only the image
    and its checksum, with `--trace` too.
11. With a `raw` line, each given value is played back less the model's surface pressure there and
    then, and nothing is played back where no value is given. So raw recordings of a rock, at every
    column and for every step, give exactly the image that `real` lines for that rock give.
12. Putting what `--echoes` prints in place of a survey's `real` or `echo` lines gives the same
    image, at the same `--steps`. For a survey with `raw` and `echo` lines, it prints no value that
    wasn't given.
13. Sound moves at most one row or column a step, and never from one side to the other.

## Other rules
- The wave at rest, step 0, takes no slot, since any node can make it. Nor do the image and the
  imager's own backward wave. Every node knows the survey, even after a restart, at no cost in slots
  or simulated time.
- A message takes from `--latency` to twice that. A snapshot takes 4 ms more within a rack of three
  nodes, and 12 ms more between racks. Transfers don't slow each other down.
- A stretch's estimated cost is 10 ms a step, plus a running average of that node's fetches from
  the holder. A tie goes to the later snapshot. The choice is made when the stretch starts.
- A stretch can start from a snapshot that its node has just been told to free, and then takes over
  that slot.
- The repeated steps include work that a crash or a new plan threw away. They leave out recording
  the echoes, taking the shots' own sound out of them and checking their loudness.
- A silence or a stall of up to six heartbeats is waited out. After that, the report names whichever
  the imager noticed first, so a crash can show as a stall, and lost messages as either.
- A helper that didn't crash is never said to have lost its snapshots.
- A stall benches its sender, or its receiver if the sender is the imager. The first bench lasts 24
  heartbeats, and each is twice the last until the helper delivers a snapshot to the imager.
- Respacing keeps the surviving snapshots, unless a long gap above them needs their slots.
- Helpers learn that they've been given up on by the network, from orders to hold nothing, and
  compute until then.
- The lines about respacing and giving up write counts with commas, as in `2,000 steps to go`.
- A fault that starts after the run has ended does nothing. Its start and its length can each be up
  to 2^56 ms.
- A size that doesn't fit in 64 bits is refused as "out of range", without naming the limit.
- A survey's numbers may have a sign or leading zeros. Its keywords are in lower case, and a comment
  can't follow them on a line. A comment needn't be UTF-8, and a byte-order mark is skipped.
- Shots and echoes beyond `--steps` have to be written correctly, and such a shot counts as a
  `shot` line. They can't make a survey too loud.
- Step 1's echoes are played back last. They add nothing to the image, but can be too loud.
- A survey with no `real` or `echo` line has no echoes, so its image is blank.
- With a `raw` line and no `real` or `echo` line, `--echoes` prints just the shots' own sound.
- Rows 0 and 39 can be painted, but their pressure is always 0, so that changes nothing.
- The pressure left of column 0 and right of column 79 counts as 0. Those two columns do move.
- A wrong option is refused before the survey is read.
