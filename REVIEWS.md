# Reviews

Bugs 1 and 3 below have since been fixed, and so have the invented receivers, the slow run with
20,000 slots and the lone imager that started over. For bug 2, a run with a slot for every step no
longer uses helpers, and the promise about mild faults now has a limit (README.md).

## 2027-01-08, at 6241959
Two bugs. Neither comes from the `raw` line, which did all that its ticket asks.

### 1. Sound that leaves the rock's right side comes in at its left, and the reverse
Save this as edge.txt. Its only shot is at the far right, and its only layer at the far left:

    shot 0 79
    real 14 14 0 20 60

    tmp/main --survey edge.txt --steps 50

- **Right:** no echoes, and a blank picture. Sound moves at most one cell a step, and the layer is
  59 columns from the shot. README.md allows shots at any column, and neither it nor NOTES.md says
  that the sides are joined.
- **Seen:** the layer is drawn at the picture's left edge, with no warning. With `--echoes`, column 0
  hears it after step 17.

It reaches raw recordings too. With just `raw` and `shot 0 79`, `--echoes --steps 12` has column 0
hear the shot after step 3, and peak at 30,540, against 40,532 in the column beside the shot. A
receiver at column 0 that rightly gives 30 zeros has that sound "taken out", so at `--steps 30` the
image has cells down to -1,954,223,689, where all should be 0. A shot at column 71, clear of the
margin, is over four times as loud at column 0 as at column 8 within 60 steps.

The tickets also want today's checksums kept, so the owner may have to choose between the two.

### 2. Runs with mild faults give up on their helpers
    tmp/main --slots 600 --crash 1@3000+1
    tmp/main --slots 600 --latency 2 --loss 5
    tmp/main --steps 200 --slots 11 --nodes 2 --seed 163063 --stall 1@1907

- **Right:** none of them gives up. NOTES.md's rule 9 says that runs with mild faults never do, and
  README.md's mild faults are one crash or stall, up to 5% loss and a latency of 1 or 2.
- **Seen:** each prints `gave up on the helpers`. In the first, one of four helpers is down for 1 ms.
  The first two give up at 10,000 ms with all 600 steps to go, and take 28,000 ms, where one node
  alone takes 18,000. Their images are right, and they meet their deadlines.

It happened in 19 of 33,000 drawn runs with mild faults, all with 30 slots or more, and in 2 of
11,600 with 2 to 12 slots. It never did in 180,000 runs of the size that the tests draw.
If the owner meant rule 9 only for such small runs, it's the rule that needs mending.

### For the owner to decide
README.md or NOTES.md names each of these, or it looks deliberate.
- **`--echoes` invents receivers for a raw survey.** It fills in the model's own sound where there
  was none. The image is the same until the model is edited, and then those values are played back
  as if they'd been heard. With a receiver at every fourth column, changing the model from 78 to 77
  left the sill clear in the original file, and buried it in false streaks in the printed one.
- **Giving up throws away the imager's own snapshots, even when no helper is left.** With
  `--slots 600 --nodes 2 --crash 1@5000`, the imager is alone from 5,135 ms and has 486 steps in its
  slots at 10,000. It then gives up and builds them again, and ends at 27,991 ms, where carrying on
  would take about 23,100.
- **More slots can turn seconds into minutes.** `--steps 100000 --nodes 1` took 13 s with 500 slots,
  and 246 s and 1.1 GB with 20,000, though that computes fewer steps.
- **The picture doesn't say which rows it shows.** They're 12 to 31, so it leaves out four rows below
  the surface as well as the margins. A layer in row 10 is drawn as two patches at the top, which
  is row 12.

### What was tried, and held
- 6,500 drawn surveys, raw or not, with `real` lines, sparse or short `echo` lines or neither, against
  a separate model with the same wave formula. Every integer, every "too loud" and every round trip
  through `--echoes` matched. So did the 24 given cases.
- 27,000 runs with up to 30 crashes and stalls, any loss and latencies up to 200. All kept the image,
  the order of steps and the deadline, and named no helper after giving up.
- Surveys through links, pipes, a slow FIFO and the program's own output; doubled, empty or without
  a last line end; odd line ends and numbers; a full or closed output; the largest fault times.
- 100,000 steps with 100,000 shots; 1,000 nodes; and a rock that's painted cell by cell. The
  built-in survey, written as a file, isn't too loud at 100,000 steps.

## 2027-01-08, at 29c43e3
A second look, where the review above didn't. One more bug, which costs real time. It found no wrong
image or report. The two bugs above are still open, since no code has changed.

### 3. With many helpers, lost messages turn seconds into many minutes
    tmp/main --steps 5000 --nodes 200 --slots 100 --loss 30

- **Right:** under a minute. The same run takes about 30 s with no loss, and 3 s with `--loss 100`.
  README.md puts slow runs down to playing every simulated millisecond on every node, but this one
  has only 299,500 ms to play, against 160,602 and 199,145 for those two.
- **Seen:** 18 minutes, with 861 lines about respacing, before it ends with exit code 0. README.md
  does warn of many nodes, but its example has 1,000 of them and takes two minutes.

Smaller runs show it too, and so do crashes. These all have `--steps 5000 --slots 100`, and were
timed four at a time on four cores:

| Nodes | Faults | Real time | With no faults |
|-|-|-|-|
| 50 | `--loss 30` | about 80 s | about 10 s |
| 200 | `--loss 20` | 128 s | about 30 s |
| 200 | 20 crashes: `--crash 1@1000`, `--crash 2@2000` and so on | 64 s | about 30 s |

With more steps it needs no fault. `--steps 20000 --nodes 200 --slots 100` takes 8 minutes, and with
`--slots 6` it takes 45 s, for nearly the same simulated time.

### For the owner to decide
- **A short preview can show a layer that isn't there.** README.md offers a short run as a preview.
  Its sill.txt, with `--harder --steps 60`, draws a bright `@@@@@@@@` layer in row 19, five rows
  above the sill. The integers there are under a thousandth of the sill's in a full run, but any
  picture is scaled to its strongest cell. At 70 steps the brightest row is the sill's.
- **One stall can take nearly four times the memory.** `--steps 10000 --nodes 2 --slots 10000` takes
  1.1 GB, which is the most that README.md mentions. With `--stall 1@119000+5000` it takes 4.0 GB.
- **A quick restart can cost minutes of simulated time, and print nothing.** `--steps 100000
  --crash 2@800000+1` has a forward pass 172,341 ms longer than with no crash, and no line says why.
  NOTES.md only promises a line if the helper had snapshots, and not for lost work.

### What was tried, and held
- 46,785 drawn runs with `--trace`, on up to 30 nodes with crashes, stalls and loss, each line checked
  against the faults that were given. With no loss, no healthy helper was blamed, except for the
  imager's own stalls. Every long crash was reported in time, and no bench ended early. No stretch
  came from a snapshot that its holder had never begun, or from a helper known to be benched. The
  steps to go, the slots, the forward pass and the total time all agreed with the trace.
- About 500 runs with no faults, with up to 60 nodes, 300 slots and a latency of 3. None benched a
  helper or gave up.
- Layers at six depths in models of stiffness 1 to 96, and thick layers. Each was drawn within a row
  of its top, but for one at stiffness 1 that was refused as too loud. README.md's sill is still
  clear at 100,000 steps, long after its last shot.
- Repeated, misspelled and out-of-range options, and odd names for the survey: empty, `-`, a folder,
  not UTF-8, or with a line end in it.
