# Reviews

## 2027-01-08, at 6241959
Two bugs. Neither comes from the `raw` line, which did all that its ticket asks.

### 1. Sound that leaves the rock's right side comes in at its left, and the reverse
Save this as edge.txt. Its only shot is at the far right, and its only layer at the far left:

    shot 0 79
    real 14 14 0 20 60

    tmp/main --survey edge.txt --steps 50

- **Right:** no echoes, and a blank picture. Sound moves at most one cell a step, and the layer is
  59 columns from the shot. README.md allows shots at any column, and neither it nor NOTES.md says
  that the sides are joined.
- **Seen:** the layer is drawn at the picture's left edge, with no warning. With `--echoes`, column 0
  hears it after step 17.

It reaches raw recordings too. With just `raw` and `shot 0 79`, `--echoes --steps 12` has column 0
hear the shot after step 3, and peak at 30,540, against 40,532 in the column beside the shot. A
receiver at column 0 that rightly gives 30 zeros has that sound "taken out", so at `--steps 30` the
image has cells down to -1,954,223,689, where all should be 0. A shot at column 71, clear of the
margin, is over four times as loud at column 0 as at column 8 within 60 steps.

The tickets also want today's checksums kept, so the owner may have to choose between the two.

### 2. Runs with mild faults give up on their helpers
    tmp/main --slots 600 --crash 1@3000+1
    tmp/main --slots 600 --latency 2 --loss 5
    tmp/main --steps 200 --slots 11 --nodes 2 --seed 163063 --stall 1@1907

- **Right:** none of them gives up. NOTES.md's rule 9 says that runs with mild faults never do, and
  README.md's mild faults are one crash or stall, up to 5% loss and a latency of 1 or 2.
- **Seen:** each prints `gave up on the helpers`. In the first, one of four helpers is down for 1 ms.
  The first two give up at 10,000 ms with all 600 steps to go, and take 28,000 ms, where one node
  alone takes 18,000. Their images are right, and they meet their deadlines.

It happened in 19 of 33,000 drawn runs with mild faults, all with 30 slots or more, and in 2 of
11,600 with 2 to 12 slots. It never did in 180,000 runs of the size that the tests draw.
If the owner meant rule 9 only for such small runs, it's the rule that needs mending.

### For the owner to decide
README.md or NOTES.md names each of these, or it looks deliberate.
- **`--echoes` invents receivers for a raw survey.** It fills in the model's own sound where there
  was none. The image is the same until the model is edited, and then those values are played back
  as if they'd been heard. With a receiver at every fourth column, changing the model from 78 to 77
  left the sill clear in the original file, and buried it in false streaks in the printed one.
- **Giving up throws away the imager's own snapshots, even when no helper is left.** With
  `--slots 600 --nodes 2 --crash 1@5000`, the imager is alone from 5,135 ms and has 486 steps in its
  slots at 10,000. It then gives up and builds them again, and ends at 27,991 ms, where carrying on
  would take about 23,100.
- **More slots can turn seconds into minutes.** `--steps 100000 --nodes 1` took 13 s with 500 slots,
  and 246 s and 1.1 GB with 20,000, though that computes fewer steps.
- **The picture doesn't say which rows it shows.** They're 12 to 31, so it leaves out four rows below
  the surface as well as the margins. A layer in row 10 is drawn as two patches at the top, which
  is row 12.

### What was tried, and held
- 6,500 drawn surveys, raw or not, with `real` lines, sparse or short `echo` lines or neither, against
  a separate model with the same wave formula. Every integer, every "too loud" and every round trip
  through `--echoes` matched. So did the 24 given cases.
- 27,000 runs with up to 30 crashes and stalls, any loss and latencies up to 200. All kept the image,
  the order of steps and the deadline, and named no helper after giving up.
- Surveys through links, pipes, a slow FIFO and the program's own output; doubled, empty or without
  a last line end; odd line ends and numbers; a full or closed output; the largest fault times.
- 100,000 steps with 100,000 shots; 1,000 nodes; and a rock that's painted cell by cell. The
  built-in survey, written as a file, isn't too loud at 100,000 steps.
