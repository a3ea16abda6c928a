# backwave

Images a slice of rock by running a small integer wave model forward, and then consuming its steps
from last to first. Only a few states fit in memory, so simulated nodes lend snapshot slots and
recompute upcoming stretches ahead of need. When one crashes or a transfer stalls, they respace the
snapshots that remain.

## Running it

    stet build
    tmp/main --crash 2@8000 --stall 3@12000+500

This crashes node 2 at 8,000 ms of simulated time, and stalls what node 3 sends for 500 ms from
12,000. The image, shortened here, shows a faulted layer above a dipping one.

    8125 ms: node 2 went silent with 508 steps to go; kept 19 snapshots, and respaced for 18 slots
    12181 ms: node 3 had a transfer stall with 307 steps to go; kept 9 snapshots, and respaced for 12 slots
    12760 ms: node 3 is back with 288 steps to go; kept 11 snapshots, and respaced for 18 slots
    +----------------------------------------------------------------+
    |  ..::--===+*#%@@%##**#%@@@@%#****##=-:.     .                  |
    |        ...:::-=*###%%%%%##*########=.                          |
    |                  .:---:::::::---:.                             |
    |                                     =+*###*++++***++=---::: . .|
    |                                                                |
    |           .::::::::::--:::::::-+++++***++++=====--:           .|
    |.. .  .. .  .::--======+++++***=.                              :|
    +----------------------------------------------------------------+
    checksum        a5f8cfa2be4935f4
    steps           600
    repeated steps  1592
    forward pass    6277 ms
    waiting         243 ms
    total time      18520 ms
    slots used      6 of 6 on the fullest node

`tmp/main --nodes 1` prints the same image and checksum, after 22 simulated seconds of waiting.

| Option | Meaning |
|-|-|
| `--survey FILE` | Image your own rock, shots and echoes, as described below |
| `--steps`, `--nodes`, `--slots` | 600 steps on 5 nodes with 6 slots each, by default |
| `--crash NODE@START[+LENGTH]` | Crash a helper, and restart it empty after LENGTH ms. Repeatable |
| `--stall NODE@START[+LENGTH]` | Hold up the snapshots that a node sends, for LENGTH ms or for good. Repeatable |
| `--loss PERCENT`, `--latency MS`, `--seed N` | Lose and delay messages at random |
| `--trace` | Print each stretch's source, and each step as it's consumed |
| `--numbers` | Print the image's integers in place of the picture |
| `--harder` | Draw the picture from the negated integers, to show layers that are harder than the model |
| `--echoes` | Print only the echoes, a line for each column, whatever other output is asked for. They're raw recordings if the survey has a `raw` line. If it has `echo` lines too, only their columns and values are printed, in column order and cut off at `--steps` |

`--steps` can be up to 100000, `--nodes` up to 1000, and `--nodes` times `--slots` up to 20000. It
exits with 2 for a larger size, a wrong option or a refused survey, and 3 if its output couldn't be
written.

On a real clock, 100,000 steps take about 12 s and 75 MB by default. Each of these takes 15 to 30 s:

    tmp/main --steps 5000 --nodes 200 --slots 100 --loss 30
    tmp/main --steps 20000 --nodes 200 --slots 100
    tmp/main --steps 100000 --nodes 1 --slots 20000

20,000 slots in use take 1.1 GB. Some runs within the limits are still slow:
- **Many steps with one slot** grow with the square of the steps. On one node, or after giving up on
  the helpers, 3,000 take most of a minute, so 100,000 would take over half a day. Two slots would
  take several minutes.
- **Helpers with thousands of slots each,** since every order and status lists all of a node's
  steps. `--steps 100000 --nodes 2 --slots 10000` takes minutes.
- **Many steps on many nodes,** since every simulated millisecond is played on every node.
  `--steps 100000 --nodes 1000 --slots 20` takes minutes.
- **Many steps in a large pool with heavy loss,** since each respacing plans the whole pool again.
  `--steps 20000 --nodes 200 --slots 100 --loss 30` takes many minutes.

## Your own survey

`--survey FILE` replaces the built-in rock, shots and echoes. Save this as sill.txt:

    # A hard sill, under rock that stiffens with depth
    model 0 39 0 79 78
    model 0 18 0 79 74
    model 0 13 0 79 70
    real 24 24 20 59 100
    shot 0 20
    shot 120 60
    shot 240 40
    shot 360 30
    shot 480 50

The sill is harder than the model, so draw it with `--harder`. Without that, it's a blank between
two false layers.

    tmp/main --survey sill.txt --harder

The checksum is 159c12660d0f8b36, and the picture shows the sill:

    |            :--=+++++***##%@@@%%@%%@@@%%#***++++==-:            |

To add noise or drop receivers, put the echoes in place of the `real` line, and edit them. Unedited,
they give the same image.

    grep -v '^real' sill.txt > field.txt
    tmp/main --survey sill.txt --echoes >> field.txt
    tmp/main --survey field.txt --harder

A receiver in the field also hears the shots' own sound, far louder than the layers. To have that
taken out of your `echo` lines, add the line `raw`. `--echoes` then prints raw recordings too, so
this gives the same image again:

    echo raw >> sill.txt
    grep -v '^real' sill.txt > field.txt
    tmp/main --survey sill.txt --echoes >> field.txt
    tmp/main --survey field.txt --harder

Spaces or tabs separate words, and Windows line ends are fine. Blank lines, and those whose first
word starts with `#`, are skipped. Numbers are whole. Rows are 0 to 39 and columns 0 to 79, as in
`--numbers`. These lines can come in any order:

| Line | Meaning |
|-|-|
| `model TOP BOTTOM LEFT RIGHT STIFFNESS` | Paint a rectangle, edges included, of the rock that you assume. Stiffness is 1 to 100, and 96 where unpainted. Later lines paint over earlier ones. The nodes' wave and the played-back echoes both travel through this model |
| `real TOP BOTTOM LEFT RIGHT STIFFNESS` | Paint over a copy of the finished model. The echoes are then this rock's surface pressures less the model's |
| `shot STEP COLUMN` | Fire the wavelet at the surface, row 8, starting on the way from STEP (0 to 99999) to the next. Overlapping shots add up |
| `echo COLUMN V1 V2 …` | What was recorded there after step 1, step 2 and so on: one or more values, from -999999999 to 999999999. Nothing is played back where no value is given |
| `raw` | The values on all the `echo` lines are raw recordings, with the shots' own sound still in them. Each one, even a 0, is played back less the model's surface pressure at that column after that step. With `real` lines or no echoes, it doesn't change the image |

Shots and echoes beyond `--steps` go unused, so a short run is a preview. A survey is refused, with
exit code 2 and nothing on standard output, for the first of these that applies:

1. The file can't be read.
2. A line is wrong, and the first such is named. That includes reversed edges, a second `echo` for a
   column, and mixing `real` with `echo`.
3. There's no `shot` line.
4. It's too loud: within `--steps`, some cell's pressure would go beyond 9,000,000 either way, in
   the model, in the real rock, or as any echo is played back. For raw recordings, that's after
   the shots' own sound is taken out.

100,000 steps with 1,000 shots and all 80 echoes in full take about a quarter longer than the
built-in survey does, and about 165 MB, whether or not they're raw.

## The deadline

Helpers can slow a run down, so every run has a deadline in simulated time, whatever crashes,
stalls, is lost or is late.

- The *lone time* for N steps is the total time of `--steps N --nodes 1` with the same `--slots`.
- The *deadline* is one and a half times the lone time for all the steps, plus 1,000 ms. The usual
  job takes 40,140 ms alone, so its deadline is 61,210 ms.
- As soon as the time so far, plus the lone time for the steps still to go, reaches the deadline,
  the imager gives up on all its helpers for good. A step that's partly consumed is still to go.

It then finishes alone by the deadline, with the same image. At `--latency 1000` it says:

    21070 ms: gave up on the helpers with 600 steps to go; finishing alone

If its last helper was benched with no snapshots kept, and none has come back since, the imager
carries on uninterrupted, and ends by the time of that bench plus the lone time for the steps then to
go. Otherwise it plans the remaining steps afresh.

No helper is reported afterwards, even by `--trace`, but their work counts in the repeated steps.
Nobody can foresee whether helpers will pay, so a run that gives up might have finished sooner had
it kept them. Mild faults never make a run of up to 45 steps, 5 nodes and 5 slots give up, but they
can make a larger one. They are one crash or stall, up to 5% loss and a latency of 1 or 2.

When `--slots` is at least `--steps`, helpers can't save time. Such a run leaves them unused, and
prints just what `--nodes 1` prints, whatever its faults.

## How it works

Node 0, the *imager*, runs the backward pass. The others are its *helpers*.

- **Every node** fills its slots with the steps that it's ordered to, and picks each stretch's
  source itself, from its own slots, its peers' or the wave at rest (src/holder.stet).
- **The imager** spaces snapshots over the helpers' slots by the binomial rule, and spends up to
  half of them on the gaps that will be needed soonest (src/plan.stet). Its own slots take in the
  next few steps.
- **A helper that goes silent or stalls** is benched, and the plan is respaced around the survivors
  (src/imager.stet, src/roster.stet). With no helpers left, the imager finishes alone.
- **When only the lone time is left** before the deadline (src/deadline.stet), the imager benches
  every helper, and plans the remaining steps as a lone node would from the start, unless it has
  done that already.

## How sure it is

**Proved,** for every setup and fault. Two gaps are common to these rules:
- That a run finishes at all is only tested.
- The proofs take the wave formula as it's written, and don't say that it's good physics.

The rules, each with where its proof stops:
- **The image.** The backward pass consumes each step exactly once, in descending order. Every
  snapshot has the integers that the wave formula gives for its step, so the image is exactly that
  of an uninterrupted run.
- **Sound** moves at most one row or column a step, and never from one side to the other.
- **The survey.** The image is made from the survey's model, shots and echoes. Overlapping shots add
  up. A given echo is played back as it is, or less the model's pressure if it's raw, and nothing is
  played back where none is given. With `real` lines, the echoes are the real rock's pressures less
  the model's. Reading the file, finding its wrong lines, painting the rock and handing that survey
  to the run are only tested.
- **Raw recordings** of a rock, at every column and for every step, give exactly the image that
  `real` lines for that rock give, if neither survey is too loud.
- **`--echoes`** works out values that give the same image in place of the `real` or `echo` lines,
  if `--steps` and the survey's other lines stay the same. For a survey with `raw` and `echo` lines,
  they're exactly the given values, cut off at `--steps`. Printing them and reading them back are
  only tested.
- **Too loud.** A correctly written survey is refused if, and only if, a pressure would go beyond
  9,000,000. Otherwise every cell of its image fits in 64 bits, and any image can be drawn. A
  refusal exits with 2 before the report starts. The built-in survey isn't checked for loudness.
- **The slots.** No node ever fills more slots than `--slots` gives it, even after a restart. No
  node is ordered to hold more than that, and each takes on every step in its latest orders.
- **The cheapest source.** A node starts each stretch from the source with the lowest estimated
  cost, among the wave at rest, its own snapshots (even one that it's just been told to free) and
  those that its latest orders list. Orders list every snapshot that the imager counts as built.
  That those really exist, that the imager hears of new ones promptly, and how fetch times are
  estimated, are only tested.
- **Respacing.** Snapshots are only planned on helpers that aren't benched. A helper is benched
  after six heartbeats of silence, or when the imager acts on a stall that it's to blame for. Its
  earlier benches are forgiven when it delivers a snapshot to the imager, and by no other message.
  That stalls and quick restarts are noticed and acted on, that a healthy helper isn't benched, the
  length of a bench and which snapshots are kept are only tested.
- **The plan can't get stuck.** Some node is always ordered to build a step, or to hold the one
  that's needed next, and the plan never lacks a slot that it needs. That the nodes then carry out
  those orders is only tested.
- **The deadline.** The imager gives up in just the millisecond that the rule says, and never plans
  on a helper again. So a run that keeps its helpers ends by the deadline. One that gives up has
  exactly the lone time left, but that it ends in that time is only tested. The lone times come from
  a formula, and that they match real runs is only tested too.
- **A slot for every step.** Such a run has no helpers. That its latency and faults then change
  nothing in the report is only tested.
- **The size.** No run starts on a size that's over the limits. That the limits themselves are
  allowed, and what a refusal says, are only tested.
- **The counts.** The repeated steps are all the forward steps that any node computed, less the
  number of steps. The total time is the forward pass, the waiting and 20 ms for each step. Where
  the forward pass ends and the waiting begins is only tested.

The compiler also checks that the report can't depend on anything but the options and the survey.

**Only tested,** besides the above:
- Runs finish under generated crashes, stalls and lost messages, even with the deadline taken away.
- A lone node never gives up. Nor do runs of up to 45 steps, 5 nodes and 5 slots with mild faults.
- Giving up is reported once, and no helper or helper's snapshot appears in the report after it.
- Giving up doesn't interrupt an imager that was left alone with no snapshots.
- A lone imager repeats the fewest steps possible, and helpers take away most of the waiting.
- The formula behaves as a wave, and its image is brightest on the layers.
- A survey changes no line of the report but the image and its checksum, and `--harder` only the
  picture.
- How long large pools take on a real clock. The three runs under "Running it" are in
  slow/large-pools.sh, which has to be run by hand.
- The network's delays and faults, and the time that a forward step takes.
- That the options are read correctly and the results are printed as they are.

**Checked as it runs,** where a failure stops the program: that no integer overflows and no index is
out of range, that only the modeled wave is consumed, that a chosen snapshot is still in its slot,
and that only helpers send statuses, and only to the imager.
