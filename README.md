# backwave

backwave makes an image of the layers in a slice of rock, from the echoes of shots that are fired at
its surface. To do that, it runs a small integer model of the sound wave forward, and then visits
the wave's states from the last to the first. Only a few states fit in memory, so several nodes
share the work of storing some and computing the others again.

The nodes and their network are simulated, inside this one program. You can crash nodes, stall
transfers and lose messages, and see what that costs in time and repeated work. The image always
comes out the same.

## The words that it uses

- A **step** moves the wave on by one moment, and a **snapshot** is the wave's whole state after
  some step. Each node has a few **slots**, and each slot holds one snapshot.
- The **forward pass** computes the wave up to its last step. The **backward pass** then
  **consumes** each step from the last to the first, which adds it to the image.
- Node 0, the **imager**, runs the backward pass and decides which node holds which step. The other
  nodes are its **helpers**. It sends them **orders**, and they send back their **status**.
- A **stretch** is a run of steps that a node computes to fill a slot. It starts from a **source**,
  which is an earlier snapshot or the wave at rest.
- A **heartbeat** is how often the nodes repeat their messages, in case one was lost. It lasts
  4 × `--latency` + 20 ms, which is 24 ms by default.
- To **bench** a helper is to stop using it for a while, and to drop its snapshots. The imager does
  that when a helper has been silent, or a transfer has stalled, for over six heartbeats.
- To **respace** is to plan the snapshots again, for the slots that can now be used.
- To **give up** is to stop using all the helpers for good, so as to finish by the run's deadline.
- A **survey** describes the rock, the shots and their echoes. One is built in.

Times in milliseconds are simulated. A node takes 10 ms to compute a step, the imager takes 20 ms to
consume one, and each does one thing at a time.

## Running it

From the top of the project, build the program and image the built-in survey:

    stet build
    tmp/main --crash 2@8000 --stall 3@12000+500

This crashes node 2 at 8,000 ms, and holds up the snapshots that node 3 sends for 500 ms from 12,000
ms. It prints:

    8125 ms: node 2 went silent with 508 steps to go; kept 19 snapshots, and respaced for 18 slots
    12181 ms: node 3 had a transfer stall with 307 steps to go; kept 9 snapshots, and respaced for 12 slots
    12760 ms: node 3 is back with 288 steps to go; kept 11 snapshots, and respaced for 18 slots
    +----------------------------------------------------------------+
    |                                                                |
    |                                                                |
    |                                         ..       ..            |
    |                                      .:::.    ....             |
    |  ..::--===+*#%@@%##**#%@@@@%#****##=-:.     .                  |
    |        ...:::-=*###%%%%%##*########=.                          |
    |                  .:---:::::::---:.                             |
    |                                     =+*###*++++***++=---::: . .|
    |                                    .::..:::::::::..            |
    |                                                                |
    |               .......:.......                                  |
    |                  .  ..::::::...                                |
    |                                ....                        . . |
    |                                                              . |
    |        . .                                          ::....   . |
    |      .    .                      ... ......::::.::---:... . .  |
    |           .::::::::::--:::::::-+++++***++++=====--:           .|
    |.. .  .. .  .::--======+++++***=.                              :|
    |.  ..  :..:                                            .    .  .|
    |          . .                                               . : |
    +----------------------------------------------------------------+
    checksum        a5f8cfa2be4935f4
    steps           600
    repeated steps  1592
    forward pass    6277 ms
    waiting         243 ms
    total time      18520 ms
    slots used      6 of 6 on the fullest node

`tmp/main --nodes 1` prints the same image and checksum, but waits for 22,140 ms.

### Reading the report

**The first lines** say when the imager respaced, and why. "kept 19 snapshots, and respaced for 18
slots" breaks no rule: the 19 include the imager's own, and the 18 are the slots of the three
helpers that are left. A helper that restarts too quickly to be missed is said to have "lost its
snapshots". If it only loses unfinished work, no line is printed, though the run may take longer.

**The picture** here shows a layer that's broken by a fault, above a dipping one. The rock has 40
rows and 80 columns, counted from 0. The picture shows rows 12 to 31 and columns 8 to 71, and
amplifies the deeper rows. It's scaled to its strongest cell, however faint that is, so a short run
can draw a false layer.

**The last lines** sum the run up:

| Line | Meaning |
|-|-|
| `checksum` | It covers the integer in every cell of the image, for comparing one run with another. |
| `repeated steps` | These are all the forward steps that any node computed, less `--steps`. |
| `forward pass` | This is the time until the imager has the last step. |
| `waiting` | This is any later time in which it lacks the next step, even if it's computing that itself. |
| `total time` | This is those two times, and 20 ms for each step. |
| `slots used` | This is the most slots that any node had in use at once. |

### Options

| Option | Meaning |
|-|-|
| `--survey FILE` | Image your own rock, shots and echoes, as described below. |
| `--steps`, `--nodes`, `--slots` | Set the size of the run. The usual job has 600 steps, on 5 nodes with 6 slots each. |
| `--crash NODE@START[+LENGTH]` | Crash a helper, for good or until it restarts empty after LENGTH ms. You can give several. |
| `--stall NODE@START[+LENGTH]` | Hold up the snapshots that a node sends, for good or for LENGTH ms. You can give several. |
| `--loss PERCENT`, `--latency MS`, `--seed N` | Lose and delay messages at random. By default none is lost, and the latency is 1 ms. |
| `--trace` | Print each stretch's source, and each step as it's consumed. |
| `--numbers` | Print the integers of all 40 rows and 80 columns, in place of the picture. |
| `--harder` | Draw the layers that are harder than the rock that you assumed, in place of the softer ones. |
| `--echoes` | Print only the echoes, as described below, whatever other output is asked for. |

`--steps` can be up to 100000, `--nodes` up to 1000, and `--nodes` times `--slots` up to 20000.
The program exits with 2 for a larger size, a wrong option or a refused survey, and with 3 if its
output couldn't be written.

## Your own survey

`--survey FILE` replaces the built-in rock, shots and echoes. The **model** is the rock that you
assume, and the image shows where the real rock differs from it. This survey has a sill, which is a
thin, level layer. Save it as sill.txt:

    # A hard sill, under rock that stiffens with depth
    model 0 39 0 79 78
    model 0 18 0 79 74
    model 0 13 0 79 70
    real 24 24 20 59 100
    shot 0 20
    shot 120 60
    shot 240 40
    shot 360 30
    shot 480 50

The sill is harder than the model, so draw it with `--harder`. Without that, it's a blank between
two false layers.

    tmp/main --survey sill.txt --harder

The checksum is 159c12660d0f8b36, and the picture has the sill in row 24:

    |            :--=+++++***##%@@@%%@%%@@@%%#***++++==-:            |

`--echoes` prints an `echo` line for each column. To add noise or drop receivers, put those in place
of the `real` line, and edit them. Unedited, they give the same image.

    grep -v '^real' sill.txt > field.txt
    tmp/main --survey sill.txt --echoes >> field.txt
    tmp/main --survey field.txt --harder

A receiver in the field also hears the shots' own sound, far louder than the layers. To have that
taken out of your `echo` lines, add the line `raw`. `--echoes` then prints raw recordings too, so
this gives the same image again:

    echo raw >> sill.txt
    grep -v '^real' sill.txt > field.txt
    tmp/main --survey sill.txt --echoes >> field.txt
    tmp/main --survey field.txt --harder

For a survey with both `raw` and `echo` lines, `--echoes` prints only the columns and values that
were given, in column order and cut off at `--steps`.

### The file's format

Spaces or tabs separate words, and Windows line ends are fine. Blank lines, and those whose first
word starts with `#`, are skipped. Numbers are whole. Rows are 0 to 39 and columns 0 to 79, as in
`--numbers`. These lines can come in any order:

| Line | Meaning |
|-|-|
| `model TOP BOTTOM LEFT RIGHT STIFFNESS` | Paint a rectangle, edges included, of the rock that you assume. Stiffness is 1 to 100, and 96 where unpainted. Later lines paint over earlier ones. The nodes' wave and the played-back echoes both travel through this model. |
| `real TOP BOTTOM LEFT RIGHT STIFFNESS` | Paint over a copy of the finished model. The echoes are then this rock's surface pressures less the model's. |
| `shot STEP COLUMN` | Fire the wavelet at the surface, row 8, starting on the way from STEP (0 to 99999) to the next. Overlapping shots add up. |
| `echo COLUMN V1 V2 …` | Give what was recorded there after step 1, step 2 and so on: one or more values, from -999999999 to 999999999. Nothing is played back where no value is given. |
| `raw` | The values on all the `echo` lines are raw recordings, with the shots' own sound still in them. Each one, even a 0, is played back less the model's surface pressure at that column after that step. With `real` lines or no echoes, it doesn't change the image. |

Shots and echoes beyond `--steps` go unused, so a short run is a preview. But the picture is scaled
to its strongest cell, so a preview can draw a false layer. With `--harder --steps 60`, the sill's
survey draws one in row 19.

A survey is refused, with exit code 2 and nothing on standard output, for the first of these that
applies:

1. The file can't be read.
2. A line is wrong, and the first such is named. That includes reversed edges, a second `echo` for a
   column, and mixing `real` with `echo`.
3. There's no `shot` line.
4. It's too loud: within `--steps`, some cell's pressure would go beyond 9,000,000 either way, in
   the model, in the real rock, or as any echo is played back. For raw recordings, that's after
   the shots' own sound is taken out.

## The deadline

Helpers can slow a run down, so every run has a deadline in simulated time, whatever crashes,
stalls, is lost or is late.

- The *lone time* for N steps is the total time of `--steps N --nodes 1` with the same `--slots`.
- The *deadline* is one and a half times the lone time for all the steps, plus 1,000 ms. The usual
  job takes 40,140 ms alone, so its deadline is 61,210 ms.
- As soon as the time so far, plus the lone time for the steps still to go, reaches the deadline,
  the imager gives up on all its helpers for good. A step that's partly consumed is still to go.

It then finishes alone by the deadline, with the same image. At `--latency 1000` it says:

    21070 ms: gave up on the helpers with 600 steps to go; finishing alone

If its last helper was benched with no snapshots kept, and none has come back since, the imager
carries on uninterrupted, and ends by the time of that bench plus the lone time for the steps then
to go. Otherwise it plans the remaining steps afresh.

No helper is reported afterwards, even by `--trace`, but their work counts in the repeated steps.
Nobody can foresee whether helpers will pay, so a run that gives up might have finished sooner had
it kept them. Mild faults never make a run of up to 45 steps, 5 nodes and 5 slots give up, but they
can make a larger one. *Mild faults* are one crash or stall, up to 5% loss and a latency of 1 or 2.

When `--slots` is at least `--steps`, helpers can't save time. Such a run leaves them unused, and
prints just what `--nodes 1` prints, whatever its faults.

## Real time and memory

On a real clock, 100,000 steps take about 12 s and 75 MB by default. Each of these takes up to 30 s:

    tmp/main --steps 5000 --nodes 200 --slots 100 --loss 30
    tmp/main --steps 20000 --nodes 200 --slots 100
    tmp/main --steps 100000 --nodes 1 --slots 20000

With a survey of 1,000 shots and all 80 echoes in full, 100,000 steps take about a quarter longer
than with the built-in one, and about 165 MB, whether or not the echoes are raw.

20,000 slots in use take 1.1 GB, and faults can take more. For instance,
`--steps 10000 --nodes 2 --slots 9999 --stall 1@119000+5000` takes about 2.3 GB.

Some runs within the limits are slow:
- **With one slot,** the time grows with the square of the steps. On one node, or after giving up on
  the helpers, 3,000 take most of a minute, so 100,000 would take over half a day. Two slots would
  take several minutes.
- **Helpers with thousands of slots each** are slow, since every order and status lists all of a
  node's steps. `--steps 100000 --nodes 2 --slots 10000` takes minutes.
- **Many steps on many nodes** are slow, since every simulated millisecond is played on every node.
  `--steps 100000 --nodes 1000 --slots 20` takes minutes.
- **Many steps with many slots and heavy loss** are slow, since each respacing plans all the slots
  again. `--steps 20000 --nodes 200 --slots 100 --loss 30` takes many minutes.

## What is proved

The compiler proves the following for every setup and every fault. The next section says
where these proofs stop, under the same subjects.

- **The image.** The backward pass consumes each step exactly once, in descending order. Every
  snapshot has the integers that the wave formula gives for its step, so the image is exactly that
  of an uninterrupted run.
- **The wave.** Sound moves at most one row or column a step, and never from one side to the other.
- **The survey.** The image is made from the survey's model, shots and echoes. Overlapping shots add
  up. A given echo is played back as it is, or less the model's pressure if it's raw, and nothing is
  played back where none is given. With `real` lines, the echoes are the real rock's pressures less
  the model's. Raw recordings of a rock, at every column and for every step, give exactly the image
  that `real` lines for that rock give, if neither survey is too loud.
- **`--echoes`.** It works out values that give the same image in place of the `real` or `echo`
  lines, if `--steps` and the survey's other lines stay the same. For a survey with `raw` and `echo`
  lines, they're exactly the given values, cut off at `--steps`.
- **Too loud.** A correctly written survey file is refused if, and only if, a pressure would go
  beyond 9,000,000. Otherwise every cell of its image fits in 64 bits, and any image can be drawn. A
  refusal exits with 2 before the report starts.
- **The slots.** No node ever fills more slots than `--slots` gives it, even after a restart. No
  node is ordered to hold more than that, and each takes on every step in its latest orders.
- **The cheapest source.** A node starts each stretch from the source with the lowest estimated
  cost, among the wave at rest, its own snapshots (even one that it's just been told to free) and
  those that its latest orders list. Orders list every snapshot that the imager counts as built.
- **Respacing.** Snapshots are only planned on helpers that aren't benched. A helper is benched
  after six heartbeats of silence, or when the imager acts on a stall that it's to blame for. Its
  earlier benches are forgiven when it delivers a snapshot to the imager, and by no other message.
- **Finishing.** The plan can't get stuck. Some node is always ordered to build a step, or to hold
  the one that's needed next, and the plan never lacks a slot that it needs.
- **The deadline.** The imager gives up in just the millisecond that the rule says, and never plans
  on a helper again. So a run that keeps its helpers ends by the deadline, and one that gives up has
  exactly the lone time left.
- **A slot for every step.** Such a run has no helpers.
- **The size.** No run starts on a size that's over the limits.
- **The report.** The repeated steps are all the forward steps that any node computed, less the
  number of steps. The total time is the forward pass, the waiting and 20 ms for each step. The
  report can't depend on anything but the options and the survey.

## What is only tested

| Subject | It's tested, but not proved, that |
|-|-|
| The wave | The formula behaves as a wave, and its image is brightest on the layers. The proofs take it as it's written, and don't say that it's good physics. |
| The survey | The file is read correctly, its wrong lines are found, the rock is painted, and that survey is the one that's handed to the run. |
| | A survey changes no line of the report but the image and its checksum. |
| `--echoes` | Its values are printed as they are, and read back the same. |
| Too loud | The built-in survey isn't too loud in 600 steps. The program doesn't check that one. |
| The cheapest source | The snapshots that orders list really exist, and the imager hears of new ones promptly. |
| | Fetch times are estimated as NOTES.md says. |
| Respacing | Stalls and quick restarts are noticed and acted on, and a healthy helper isn't benched. |
| | A bench lasts as long as it should, and the right snapshots are kept. |
| Finishing | The nodes carry out their orders, and a run finishes at all. That's tried under generated crashes, stalls and lost messages, even with the deadline taken away. |
| The deadline | A run that gives up ends in the lone time that's left. |
| | The lone times, which come from a formula, match real runs. |
| | A lone node never gives up. Nor do runs of up to 45 steps, 5 nodes and 5 slots with mild faults. |
| | Giving up is reported once, and no helper or helper's snapshot appears in the report after it. |
| | Giving up doesn't interrupt an imager that was left alone with no snapshots. |
| A slot for every step | The latency and the faults change nothing in such a run's report. |
| The size | The limits themselves are allowed, and a refusal says what it should. |
| The report | The forward pass ends, and the waiting begins, at the right moment. |
| | The options are read correctly, the results are printed as they are, and `--harder` changes only the picture. |
| The simulation | The network's delays and faults, and the time that a forward step takes, are as described. |
| Speed | A lone imager repeats the fewest steps possible, and helpers take away most of the waiting. |
| | Runs with 20,000 slots finish in good time on a real clock. The three runs under "Real time and memory" are only tried by hand, with slow/large-pools.sh. |

A few things are checked as the program runs, and a failure would stop it. No integer may overflow,
and no index may be out of range. Only the modeled wave may be consumed, and a chosen snapshot has
to be still in its slot. Only helpers may send statuses, and only to the imager.

## Working on it

SPEC.md is the owner's brief, and NOTES.md has the rules that a change has to keep. Check a change
with `stet prove --thorough` and `stet test --thorough --scripts`.

- src/main.stet reads the options, and src/simulation.stet runs the nodes and the network a
  millisecond at a time.
- Every node fills its slots with the steps in its orders, and picks each stretch's source itself
  (src/holder.stet, src/slots.stet).
- The imager spaces snapshots over the helpers' slots by the binomial rule (src/spacing.stet), and
  spends up to half of those slots on the steps that will be needed soonest (src/plan.stet). Its own
  slots take in the next few steps.
- The imager also benches helpers and gives up on them (src/imager.stet, src/roster.stet,
  src/deadline.stet). With no helpers left, it finishes alone.
- A survey is read in src/survey_file.stet, and its echoes are worked out in src/recording.stet.
  src/wave.stet has the wave formula, and src/backward.stet makes the image.
- A module's tests are beside it. Those in src/command/ run the whole command on a simulated
  machine, and the scripts in test/ run the built program.
