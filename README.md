# backwave

Images a slice of rock by running a small integer wave model forward, and then consuming its steps
from last to first. Only a few states fit in memory, so simulated nodes lend snapshot slots and
recompute upcoming stretches ahead of need. When one crashes or a transfer stalls, they respace the
snapshots that remain.

## Running it

    stet build
    tmp/main --crash 2@8000 --stall 3@12000+500

This crashes node 2 at 8,000 ms of simulated time, and stalls what node 3 sends for 500 ms from
12,000. The image, shortened here, shows a faulted layer above a dipping one.

    8125 ms: node 2 went silent with 508 steps to go; kept 19 snapshots, and respaced for 18 slots
    12181 ms: node 3 had a transfer stall with 307 steps to go; kept 9 snapshots, and respaced for 12 slots
    12760 ms: node 3 is back with 288 steps to go; kept 11 snapshots, and respaced for 18 slots
    +----------------------------------------------------------------+
    |  ..::--===+*#%@@%##**#%@@@@%#****##=::.     .                  |
    |        ...:::-=*###%%%%%##*########=.                          |
    |                   :---:::::::---:.                             |
    |                                     =+*###*++++***++=---::: . .|
    |                                                                |
    |           ..::::::::::::::::::-+++++***++++====---:           .|
    |.. .  .. .   ::--======+++++**+=.                              :|
    +----------------------------------------------------------------+
    checksum        587858cc753364b6
    steps           600
    repeated steps  1592
    forward pass    6277 ms
    waiting         243 ms
    total time      18520 ms
    slots used      6 of 6 on the fullest node

`tmp/main --nodes 1` prints the same image and checksum, after 22 simulated seconds of waiting.

| Option | Meaning |
|-|-|
| `--steps`, `--nodes`, `--slots` | 600 steps on 5 nodes with 6 slots each, by default |
| `--crash NODE@START[+LENGTH]` | Crash a helper, and restart it empty after LENGTH ms. Repeatable |
| `--stall NODE@START[+LENGTH]` | Hold up the snapshots that a node sends, for LENGTH ms or for good. Repeatable |
| `--loss PERCENT`, `--latency MS`, `--seed N` | Lose and delay messages at random |
| `--trace` | Print each stretch's source, and each step as it's consumed |
| `--numbers` | Print the image's integers in place of the picture |

It exits with 2 for a wrong option. 100,000 steps take about half a minute and 75 MB.

## How it works

Node 0, the *imager*, runs the backward pass. The others are its *helpers*.

- **Every node** fills its slots with the steps that it's ordered to, and picks each stretch's
  source itself, from its own slots, its peers' or the wave at rest (src/holder.stet).
- **The imager** spaces snapshots over the helpers' slots by the binomial rule, and spends up to
  half of them on the gaps that will be needed soonest (src/plan.stet). Its own slots take in the
  next few steps.
- **A helper that goes silent or stalls** is benched, and the plan is respaced around the survivors
  (src/imager.stet, src/roster.stet). With no helpers left, the imager finishes alone.

## How sure it is

**Proved,** for every setup and fault:
- The backward pass consumes each step exactly once, in descending order.
- Every snapshot has the integers that the wave formula gives for its step. So a run that finishes
  has exactly the image of an uninterrupted run.
- A node never fills more slots than it was created with.
- When a node starts a stretch, no snapshot in its slots or on its list of its peers' has a lower
  estimated cost than the one that it picks. Keeping that list and the fetch estimates up to date
  is only tested.

**Only tested:**
- Runs finish, and respace when they should, under generated crashes, stalls and lost messages.
- The plan never orders more than a node has slots for.
- A lone imager repeats the fewest steps possible, and helpers take away most of the waiting.
- The formula behaves as a wave, and its image is brightest on the layers.
- What's printed, including the counts and times, and that it's the same each time.

**Checked as it runs:** that no integer overflows.
