// The owner's own runs, line for line. Any change to the plan or its timing shows here.
import server/scenarios
import ../main { with_tool }
import ./printout { printout_of }

test "a lone node builds each step from the nearest one that it has kept" with scenarios {
  with_tool(() => {
    printed = printout_of("--steps 5 --nodes 1 --slots 2 --trace")
    expect printed.events == [
      "0 ms: node 0 builds step 3 from rest, in about 30 ms",
      "30 ms: node 0 builds step 5 from its own step 3, in about 20 ms",
      "69 ms: step 5 is consumed",
      "70 ms: node 0 builds step 4 from its own step 3, in about 10 ms",
      "99 ms: step 4 is consumed",
      "100 ms: node 0 builds step 1 from rest, in about 10 ms",
      "119 ms: step 3 is consumed",
      "130 ms: node 0 builds step 2 from its own step 1, in about 10 ms",
      "159 ms: step 2 is consumed",
      "179 ms: step 1 is consumed",
    ]
    expect printed.checksum == "57e5e0d576498399"
    expect printed.figures == [
      "steps           5",
      "repeated steps  3",
      "forward pass    50 ms",
      "waiting         30 ms",
      "total time      180 ms",
      "slots used      2 of 2 on the fullest node",
    ]
  })
}

test "a helper is benched each time that its fetch from the imager stalls" with scenarios {
  with_tool(() => {
    printed = printout_of("--steps 60 --nodes 2 --slots 3 --crash 1@0+700 --stall 0@0")
    expect printed.events == [
      "145 ms: node 1 went silent with 60 steps to go; kept 0 snapshots, and respaced for 3 slots",
      "726 ms: node 1 is back with 60 steps to go; kept 2 snapshots, and respaced for 3 slots",
      "893 ms: node 1 had a transfer stall with 59 steps to go; kept 2 snapshots, and respaced for 3 slots",
      "2045 ms: node 1 is back with 39 steps to go; kept 1 snapshot, and respaced for 3 slots",
      "2310 ms: node 1 had a transfer stall with 39 steps to go; kept 2 snapshots, and respaced for 3 slots",
    ]
    expect printed.checksum == "08825c9cca134051"
    expect printed.figures == [
      "steps           60",
      "repeated steps  180",
      "forward pass    745 ms",
      "waiting         2095 ms",
      "total time      4040 ms",
      "slots used      3 of 3 on the fullest node",
    ]
  })
}

test "lost messages can look like a crash or a stall" with scenarios {
  with_tool(() => {
    printed = printout_of("--steps 121 --nodes 7 --slots 2 --latency 5 --seed 5343 --loss 20")
    expect printed.events == [
      "1338 ms: node 6 went silent with 121 steps to go; kept 3 snapshots, and respaced for 10 slots",
      "2315 ms: node 6 is back with 113 steps to go; kept 9 snapshots, and respaced for 12 slots",
      "2385 ms: node 5 had a transfer stall with 113 steps to go; kept 8 snapshots, and respaced for 10 slots",
      "3363 ms: node 5 is back with 95 steps to go; kept 10 snapshots, and respaced for 12 slots",
    ]
    expect printed.checksum == "77ff87d9360e29bd"
    expect printed.figures == [
      "steps           121",
      "repeated steps  449",
      "forward pass    1851 ms",
      "waiting         3416 ms",
      "total time      7687 ms",
      "slots used      2 of 2 on the fullest node",
    ]
  })
}

test "after a quick restart, the lost snapshots are respaced and the rest are used" with scenarios {
  with_tool(() => {
    printed = printout_of("--steps 26 --nodes 4 --slots 2 --crash 1@350+1 --trace")
    expect printed.events == [
      "1 ms: node 3 builds step 10 from rest, in about 100 ms",
      "104 ms: node 1 builds step 17 from step 10 on node 3, in about 77 ms",
      "192 ms: node 3 builds step 20 from step 17 on node 1, in about 37 ms",
      "238 ms: node 2 builds step 23 from step 20 on node 3, in about 37 ms",
      "285 ms: node 1 builds step 25 from step 23 on node 2, in about 27 ms",
      "313 ms: node 2 builds step 26 from step 25 on node 1, in about 17 ms",
      "331 ms: node 0 builds step 26 from step 26 on node 2, in about 7 ms",
      "331 ms: node 0 builds step 25 from step 25 on node 1, in about 7 ms",
      "338 ms: node 1 builds step 24 from step 23 on node 2, in about 16 ms",
      "341 ms: node 2 builds step 22 from step 20 on node 3, in about 31 ms",
      "353 ms: node 1 lost its snapshots with 26 steps to go; kept 5 snapshots, and respaced for 6 slots",
      "354 ms: node 1 builds step 16 from step 10 on node 3, in about 67 ms",
      "354 ms: node 1 builds step 24 from step 23 on node 2, in about 17 ms",
      "358 ms: step 26 is consumed",
      "371 ms: node 0 builds step 24 from step 24 on node 1, in about 6 ms",
      "378 ms: step 25 is consumed",
      "379 ms: node 1 builds step 21 from step 20 on node 3, in about 21 ms",
      "379 ms: node 0 builds step 23 from step 23 on node 2, in about 7 ms",
      "398 ms: step 24 is consumed",
      "399 ms: node 0 builds step 22 from step 22 on node 2, in about 6 ms",
      "418 ms: step 23 is consumed",
      "419 ms: node 0 builds step 21 from step 21 on node 1, in about 6 ms",
      "426 ms: node 1 builds step 13 from step 10 on node 3, in about 43 ms",
      "438 ms: step 22 is consumed",
      "439 ms: node 0 builds step 20 from step 20 on node 3, in about 7 ms",
      "443 ms: node 2 builds step 18 from step 16 on node 1, in about 27 ms",
      "455 ms: node 3 builds step 17 from step 16 on node 1, in about 20 ms",
      "458 ms: step 21 is consumed",
      "472 ms: node 2 builds step 19 from its own step 18, in about 10 ms",
      "478 ms: step 20 is consumed",
      "483 ms: node 0 builds step 19 from step 19 on node 2, in about 6 ms",
      "483 ms: node 0 builds step 18 from step 18 on node 2, in about 6 ms",
      "490 ms: node 2 builds step 4 from rest, in about 40 ms",
      "490 ms: node 2 builds step 15 from step 13 on node 1, in about 27 ms",
      "508 ms: step 19 is consumed",
      "509 ms: node 0 builds step 17 from step 17 on node 3, in about 10 ms",
      "526 ms: node 3 builds step 14 from step 13 on node 1, in about 23 ms",
      "528 ms: step 18 is consumed",
      "529 ms: node 0 builds step 16 from step 16 on node 1, in about 6 ms",
      "537 ms: node 1 builds step 11 from step 10 on node 3, in about 24 ms",
      "548 ms: step 17 is consumed",
      "549 ms: node 0 builds step 15 from step 15 on node 2, in about 6 ms",
      "558 ms: node 2 builds step 7 from its own step 4, in about 30 ms",
      "568 ms: step 16 is consumed",
      "569 ms: node 0 builds step 14 from step 14 on node 3, in about 12 ms",
      "587 ms: node 3 builds step 12 from its own step 10, in about 20 ms",
      "588 ms: step 15 is consumed",
      "589 ms: node 0 builds step 13 from step 13 on node 1, in about 6 ms",
      "598 ms: node 1 builds step 9 from step 7 on node 2, in about 27 ms",
      "608 ms: step 14 is consumed",
      "609 ms: node 0 builds step 12 from step 12 on node 3, in about 14 ms",
      "626 ms: node 3 builds step 8 from step 7 on node 2, in about 17 ms",
      "628 ms: step 13 is consumed",
      "629 ms: node 0 builds step 11 from step 11 on node 1, in about 6 ms",
      "638 ms: node 1 builds step 5 from step 4 on node 2, in about 17 ms",
      "648 ms: step 12 is consumed",
      "649 ms: node 0 builds step 10 from step 10 on node 3, in about 14 ms",
      "665 ms: node 3 builds step 6 from step 5 on node 1, in about 24 ms",
      "668 ms: step 11 is consumed",
      "669 ms: node 0 builds step 9 from step 9 on node 1, in about 7 ms",
      "676 ms: node 1 builds step 1 from rest, in about 10 ms",
      "688 ms: step 10 is consumed",
      "689 ms: node 0 builds step 8 from step 8 on node 3, in about 14 ms",
      "706 ms: node 3 builds step 2 from rest, in about 20 ms",
      "708 ms: step 9 is consumed",
      "709 ms: node 0 builds step 7 from step 7 on node 2, in about 6 ms",
      "728 ms: node 2 builds step 3 from step 2 on node 3, in about 22 ms",
      "728 ms: step 8 is consumed",
      "729 ms: node 0 builds step 6 from step 6 on node 3, in about 14 ms",
      "748 ms: step 7 is consumed",
      "749 ms: node 0 builds step 5 from step 5 on node 1, in about 6 ms",
      "768 ms: step 6 is consumed",
      "769 ms: node 0 builds step 4 from step 4 on node 2, in about 6 ms",
      "788 ms: step 5 is consumed",
      "789 ms: node 0 builds step 3 from step 3 on node 2, in about 6 ms",
      "808 ms: step 4 is consumed",
      "809 ms: node 0 builds step 2 from step 2 on node 3, in about 14 ms",
      "828 ms: step 3 is consumed",
      "829 ms: node 0 builds step 1 from step 1 on node 1, in about 6 ms",
      "848 ms: step 2 is consumed",
      "868 ms: step 1 is consumed",
    ]
    expect printed.checksum == "6af31b8ce923d0ff"
    expect printed.figures == [
      "steps           26",
      "repeated steps  39",
      "forward pass    339 ms",
      "waiting         10 ms",
      "total time      869 ms",
      "slots used      2 of 2 on the fullest node",
    ]
  })
}
