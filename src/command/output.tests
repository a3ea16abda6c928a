// What a report shows: its image, its figures and its events.
import codec
import sha256
import server/scenarios { run_command }
import ../main { with_tool }
import ./printout { Printout, printout_of }

test "it draws the image in a frame" with scenarios {
  with_tool(() => {
    Printout { events, image, .. } = printout_of("--steps 60")
    expect events == [] and image.all(line => line.size == 66)
    expect image[0].starts_with("+--") and image[21] == image[0]
    expect image[1..21].any(line => line.contains("@"))
  })
}

test "--numbers prints the integers that the checksum covers" with scenarios {
  with_tool(() => {
    printed = printout_of("--steps 60 --numbers")
    expect printed.events == [] and printed.numbers().size == 40 * 80
    expect printed.checksum == codec.hex(sha256.sha256(printed.image.join("\n") + "\n")[..8])
  })
}

test "--harder changes the picture and nothing else" with scenarios {
  with_tool(() => {
    command = "--steps 40 --trace --crash 1@300"
    softer = printout_of(command)
    harder = printout_of("{command} --harder")
    expect harder.image != softer.image
    expect (harder.image[0], harder.image[21]) == (softer.image[0], softer.image[21])
    expect Printout { ..harder, image: softer.image } == softer
    expect run_command("{command} --numbers --harder") == run_command("{command} --numbers")
  })
}

test "it reports the repeated steps and the time spent waiting" with scenarios {
  with_tool(() => {
    printed = printout_of("--steps 2 --nodes 1 --slots 1")
    expect printed.events == []
    expect printed.figures == [
      "steps           2",
      "repeated steps  1",
      "forward pass    20 ms",
      "waiting         10 ms",
      "total time      70 ms",
      "slots used      1 of 1 on the fullest node",
    ]
  })
}

test "it says when it respaces, and why" with scenarios {
  with_tool(() => {
    expect printout_of("--steps 30 --nodes 2 --slots 3 --crash 1@0").events == [
      "145 ms: node 1 went silent with 30 steps to go; kept 0 snapshots, and respaced for 3 slots",
    ]
  })
}

test "a quick restart that loses only unfinished work costs time, but prints no line"
    with scenarios {
  with_tool(() => {
    command = "--steps 60 --nodes 4 --slots 3"
    restarted = printout_of("{command} --crash 1@100+1")
    expect restarted.events == [] and restarted.figures.has("total time      2049 ms")
    expect printout_of(command).figures.has("total time      1928 ms")
  })
}

test "--trace shows where each stretch comes from" with scenarios {
  with_tool(() => {
    printed = printout_of("--steps 3 --nodes 2 --slots 2 --trace")
    expect printed.events.filter_map(line => line.cut_text(" ms: ").1) == [
      "node 1 builds step 2 from rest, in about 20 ms",
      "node 1 builds step 3 from its own step 2, in about 10 ms",
      "node 0 builds step 3 from step 3 on node 1, in about 7 ms",
      "node 0 builds step 2 from step 2 on node 1, in about 7 ms",
      "node 1 builds step 1 from rest, in about 10 ms",
      "step 3 is consumed",
      "node 0 builds step 1 from step 1 on node 1, in about 7 ms",
      "step 2 is consumed",
      "step 1 is consumed",
    ]
  })
}

test "the same command prints the same report, and another seed gives the same image"
    with scenarios {
  with_tool(() => {
    command = "--steps 40 --loss 20 --crash 1@500+200 --stall 2@600 --numbers"
    first = run_command(command)
    other = run_command("{command} --seed 2")
    expect run_command(command) == first and other != first
    expect Printout(other).checksum == Printout(first).checksum
  })
}
