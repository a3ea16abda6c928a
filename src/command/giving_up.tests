// Giving up on the helpers at the deadline.
import server/scenarios
import ../main { with_tool }
import ./printout { printout_of }

test "it says when it gives up on the helpers, with or without --trace" with scenarios {
  with_tool(() => {
    trace = each("", " --trace")
    printed = printout_of("--steps 2 --nodes 2 --slots 1 --latency 300{trace}")
    expect printed.events.filter(line => line.contains("gave up"))
      == ["1075 ms: gave up on the helpers with 1 step to go; finishing alone"]
    expect printed.events[if trace == "" { 0 } else { 3 }].contains("gave up")
    expect printed.figures == [
      "steps           2",
      "repeated steps  3",
      "forward pass    838 ms",
      "waiting         227 ms",
      "total time      1105 ms",
      "slots used      1 of 1 on the fullest node",
    ]
  })
}

test "the largest latency doesn't hold a run up past its deadline" with scenarios {
  with_tool(() => {
    printed = printout_of("--steps 2 --slots 1 --latency 2147483647")
    expect printed.events == ["1035 ms: gave up on the helpers with 2 steps to go; finishing alone"]
    expect printed.checksum == "57e5e0d576498399"
    expect printed.figures == [
      "steps           2",
      "repeated steps  1",
      "forward pass    1055 ms",
      "waiting         10 ms",
      "total time      1105 ms",
      "slots used      1 of 1 on the fullest node",
    ]
  })
}

test "giving up doesn't interrupt an imager that was left alone with no snapshots" with scenarios {
  with_tool(() => {
    printed = printout_of("--slots 300 --nodes 2 --crash 1@6000")
    expect printed.events == [
      "6143 ms: node 1 went silent with 600 steps to go; kept 0 snapshots, and respaced for 300 slots",
      "11500 ms: gave up on the helpers with 600 steps to go; finishing alone",
    ]
    expect printed.checksum == "a5f8cfa2be4935f4"
    expect printed.figures == [
      "steps           600",
      "repeated steps  849",
      "forward pass    12143 ms",
      "waiting         3000 ms",
      "total time      27143 ms",
      "slots used      300 of 300 on the fullest node",
    ]
  })
}

test "once a helper has come back, giving up makes the imager start over" with scenarios {
  with_tool(() => {
    printed = printout_of("--steps 300 --nodes 2 --slots 150 --crash 1@3000+900")
    expect printed.events == [
      "3136 ms: node 1 went silent with 300 steps to go; kept 0 snapshots, and respaced for 150 slots",
      "3901 ms: node 1 is back with 300 steps to go; kept 0 snapshots, and respaced for 150 slots",
      "6250 ms: gave up on the helpers with 300 steps to go; finishing alone",
    ]
    expect printed.checksum == "faf81aa76a97ba4a"
    expect printed.figures == [
      "steps           300",
      "repeated steps  633",
      "forward pass    7741 ms",
      "waiting         1500 ms",
      "total time      15241 ms",
      "slots used      150 of 150 on the fullest node",
    ]
  })
}
