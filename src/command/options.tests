// Which options are refused, and that the others take effect.
import server/scenarios { CommandResult, run_command }
import ../main { with_tool }
import ../network { Faults }
import ../outage { Outage }
import ../recording { built_in_recording }
import ../report
import ../simulation { Setup }

test "a wrong option is refused" with scenarios {
  with_tool(() => {
    result = run_command(
      each(
        "--steps 0",
        "--steps -1",
        "--steps x",
        "--nodes 0",
        "--slots 0",
        "--latency 0",
        "--what",
      )
    )
    expect result.exit_code == 2 and result.stdout == "" and result.stderr.starts_with("backwave: ")
  })
}

test "a crash has to name a helper and a time" with scenarios {
  with_tool(() => {
    result = run_command(each("--crash 0@5", "--crash 5@5", "--nodes 1 --crash 1@5", "--crash 1"))
    expect result.exit_code == 2 and result.stdout == "" and result.stderr.contains("--crash")
  })
}

test "a stall has to name a node, and a loss is a percentage" with scenarios {
  with_tool(() => {
    result = run_command(each("--stall 5@5", "--stall 1@x", "--loss 101", "--loss -1"))
    expect result.exit_code == 2 and result.stdout == ""
  })
}

test "a size that's over a limit is refused, with the options and the limit" with scenarios {
  with_tool(() => {
    (command, words) = each(
      ("--nodes 3 --slots 6667", "--nodes --slots 20000"),
      ("--nodes 1 --slots 20001", "--nodes --slots 20000"),
      ("--slots 4001", "--nodes --slots 20000"),
      ("--nodes 1001 --slots 1", "--nodes 1000"),
      ("--nodes 2147483647", "--nodes 1000"),
      ("--steps 100001", "--steps 100000"),
    )
    result = run_command(command)
    expect result.exit_code == 2 and result.stdout == ""
    expect words.words().all(word => result.stderr.words().has(word))
  })
}

test "--help gives the limits" with scenarios {
  with_tool(() => {
    (option, limit) = each(
      ("--steps", "(1 to 100000)"),
      ("--nodes", "(1 to 1000)"),
      ("--slots", "--nodes times --slots at most 20000"),
    )
    help = run_command("--help").stdout
    expect help.lines().any(line => line.trim().starts_with(option) and line.contains(limit))
  })
}

test "the longest outage that can be written is the same as one that never ends" with scenarios {
  with_tool(() => {
    command = "--steps 30 {each("--stall", "--crash")} 1@{each(0, 5)}"
    longest = run_command("{command}+72057594037927936")
    expect longest.exit_code == 0 and longest == run_command(command)
  })
}

test "every option reaches the simulation" with scenarios {
  setup = Setup {
    steps: 40,
    nodes: 4,
    slots: 3,
    latency: 2,
    seed: 7,
    crashes: [Outage { node: 1, start: 300, length: 50 }, Outage { node: 3, start: 900 }],
    network: Faults { loss: 10, stalls: [Outage { node: 2, start: 400, length: 600 }] },
  }

  var expected = ""
  outcome = simulation.run(
    setup,
    built_in_recording(40),
    (now, event) => expected.add(report.event_line(now, event)),
  )
  expected.add(report.numbers(outcome.image) + report.summary(setup, outcome))
  with_tool(() => {
    sizes = "--steps 40 --nodes 4 --slots 3 --latency 2 --seed 7"
    faults = "--crash 1@300+50 --crash 3@900 --loss 10 --stall 2@400+600"
    expect run_command("{sizes} {faults} --trace --numbers")
      == CommandResult { exit_code: 0, stdout: expected }
  })
}
