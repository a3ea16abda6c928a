// These tests run the real main on a simulated machine.
import codec
import sha256
import server/scenarios { CommandResult, run_command, start_command }

fn with_tool(scene: fn()) { scenarios.run(main, autostart: false, scene) }

test "it draws the image in a frame" with scenarios {
  with_tool(() => {
    lines = run_command("--steps 60").stdout.lines().map(line => "{line}")
    expect lines[..22].all(line => line.size == 66)
    expect lines[0].starts_with("+--") and lines[21] == lines[0]
    expect lines[1..21].any(line => line.contains("@"))
  })
}

test "--numbers prints the integers that the checksum covers" with scenarios {
  with_tool(() => {
    output = run_command("--steps 60 --numbers").stdout
    (numbers, rest) = output.cut_text("checksum")
    expect numbers.lines().size == 40 and numbers.words().count() == 40 * 80
    expect rest is some(text) and text.trim().starts_with(codec.hex(sha256.sha256(numbers)[..8]))
  })
}

test "a wrong option is refused" with scenarios {
  with_tool(() => {
    result = run_command(
      each(
        "--steps 0",
        "--steps -1",
        "--steps x",
        "--nodes 0",
        "--slots 0",
        "--latency 0",
        "--what",
      )
    )
    expect result.exit_code == 2 and result.stdout == "" and result.stderr.starts_with("backwave: ")
  })
}

test "it reports the repeated steps and the time spent waiting" with scenarios {
  with_tool(() => {
    lines = run_command("--steps 2 --nodes 1 --slots 1").stdout.lines().map(line => "{line}")
    expect lines[23..] == [
      "steps           2",
      "repeated steps  1",
      "forward pass    20 ms",
      "waiting         10 ms",
      "total time      70 ms",
      "slots used      1 of 1 on the fullest node",
    ]
  })
}

test "a crash has to name a helper and a time" with scenarios {
  with_tool(() => {
    result = run_command(each("--crash 0@5", "--crash 5@5", "--nodes 1 --crash 1@5", "--crash 1"))
    expect result.exit_code == 2 and result.stdout == "" and result.stderr.contains("--crash")
  })
}

test "it says when it respaces, and why" with scenarios {
  with_tool(() => {
    output = run_command("--steps 30 --nodes 2 --slots 3 --crash 1@0").stdout
    expect output.lines()[0]
      == "145 ms: node 1 went silent with 30 steps to go; kept 0 snapshots, and respaced for 3 slots"
  })
}

test "a stall has to name a node, and a loss is a percentage" with scenarios {
  with_tool(() => {
    result = run_command(each("--stall 5@5", "--stall 1@x", "--loss 101", "--loss -1"))
    expect result.exit_code == 2 and result.stdout == ""
  })
}
