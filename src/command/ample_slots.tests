// With a slot for every step, a run leaves its helpers unused.
import server/scenarios { run_command }
import ../drawn { Brief, Few, Offset, Sixteenths }
import ../main { with_tool }
import ../network { Percent }
import ./printout { printout_of }

test "with a slot for every step, mild faults don't make the usual job give up" with scenarios {
  with_tool(() => {
    printed = printout_of("--slots 600 {each("--crash 1@3000+1", "--latency 2 --loss 5")}")
    expect printed.events == []
    expect printed.checksum == "a5f8cfa2be4935f4"
    expect printed.figures == [
      "steps           600",
      "repeated steps  0",
      "forward pass    6000 ms",
      "waiting         0 ms",
      "total time      18000 ms",
      "slots used      600 of 600 on the fullest node",
    ]
  })
}

test "with a slot for every step, the latency doesn't matter" with scenarios {
  with_tool(() => {
    expect run_command("--steps 2 --latency 2147483647") == run_command("--steps 2 --nodes 1")
    expect run_command("--steps 1 --nodes 2 --slots 1 --latency 5000")
      == run_command("--steps 1 --nodes 1 --slots 1")
  })
}

test "with a slot for every step, the options are still checked" with scenarios {
  with_tool(() => {
    (option, value) =
      each(("--crash", "5@5"), ("--crash", "0@5"), ("--stall", "5@5"), ("--nodes", "34"))
    result = run_command("--slots 600 {option} {value}")
    expect result.exit_code == 2 and result.stdout == "" and result.stderr.contains(option)
  })
}

test "with a slot for every step, any run prints just what one node does" (
  steps: Brief,
  spare_slots: Offset,
  helpers: Few,
  latency: Few,
  seed: u16,
  crash: (Sixteenths, Sixteenths),
  stall: (Offset, Sixteenths),
  loss: Percent,
) with scenarios {
  size = "--steps {steps} --slots {steps + spare_slots} --trace"
  others = "--nodes {helpers + 1} --latency {latency.pow(5)} --seed {seed} --loss {loss} "
    + "--crash 1@{crash.0 * 40}+{crash.1 * 20} --stall {stall.0 % (helpers + 1)}@{stall.1 * 40}"
  with_tool(() => {
    alone = run_command("{size} --nodes 1")
    expect alone.exit_code == 0 and run_command("{size} {others}") == alone
  })
}
