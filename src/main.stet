import cli
import io
import ./report
import ./simulation { Count, Setup }

// Runs a wave model forward on simulated nodes, visits its steps from last to first, and prints the
// image of the rock.
data Options {
  steps: Count = 600,  // how many steps the wave takes
  nodes: Count = 5,    // how many nodes there are, including the imager, node 0
  slots: Count = 6,    // how many snapshots each node can hold
  latency: Count = 1,  // a message takes from N to 2N milliseconds
  seed: Int = 1,       // chooses the network's random delays
  numbers: Bool,       // print the image's integers in place of the picture
}

Options is cli.Cli

fn Options.setup(self) -> Setup {
  Setup { steps: @steps, nodes: @nodes, slots: @slots, latency: @latency, seed: @seed }
}

fn run(options: Options, print: fn([u8]) fails io.Error) {
  setup = options.setup()
  outcome = simulation.run(setup, (_, _) => {})
  print(if options.numbers { report.numbers(outcome.image) } else { report.picture(outcome.image) })
  print(report.summary(setup, outcome))
}

fn main() -> u8 {
  options = cli.read<Options>("backwave") catch e { return cli.report(e) }
  io.with_stdout(print => run(options, print)) catch e {
    return io.report(3, "backwave: the output is incomplete: {e}")
  }

  0
}
