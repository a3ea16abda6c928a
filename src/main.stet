import cli
import io
import ./backward { BackwardPass }
import ./report
import ./snapshot { Snapshot }

type Count = Int where 1 <= it < 1 << 31

// Runs a wave model forward, visits its steps from last to first, and prints the image.
data Options {
  steps: Count = 600,  // how many steps the wave takes
  numbers: Bool,       // print the image's integers in place of the picture
}

Options is cli.Cli

fn main() -> u8 {
  options = cli.read<Options>("backwave") catch e { return cli.report(e) }
  var latest = Snapshot.at_rest(:uniform), states = List<Snapshot>()
  for _ in 0..options.steps {
    latest.advance()
    states.push(latest)
  }

  var pass = BackwardPass.new(options.steps)
  while not pass.is_finished() {
    stored = states.last_where(state => state.step == pass.next) else panic("every step is stored")
    pass.consume(stored)
  }

  image = if options.numbers { report.numbers(pass.image) } else { report.picture(pass.image) }
  io.write_stdout("{image}checksum  {report.checksum(pass.image)}\n") catch e {
    return io.report(3, "backwave: the output is incomplete: {e}")
  }

  0
}
