import cli
import io
import ./echo_lines
import ./loudness { TooLoud, is_quiet, is_quiet_played_back }
import ./network { Faults, Percent }
import ./outage { Outage }
import ./recording { Recording }
import ./report { Contrast }
import ./simulation { Count, Setup }
import ./survey { Survey }
import ./survey_file { FormatError }

// Larger runs would take too much memory or time.
type StepCount = Int where 1 <= it <= 100_000
type NodeCount = Int where 1 <= it <= 1000

type SlotsPerNode = Int
  where 1 <= it <= 20_000, "must be at least 1, and --nodes times --slots can't be above 20000"

// Runs a wave model forward on simulated nodes, visits its steps from last to first, and prints the
// image of the rock.
data Options {
  survey: cli.File?,       // take the rock, shots and echoes from this file (see README.md)
  steps: StepCount = 600,  // how many steps the wave takes
  nodes: NodeCount = 5,    // how many nodes there are, including the imager, node 0
  // how many snapshots each node can hold, with --nodes times --slots at most 20000
  slots: SlotsPerNode = 6,
  latency: Count = 1,  // a message takes from N to 2N milliseconds
  seed: Int = 1,       // chooses the network's random delays and losses
  // crash a helper at START ms, and restart it after LENGTH ms if that's given
  crashes: List<Outage>,
  // hold up the snapshots that a node sends from START ms, for LENGTH ms or for good
  stalls: List<Outage>,
  loss: Percent = 0,  // lose this percentage of all messages
  trace: Bool,        // also print each stretch that's rebuilt and each step that's consumed
  numbers: Bool,      // print the image's integers in place of the picture
  harder: Bool,       // draw the layers that are harder than the model, in place of the softer ones
  echoes: Bool,       // print only the echoes, as the lines of a survey
}
  where nodes * slots <= 20_000, "--nodes times --slots can't be above 20000",
    crashes.all(crash => 1 <= crash.node < nodes),
    "--crash needs a helper, from 1 to one less than --nodes",
    stalls.all(stall => stall.node < nodes), "--stall needs a node, from 0 to one less than --nodes"

Options is cli.Cli {
  survey as "--survey FILE",
  crashes as "--crash NODE@START[+LENGTH]",
  stalls as "--stall NODE@START[+LENGTH]"
}

fn Options.setup(self) -> Setup {
  Setup {
    steps: @steps,
    // With a slot for every step, the imager repeats nothing, so helpers could only delay it.
    nodes: if @slots >= @steps { 1 } else { @nodes },
    slots: @slots,
    latency: @latency,
    seed: @seed,
    crashes: @crashes,
    network: Faults { loss: @loss, stalls: @stalls },
  }
}

// A survey, and the echoes that it comes to in the steps of this run.
data Fieldwork { survey: Survey, recording: Recording }

fn built_in_survey(steps: Size) -> Fieldwork {
  survey = Survey.built_in(steps)
  Fieldwork { recording: Recording(survey, steps), survey }
}

fn read_survey(file: cli.File, steps: Size) -> Fieldwork {
  claim if succeeds {
    is_quiet(result.recording.model, steps) and is_quiet_played_back(result.recording)
  }

  survey = survey_file.parse(io.read(file.path()))
  Fieldwork { recording: loudness.record_if_quiet(survey, steps), survey }
}

fn refusal(file: cli.File, why: LogLine) -> u8 { io.report(2, "backwave: {file}: {why}") }

// Each job keeps only what it needs, since a survey can be large.
type Job = print_echoes(traces: List<List<Int>>) | image(Recording)

fn Options.job(self, take fieldwork: Fieldwork) -> Job {
  proved require fieldwork.recording.is_of(fieldwork.survey, @steps)

  Fieldwork { survey, recording } = take fieldwork
  if @echoes { :print_echoes(echo_lines.traces(survey, recording)) } else { :image(recording) }
}

fn print_echoes(traces: [List<Int>], print: fn([u8]) fails io.Error) uses nothing {
  for column, trace in traces {
    if not trace.is_empty() { print(report.echo_line(column, trace)) }
  }
}

// It can't read the clock or anything else outside, so the report depends on its arguments alone.
fn run(options: Options, recording: Recording, print: fn([u8]) fails io.Error) uses nothing {
  proved require recording.steps() == options.steps

  // What's proved of a run's slots and steps is about the numbers that the user gave.
  claim before simulation.run(given, _, _) {
    given.slots == options.slots and given.steps == options.steps
  }

  // Helpers are left unused just when they can't save time.
  claim before simulation.run(given, _, _) {
    given.nodes == if given.slots < given.steps { options.nodes } else { 1 }
  }

  claim before simulation.run(_, given, _) { given == recording }

  // No work starts on a size that's over the limits.
  claim before simulation.run(given, _, _) {
    given.steps <= 100_000 and options.nodes <= 1000 and options.nodes * given.slots <= 20_000
  }

  setup = options.setup()
  outcome = simulation.run(setup, recording, (now, event) => {
    if options.trace or event is :respaced(_) | :gave_up(_) { print(report.event_line(now, event)) }
  })

  image = outcome.image
  contrast: Contrast = if options.harder { :harder } else { :softer }
  print(if options.numbers { report.numbers(image) } else { report.picture(image, contrast) })
  print(report.summary(setup, outcome))
}

fn main() -> u8 {
  // A survey is refused before anything is printed.
  claim if read_survey failed _ { result == 2 and io.with_stdout never called }

  options = cli.read<Options>("backwave") catch e { return cli.report(e) }
  fieldwork = if options.survey is some(file) {
    read_survey(file, options.steps) catch e {
      return match e {
        io.Error(error) => io.report(2, "backwave: can't read the survey: {error}")
        FormatError(error) => refusal(file, "{error}")
        TooLoud(error) => refusal(file, "{error}")
      }
    }
  } else {
    built_in_survey(options.steps)
  }

  job = options.job(fieldwork)
  io.with_stdout(print => match job {
    :print_echoes(traces) => print_echoes(traces, print)
    :image(recording) => run(options, recording, print)
  }) catch e {
    return io.report(3, "backwave: the output is incomplete: {e}")
  }

  0
}
