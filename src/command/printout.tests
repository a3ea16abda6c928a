// The one place where tests take a report apart.
import server/scenarios { CommandResult, run_command }

// Each line of a report is in just one of these parts, which are in the order that they're printed.
pub data Printout {
  events: List<Text>,  // The lines that start with a time.
  image: List<Text>,   // The picture in its frame, or the rows of `--numbers`.
  checksum: Text,
  figures: List<Text>,  // The six lines after the checksum.
}

// The run has to have succeeded, and its report has to have every part.
pub fn Printout.new(result: CommandResult) -> Printout {
  expect result.exit_code == 0 and result.stderr == ""
  lines = result.stdout.lines().map(line => "{line}")
  image_at = lines.find_where(line => not line.contains(" ms: ")) else panic("it has no image")
  checksum_at = lines.size - 7
  image = lines[image_at..checksum_at]
  expect is_picture(image) or is_numbers(image)
  Printout {
    events: lines[..image_at],
    image,
    checksum: lines[checksum_at].strip_prefix("checksum        ") else panic("it has no checksum"),
    figures: lines[checksum_at + 1..],
  }
}

fn is_picture(lines: [Text]) -> Bool {
  lines.size == 22 and lines.all(line => line[0] is '+' | '|')
}

fn is_numbers(lines: [Text]) -> Bool {
  lines.size == 40 and lines.all(line => line.words().count() == 80)
}

pub fn printout_of(options: Str) -> Printout { Printout(run_command(options)) }

// The integers of `--numbers`, row by row.
pub fn Printout.numbers(self) -> List<Int> {
  @image.flat_map(row => row.words().map(word => word.to_int() else panic("it isn't a number")))
}
