// Turns results into the text that the command prints.
import codec
import sha256
import ./messages { Event, Respacing }
import ./simulation { Outcome, Setup }
import ./sources { NodeId, Source }
import ./timing { Ms }
import ./wave { Cells, Column, height, margin, width }

const shades = " .:-=+*#%@"

// The rows and columns that are drawn. The margins aren't rock, and the first rows below the
// surface only show the glare of the shots.
const first_row = margin + 4
const end_row = height - margin

// Every integer of the image, with a line for each row.
pub fn numbers(image: Cells) -> Text {
  var text = ""
  for row in image.chunks(width) { text.add(row.map(value => "{value}").join(" ") + "\n") }
  text
}

// The start of the SHA-256 of `numbers`, for comparing one run with another.
fn checksum(image: Cells) -> Text { codec.hex(sha256.sha256(numbers(image))[..8]) }

// A layer makes the image positive if it's softer than the model, and negative if it's harder.
pub table Contrast | sign: Int {
  softer           | 1
  harder           | -1
}

// Draws the reflectors. Echoes fade with depth, so deeper rows are amplified, as is usual.
pub fn picture(image: Cells, contrast: Contrast = :softer) -> Text {
  claim never panics

  rows = List.filled_by(end_row - first_row, at => strengths(image, first_row + at, contrast))
  strongest = rows.flat_map(row => row).max() else panic("the picture has cells")
  edge = "+" + "-".repeat(width - 2 * margin) + "+\n"

  var text = copy edge
  for row in rows {
    text.add("|")
    for strength in row {
      text.push(shades[Int(strength * shades.size / (strongest + 1))])
    }

    text.add("|\n")
  }

  text + edge
}

// A loud image nearly fills an Int before it's amplified.
fn strengths(image: Cells, row: Size, contrast: Contrast) -> List<i128> {
  shown = image[row * width + margin..(row + 1) * width - margin]
  shown.map(value => max(i128(value) * contrast.sign, 0) * (row - margin))
}

// A column's echoes, as a survey gives them.
pub fn echo_line(column: Column, trace: [Int]) -> Text {
  var text = "echo {column}"
  for value in trace { text.add(" {value}") }
  text + "\n"
}

pub fn event_line(now: Ms, event: Event) -> Text {
  what = match event {
    :rebuilding(node, target, source) => stretch(node, target, source)
    :consumed(step) => "step {step} is consumed"
    :respaced(change) => respacing(change)
    :gave_up(to_go) =>
      "gave up on the helpers with {to_go.with_noun("step", "steps")} to go; finishing alone"
  }

  "{now} ms: {what}\n"
}

fn stretch(node: NodeId, target: Size, source: Source) -> Text {
  from: Text = match source.origin {
    :at_rest => "rest"
    :own_slot => "its own step {source.step}"
    :peer(holder) => "step {source.step} on node {holder}"
  }

  "node {node} builds step {target} from {from}, in about {source.estimate(target)} ms"
}

fn respacing(change: Respacing) -> Text {
  to_go = change.next_step.with_noun("step", "steps")
  kept = change.kept.with_noun("snapshot", "snapshots")
  slots = change.slots.with_noun("slot", "slots")
  "node {change.node} {change.cause.text} with {to_go} to go; kept {kept}, and respaced for {slots}"
}

pub fn summary(setup: Setup, outcome: Outcome) -> Text {
  """
    checksum        {checksum(outcome.image)}
    steps           {setup.steps}
    repeated steps  {outcome.repeated_steps}
    forward pass    {outcome.forward_ms} ms
    waiting         {outcome.waiting_ms} ms
    total time      {outcome.total_ms} ms
    slots used      {outcome.most_slots_used} of {setup.slots} on the fullest node

    """
}
