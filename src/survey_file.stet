// Reads a survey from its text, whose format is in README.md.
import ./rock { Patch, painted, unpainted }
import ./shots { Shot, Shots }
import ./snapshot { Scene }
import ./survey { Echo, Echoes, Survey }
import ./wave { Column, Row, Stiffness, width }

// A shot may start in any step of the longest run.
type ShotStep = Int where 0 <= it <= 99_999

const blanks = ascii_set(" \t")

// Some Windows editors start a file with this.
const byte_order_mark = "\u{feff}"

pub table Mistake  | text: LogLine {
  unknown_kind     | "it has to start with model, real, shot, echo or raw"
  patch_words      | "expected five numbers: TOP BOTTOM LEFT RIGHT STIFFNESS"
  shot_words       | "expected two numbers: STEP COLUMN"
  echo_words       | "expected a column and one or more values"
  raw_words        | "expected nothing after raw"
  row              | "a row has to be a whole number from 0 to 39"
  column           | "a column has to be a whole number from 0 to 79"
  stiffness        | "the stiffness has to be a whole number from 1 to 100"
  step             | "the step has to be a whole number from 0 to 99999"
  value            | "a value has to be a whole number from -999999999 to 999999999"
  reversed_rows    | "the edges are reversed: TOP is greater than BOTTOM"
  reversed_columns | "the edges are reversed: LEFT is greater than RIGHT"
  second_echo      | "this column already has an echo"
  mixed            | "a survey can't have both real and echo lines"
}

pub type FormatError = wrong_line(number: Int, Mistake) | no_shot

pub FormatError is Shown {
  fn text(self) -> LogLine {
    match self {
      :wrong_line(number, mistake) => "line {number}: {mistake.text}"
      :no_shot => "there's no shot line"
    }
  }
}

// What the lines so far have said.
type Draft {
  model: List<Patch> = [],
  real: List<Patch> = [],
  shots: List<Shot> = [],
  traces: Map<Column, List<Echo>> = Map(),
  is_raw: Bool = false,
}

pub fn parse(contents: [u8]) -> Survey {
  var draft = Draft {}
  for at, line in (contents.strip_prefix(byte_order_mark) else contents).lines() {
    draft.add(line) catch mistake { fail FormatError.wrong_line(at + 1, mistake) }
  }

  if draft.shots.is_empty() { fail FormatError.no_shot }
  draft.survey()
}

fn Draft.add(edit self, line: [u8]) {
  words = line.split_in(blanks).filter(word => not word.is_empty())
  kind = words.first() else return
  if kind.starts_with("#") { return }
  match kind {
    "model" => @model.push(read_patch(words[1..]))
    "real" => @real.push(read_patch(words[1..]))
    "shot" => @shots.push(read_shot(words[1..]))
    "echo" => @add_trace(words[1..])
    "raw" if words.size > 1 => fail Mistake.raw_words
    "raw" => @is_raw = true
    else => fail Mistake.unknown_kind
  }

  if not @real.is_empty() and not @traces.is_empty() { fail Mistake.mixed }
}

fn Draft.add_trace(edit self, words: [[u8]]) {
  if words.size < 2 { fail Mistake.echo_words }
  column = read_column(words[0])
  if @traces.has(column) { fail Mistake.second_echo }
  @traces[column] = words[1..].map(word => read_value(word))
}

fn Draft.survey(self) -> Survey {
  model = Scene { rock: painted(unpainted(), @model), shots: Shots(@shots) }
  Survey { echoes: @echoes(model), model: Frozen.of(model), is_raw: @is_raw }
}

// The real rock is painted over the finished model, wherever its lines came in the file.
fn Draft.echoes(self, model: Scene) -> Echoes {
  if not @real.is_empty() {
    :simulated(Frozen.of(Scene { ..model, rock: painted(model.rock, @real) }))
  } else if not @traces.is_empty() {
    :given(List.filled_by(width, column => @traces.get(column) else []))
  } else {
    :absent
  }
}

fn read_patch(words: [[u8]]) -> Patch {
  [top, bottom, left, right, stiffness] = words else fail Mistake.patch_words
  patch = Patch {
    top: read_row(top),
    bottom: read_row(bottom),
    left: read_column(left),
    right: read_column(right),
    stiffness: read_stiffness(stiffness),
  }

  if patch.top > patch.bottom { fail Mistake.reversed_rows }
  if patch.left > patch.right { fail Mistake.reversed_columns }
  patch
}

fn read_shot(words: [[u8]]) -> Shot {
  [step, column] = words else fail Mistake.shot_words
  Shot { step: read_step(step), column: read_column(column) }
}

fn read_row(word: [u8]) -> Row { Row.of(whole(word, :row)) else fail Mistake.row }
fn read_column(word: [u8]) -> Column { Column.of(whole(word, :column)) else fail Mistake.column }
fn read_step(word: [u8]) -> ShotStep { ShotStep.of(whole(word, :step)) else fail Mistake.step }
fn read_value(word: [u8]) -> Echo { Echo.of(whole(word, :value)) else fail Mistake.value }

fn read_stiffness(word: [u8]) -> Stiffness {
  Stiffness.of(whole(word, :stiffness)) else fail Mistake.stiffness
}

fn whole(word: [u8], mistake: Mistake) -> Int { word.to_int() else fail mistake }
