// Small surveys for the tests to draw at random.
import server/scenarios { CommandResult }
import ../drawn { Brief, Offset }
import ../loudness { TooLoud }
import ../survey_file
import ../wave { Stiffness }

// A rectangle near the shots, so that a short run feels it.
pub data Blot { row: Offset, column: Offset, size: Offset, stiffness: Stiffness }

pub fn Blot.line(self, kind: Str) -> Text {
  (top, left) = (6 + @row, 36 + @column)
  "{kind} {top} {top + @size} {left} {left + @size} {@stiffness}\n"
}

// With no real rock, it gives the echoes.
pub data DrawnSurvey {
  volume: Offset,
  model: [Blot; 2],
  shots: [(Brief, Offset); 3],
  real: Blot?,
  traces: [List<i16>; 2],
  is_raw: Bool,
}

pub fn DrawnSurvey.all_but_echoes(self) -> Text {
  var text = "shot 0 40\n".repeat(1 << @volume)
  for blot in @model { text.add(blot.line("model")) }
  for (step, column) in @shots { text.add("shot {step} {37 + column}\n") }
  if @is_raw { text.add("raw\n") }
  text
}

pub fn DrawnSurvey.text(self) -> Text {
  if @real is some(blot) { return blot.line("real") + @all_but_echoes() }
  var text = @all_but_echoes()
  for at, trace in @traces {
    text.add("echo {39 + at} 5 -900 {trace.map(echo => "{echo}").join(" ")}\n")
  }

  text
}

// Many shots at once, or soft rock around one, can make even a small survey too loud.
pub fn expected_refusal(survey: Str, steps: Size) -> CommandResult? {
  _ = loudness.record_if_quiet(survey_file.parse(survey), steps) catch TooLoud(why) {
    return CommandResult { exit_code: 2, stderr: "backwave: mine.txt: {why}\n" }
  }

  none
}
