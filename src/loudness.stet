// Refuses a survey that's too loud, before any node starts. Below the limit, 100,000 products of
// two pressures add up to less than an Int can hold.
import ./backward { played_back }
import ./recording { Recording }
import ./snapshot { Scene, Snapshot, pressure }
import ./survey { Survey }
import ./wave { Wave, cell_count }

const max_pressure = 9_000_000

pub table TooLoud | place: LogLine {
  model           | "in the model"
  real            | "in the real rock"
  playback        | "as the echoes are played back"
}

pub TooLoud is Shown {
  fn text(self) -> LogLine { "too loud: a pressure would go beyond 9,000,000 {@place}" }
}

pub spec fn is_quiet(scene: Scene, steps: Int) -> Bool {
  every step in 1..=steps {
    every cell in 0..cell_count { pressure(scene, step, cell).abs() <= 9_000_000 }
  }
}

pub spec fn is_quiet_played_back(recording: Recording) -> Bool {
  every played in 1..=recording.steps() {
    every cell in 0..cell_count { played_back(recording, played, cell).abs() <= 9_000_000 }
  }
}

// The rocks come first, since recording the echoes runs the same waves with no check.
pub fn record_if_quiet(survey: Survey, steps: Size) -> Recording {
  if not stays_quiet(survey.model, steps) { fail TooLoud.model }
  if survey.echoes is :simulated(real) and not stays_quiet(real, steps) { fail TooLoud.real }
  recording = Recording(survey, steps)
  if not plays_back_quietly(recording) { fail TooLoud.playback }
  recording
}

fn stays_quiet(scene: Frozen<Scene>, steps: Size) -> Bool {
  var snapshot = Snapshot.at_rest(scene)
  for _ in 0..steps {
    snapshot.advance()
    if is_loud(snapshot.wave) { return false }
  }

  true
}

fn plays_back_quietly(recording: Recording) -> Bool {
  var wave = Wave.at_rest()
  for row in reverse recording.echoes {
    wave.advance(recording.model.rock, row)
    if is_loud(wave) { return false }
  }

  true
}

fn is_loud(wave: Wave) -> Bool {
  wave.now.any(now => not -max_pressure <= now <= max_pressure)
}
