// Refuses a survey that's too loud, before any node starts. Below the limit, 100,000 products of
// two pressures add up to less than an Int can hold.
import ./backward { exact_image, played_back }
import ./recording { Recording }
import ./snapshot { Scene, Snapshot, pressure }
import ./survey { Survey }
import ./wave { Wave, cell_count }

const max_pressure = 9_000_000

pub table TooLoud | place: LogLine {
  model           | "in the model"
  real            | "in the real rock"
  playback        | "as the echoes are played back"
}

pub TooLoud is Shown {
  fn text(self) -> LogLine { "too loud: a pressure would go beyond 9,000,000 {@place}" }
}

pub spec fn is_quiet(scene: Scene, steps: Int) -> Bool {
  every step in 1..=steps {
    every cell in 0..cell_count { pressure(scene, step, cell).abs() <= 9_000_000 }
  }
}

pub spec fn is_quiet_played_back(recording: Recording) -> Bool {
  every played in 1..=recording.steps() { is_quiet_after(recording, played) }
}

spec fn is_quiet_after(recording: Recording, played: Int) -> Bool {
  every cell in 0..cell_count { played_back(recording, played, cell).abs() <= 9_000_000 }
}

// The rocks come first, since recording the echoes runs the same waves with no check.
pub fn record_if_quiet(survey: Survey, steps: Size) -> Recording {
  claim if succeeds { result.is_of(survey, steps) and is_quiet_played_back(result) }
  claim if succeeds { is_quiet(survey.model, steps) }
  claim if succeeds and survey.echoes is :simulated(real) { is_quiet(real, steps) }

  // Nothing is refused that isn't too loud.
  claim if fails TooLoud.model { not is_quiet(survey.model, steps) }
  claim if fails TooLoud.real {
    survey.echoes is :simulated(real) and not is_quiet(real, steps)
  }

  claim if fails TooLoud.playback {
    any Recording.new returned recording {
      recording.is_of(survey, steps) and not is_quiet_played_back(recording)
    }
  }

  if not stays_quiet(survey.model, steps) { fail TooLoud.model }
  if survey.echoes is :simulated(real) and not stays_quiet(real, steps) { fail TooLoud.real }
  recording = Recording(survey, steps)
  if not plays_back_quietly(recording) { fail TooLoud.playback }
  recording
}

fn stays_quiet(scene: Frozen<Scene>, steps: Size) -> Bool {
  claim result == is_quiet(scene, steps)

  var snapshot = Snapshot.at_rest(scene)
  for done in 0..steps {
    invariant snapshot.step == done and snapshot.scene == scene and is_quiet(scene, done)

    snapshot.advance()
    if is_loud(snapshot.wave) { return false }
  }

  true
}

fn plays_back_quietly(recording: Recording) -> Bool {
  claim result == is_quiet_played_back(recording)

  var wave = Wave.at_rest()
  steps = recording.steps()
  for played in 0..steps {
    invariant every cell in 0..cell_count {
      wave.now[cell] == played_back(recording, played, cell)
        and wave.before[cell] == played_back(recording, played - 1, cell)
    }

    invariant every earlier in 1..=played { is_quiet_after(recording, earlier) }

    wave.advance(recording.model.rock, recording.echoes[steps - played - 1])
    prove every cell in 0..cell_count { wave.now[cell] == played_back(recording, played + 1, cell) }
    prove is_loud(wave) == not is_quiet_after(recording, played + 1)
    if is_loud(wave) { return false }
  }

  true
}

fn is_loud(wave: Wave) -> Bool {
  wave.now.any(now => not -max_pressure <= now <= max_pressure)
}

// What the limit is for: no cell of the image overflows, however many steps have been added to it.
pub proof fn quiet_image_fits(recording: Recording, used: Int, cell: Int) {
  require is_quiet(recording.model, recording.steps()), is_quiet_played_back(recording)
  require 0 <= used <= recording.steps() <= 100_000, 0 <= cell < cell_count
  decreases used
  claim exact_image(recording, used, cell).abs() <= used * 9_000_000 * 9_000_000
  claim exact_image(recording, used, cell).abs() <= Int.max_value()

  if used > 0 { quiet_image_fits(recording, used - 1, cell) }
}
