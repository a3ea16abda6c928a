pub fn built_in_recording(steps: Size) -> Recording { Recording(Survey.built_in(steps), steps) }
