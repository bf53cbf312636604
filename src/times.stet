// Times as a refusal gives them.
import time

// Only whole seconds are shown, so this rounds up. The time that it gives is then never too early.
pub fn rounded_up(earliest: Moment) -> Text { time.format_http(earliest + 999ms) }
