// Small pieces of text that several views share.

const first_job_number = 4101

pub fn job_number(index: Size) -> Int { first_job_number + index }

pub fn job_index(number: Int) -> Size? { Size.of(try number.checked_sub(first_job_number)) }

pub fn sheets(count: Int) -> Text {
  if count == 1 { "1 sheet" } else { "{count.with_commas()} sheets" }
}

// This rounds up, so a timer doesn't show 0:00 until it has ended.
pub fn countdown(left: Duration) -> Text {
  total = left.round_up(1s).seconds()
  (hours, minutes, seconds) = (total / 3600, total / 60 % 60, (total % 60).zero_pad(2))
  if hours > 0 { "{hours}:{minutes.zero_pad(2)}:{seconds}" } else { "{minutes}:{seconds}" }
}

expect [1ms, 59.5s, 1h + 5s].map(countdown) == ["0:01", "1:00", "1:00:05"]

pub fn time_in_words(seconds: Size) -> Text {
  parts = [(seconds / 3600, "hour"), (seconds / 60 % 60, "minute"), (seconds % 60, "second")]
  parts
    .filter(part => part.0 > 0)
    .map(((count, unit)) => count.with_noun(unit, "{unit}s"))
    .join(" ")
}

expect time_in_words(3600) == "1 hour" and time_in_words(7205) == "2 hours 5 seconds"
