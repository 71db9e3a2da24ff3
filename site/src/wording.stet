// Small pieces of text that several views share.

const first_job_number = 4101

pub fn job_number(index: Size) -> Int { first_job_number + index }

pub fn job_index(number: Int) -> Size? { Size.of(try number.checked_sub(first_job_number)) }

pub fn sheets(count: Int) -> Text {
  if count == 1 { "1 sheet" } else { "{count.with_commas()} sheets" }
}
