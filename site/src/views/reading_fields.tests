import test_tabs { BrowserTab, css }
import ../rules/examples { front_twice_notice, ready_to_print }
import ../rules/operation { Operation }
import ../rules/readings { Tolerances }
import ../steps { open_job }

with test_tabs

// How far along the good band the needle stands for a reading, in percent.
fn place_in_band(tab: BrowserTab, field: Str, reading: Str) -> F64 {
  tab.type(field, reading)
  (band, needle) = (tab.bounding_box(css(".band")), tab.bounding_box(css(".needle")))
  (100.0 * (needle.x + needle.width / 2.0 - band.x) / band.width).round()
}

test "the register gauge's good band starts at its left end" {
  tab = open_job(front_twice_notice(), ready_to_print()[..4])
  expect tab.bounding_box(css(".band")).x == tab.bounding_box(css(".gauge")).x
}

test "a gauge's band runs from its lowest good reading to its highest, and no bad one is in it" {
  gauges: List<(Size, Text, List<Text>)> = [
    (4, "Register, mm out", ["0", "0.10", "0.11", "20"]),
    (5, "Black density", ["1.63", "1.77", "0", "1.62", "1.78", "3"]),
  ]
  (done, field, readings) = gauges[each(0..2)]
  tab = open_job(front_twice_notice(), ready_to_print()[..done])
  places = readings.map(reading => place_in_band(tab, field, reading))
  expect places[..2] == [0.0, 100.0] and places[2..].all(place => place < 0.0 or place > 100.0)
}

test "with no register tolerance, a reading of zero is in the band and any other is past it" {
  exact = Operation.adjust(Tolerances { register: 0 })
  tab = open_job(front_twice_notice(), ready_to_print()[..4] + [exact])
  expect ["0", "0.01"].map(it => place_in_band(tab, "Register, mm out", it)) == [0.0, 200.0]
}
