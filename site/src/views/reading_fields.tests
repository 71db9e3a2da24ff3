import test_tabs { css }
import ../rules/examples { notice, ready_to_print }
import ../steps { open_job }

with test_tabs

test "the register gauge's good band starts at its left end" {
  tab = open_job(notice(), ready_to_print()[..4])
  expect tab.bounding_box(css(".band")).x == tab.bounding_box(css(".gauge")).x
}
