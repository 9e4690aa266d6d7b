// A car may arrive at any moment of the sway. cases/main.stet has the demo's cases.

import ../ropesway { Table }
import ./samples { whole_readme_study }

test "a wait is for the worst moment of arrival" {
  var study = whole_readme_study()
  study.sways[1].stop_time = 20
  level = Table.of(study).levels[1]
  expect level.rules[72].safe_wait == 19 and level.rules[72].avoid
  expect level.rules[67].may_park
}
