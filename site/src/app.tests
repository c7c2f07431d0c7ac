import test_tabs
import ./playing { sit_down }

with test_tabs

test "clicking at random breaks nothing" {
  set_time_limit(2m)
  tab = sit_down()
  tab.run_random_steps(80)
}
