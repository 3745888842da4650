import test_tabs
import ./helpers
import ./rules/survey13 { true_places }

with test_tabs

test "nothing panics when the page is used at random, from the middle of a hunt" {
  set_time_limit(120s)
  tab = helpers.open_confirmed()
  tab.set_frame_rate(4)
  tab.run_random_steps(60)
}

test "nothing panics when the page is used at random, with the tools out" {
  set_time_limit(120s)
  tab = helpers.open_after([:suspect(:first, true_places[0]), :tick(1)])
  for key in ["x", "u", "w"] { tab.press(key) }
  tab.set_frame_rate(4)
  tab.run_random_steps(60)
}
