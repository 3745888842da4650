import test_tabs { BrowserTab, css, open_tab, wait }
import ./helpers
import ./rules/survey13 { true_places }

with test_tabs

fn press_times(tab: BrowserTab, key: Str, times: Int) {
  for _ in 0..times { tab.press(key) }
}

test "the README's example runs as it's shown" {
  set_time_limit(120s)
  tab = open_tab("/?field=survey-13")
  for ups in [1, 3] {
    press_times(tab, "right", 4)
    press_times(tab, "up", ups)
    wait(1s)
  }

  press_times(tab, "shift+right", 4)
  press_times(tab, "shift+up", 2)
  for key in ["enter", "space", "shift+right", "enter", "space"] { tab.press(key) }
  press_times(tab, "shift+right", 3)
  for key in ["enter", "r"] { tab.press(key) }
  press_times(tab, "shift+right", 3)
  press_times(tab, "up", 3)
  tab.press("enter")
  tab.type("Name", "Tombaugh")
  tab.click("Save name")
  expect helpers.listed_names(tab) == ["Tombaugh"]
  expect tab.texts(css(".title small")) == ["Survey field No. 13"]
  expect tab.texts(css("tbody tr > *"))[2..5] == ["67 AU", "548 years", "★★★"]
}

test "nothing panics when the page is used at random, from the middle of a hunt" {
  set_time_limit(120s)
  tab = helpers.open_confirmed()
  tab.set_frame_rate(4)
  tab.run_random_steps(60)
}

test "nothing panics when the page is used at random, with the tools out" {
  set_time_limit(120s)
  tab = helpers.open_after([:suspect(:first, true_places[0]), :tick(1)])
  for key in ["x", "u", "w"] { tab.press(key) }
  tab.set_frame_rate(4)
  tab.run_random_steps(60)
}
