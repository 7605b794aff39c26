import test_tabs { css, wait }
import ./driver { clock, hold_keys, open_game, start_driving }

with test_tabs

test "the chosen bay starts afresh, and its clock waits for the pedal" {
  tab = open_game()
  tab.click(css("strong", text: "Lopsided"))
  wait(1s)
  tab.click("Drive")
  hold_keys(tab, ["left", "space"], 1s)
  expect tab.texts(css(".dashboard h1, .dashboard small")) == ["Lopsided", "par 30 s", "clean"]
  expect clock(tab) == "0.00 s"
  hold_keys(tab, ["w"], 1s)
  expect clock(tab) == "1.00 s"
}

test "the clock keeps pace at any frame rate, but doesn't catch up after a stall" {
  // A wait ends with a frame of its own, so the slowest rate has three, each worth 0.125 s at most.
  (rate, shown) = each((8, "1.00 s"), (40, "1.00 s"), (2, "0.38 s"))
  tab = open_game()
  tab.set_frame_rate(rate)
  wait(1s)
  tab.click("Drive")
  hold_keys(tab, ["up"], 1s)
  expect clock(tab) == shown
}

test "P pauses and resumes, and R starts again" {
  tab = start_driving()
  hold_keys(tab, ["up"], 1s)
  tab.press("p")
  wait(1s)
  expect tab.is_visible("Keep driving")
  tab.press("p")
  wait(500ms)
  expect clock(tab) == "1.50 s"
  tab.press("r")
  expect clock(tab) == "0.00 s"
}

test "M mutes and unmutes during a pause" {
  tab = start_driving()
  hold_keys(tab, ["up"], 500ms)
  for key in ["p", "m", "p"] { tab.press(key) }
  wait(500ms)
  expect clock(tab) == "1.00 s" and tab.is_visible("Unmute")
  for key in ["p", "m", "p"] { tab.press(key) }
  expect tab.is_visible("Mute") and not tab.is_visible("Keep driving")
}

test "holding Escape pauses the run, and leaves it paused" {
  tab = start_driving()
  hold_keys(tab, ["up"], 500ms)
  tab.key_down("escape")
  tab.key_repeat("escape")
  wait(500ms)
  expect tab.is_visible("Keep driving") and clock(tab) == "0.50 s"
  tab.key_up("escape")
  tab.press("escape")
  expect not tab.is_visible("Keep driving")
}

test "leaving the tab pauses the run and lets go of the keys" {
  tab = start_driving()
  tab.key_down("up")
  wait(500ms)
  tab.hide()
  wait(5s)
  tab.show()
  tab.click("Keep driving")
  wait(8s)
  expect clock(tab) == "8.50 s" and tab.texts(css(".tally b")) == ["0/15"]
}

test "Space is the handbrake even when a button has the focus" {
  tab = start_driving()
  tab.click("Restart")
  hold_keys(tab, ["up", "space"], 1s)
  expect clock(tab) == "1.00 s"
}

test "the sound stays off after a reload" {
  tab = start_driving()
  tab.press("m")
  tab.reload()
  tab.click("Drive")
  tab.click("Unmute")
  expect tab.is_visible("Mute")
}

test "the demo plays round and round, and is never inspected or recorded" {
  set_time_limit(2m)
  tab = open_game()
  wait(6s)
  expect tab.count(css(".strip .stage-clean")) == 15
  wait(1s)
  expect tab.count(css(".strip .stage-muddy")) == 15
  expect tab.count(css("dialog")) == 0 and tab.stored(:local, "records") is none
}

test "nothing that someone does at random breaks the page" {
  set_time_limit(3m)
  tab = start_driving()
  tab.set_frame_rate(2)
  tab.run_random_steps(30)
}
