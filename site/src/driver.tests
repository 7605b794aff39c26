// Steps that the page's tests share.
import test_tabs { BrowserTab, open_tab, role, wait }

pub fn open_game() -> BrowserTab {
  tab = open_tab("/")
  tab.set_frame_rate(10)
  wait(300ms)
  tab
}

pub fn start_driving() -> BrowserTab {
  tab = open_game()
  tab.click("Drive")
  tab
}

pub fn hold_keys(tab: BrowserTab, keys: [Str], time: Duration) {
  for name in keys { tab.key_down(name) }
  wait(time)
  for name in keys { tab.key_up(name) }
}

pub fn clock(tab: BrowserTab) -> Text { tab.texts(role(:timer)).join("") }
