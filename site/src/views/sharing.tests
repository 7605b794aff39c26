import test_tabs { BrowserTab, css, open_tab, wait }
import ../driver { chosen, drive_spotless, hold_keys, listed, open_game, open_mine, open_with }
import ../driver { saved, saved_plans, twelve_bays, wait_out_double_tap, washed }
import ../rules/link { good_link, links_outside_the_limits, odd_name }
import ../rules/plan { empty_plan, plan_of }

with test_tabs

fn open_in_another_browser(link: Str) -> BrowserTab {
  tab = open_tab("/#{link}", browser: "friend")
  tab.set_frame_rate(10)
  wait(300ms)
  tab
}

// Shares the chosen bay, and returns what follows the link's #.
fn share(tab: BrowserTab) -> Text {
  tab.click(css(".mine-bar button", text: "Share"))
  tab.click("Copy link")
  address = tab.value("Link")
  expect tab.copied() == address and tab.is_visible("Copied.")
  tab.click("Close")
  (site, link) = address.cut('#')
  expect site.starts_with("http") and site.ends_with("/")
  link else panic("it has no #")
}

test "a friend gets just the bay that was shared, and no run changes its par" {
  set_time_limit(3m)
  sender = open_mine()
  sender.click("Edit")
  sender.type("Name", odd_name)
  sender.click("Save")
  link = share(sender)
  sender.close()

  tab = open_in_another_browser(link)
  expect listed(tab) == ["{odd_name}, 0 stars: Par 7 s"] and chosen(tab) == [odd_name]
  expect saved_plans(tab) == [plan_of(:learner)] and share(tab) == link
  tab.click("Drive")
  drive_spotless(tab, :learner)
  expect tab.texts(css(".verdict h2, .verdict strong")) == ["Spotless!", "6.78 s"]

  tab.reload()
  expect listed(tab) == ["{odd_name}, {washed}"]
  tab.visit("/#{link}")
  expect listed(tab) == ["{odd_name}, {washed}"] and chosen(tab) == [odd_name]
}

test "a spotless run that's slower than the sender's par earns two stars" {
  set_time_limit(2m)
  link = link_to(MyBay { name: "Quick", design: plan_of(:learner), sent_par: 6 }) else ""
  tab = open_in_another_browser(link)
  tab.click("Drive")
  drive_spotless(tab, :learner)
  expect tab.is_visible("Now do it in 6 s for the third star.")
  tab.click(css("dialog button", text: "Share"))
  expect tab.value("Link").ends_with("#{link}")
  tab.press("escape")
  tab.click("All bays")
  expect listed(tab) == ["Quick, 2 stars: Par 6 s · Spotless in 6.78 s"]
}

test "a bay from a link is a draft once it's changed, and a reload doesn't bring the old one back" {
  tab = open_in_another_browser(good_link())
  expect tab.is_visible("Share")
  tab.click("Edit")
  tab.click("Add wall")
  tab.click("Save")
  tab.click("Save and clear")
  expect not tab.is_visible("Share")
  tab.reload()
  expect listed(tab) == ["{odd_name}, 0 stars: Draft"]
}

test "a bad link gets a message and changes nothing" {
  set_time_limit(3m)
  tab = open_with([("Mine", empty_plan)])
  tab.store(:local, "records", `{"scores":{"learner":{"missed":3,"ticks":634}}}`)
  before = saved(tab)
  good = good_link()
  for link in [good.first_bytes(good.size - 5), "ba", "bay=%FF%"] + links_outside_the_limits() {
    tab.visit("/#{link}")
    wait_out_double_tap()
    expect tab.has_text(css("dialog"), "This link doesn’t hold a bay that can be driven.")
    tab.click("OK")
    expect saved(tab) == before and listed(tab) == ["Mine, 0 stars: Draft"]
  }

  tab.click("Drive")
  hold_keys(tab, ["up"], 500ms)
  expect tab.texts(css(".dashboard h1")) == ["Learner Lane"] and not tab.is_visible("0.00 s")
}

test "with 12 bays, a link chooses the one that has its layout, or else says that it's full" {
  has_layout = each(true, false)
  var bays = twelve_bays()
  if has_layout { bays[7] = ("Same", plan_of(:learner)) }
  tab = open_with(bays)
  before = saved(tab)
  tab.visit("/#{good_link()}")
  expect saved(tab) == before and chosen(tab) == [if has_layout { "Same" } else { "Learner Lane" }]
  expect tab.count(css("dialog"), showing: "My bays is full.") == if has_layout { 0 } else { 1 }
}

test "a link that's pasted in during an edit waits until that's over" {
  tab = open_game()
  tab.click("New")
  tab.type("Name", "Unfinished")
  tab.visit("/#{good_link()}")
  tab.click("Save")
  expect listed(tab) == ["Unfinished, 0 stars: Draft", "{odd_name}, 0 stars: Par 7 s"]
}

test "a link with an enormous par breaks nothing" {
  link = link_to(MyBay { name: "Slow", design: empty_plan, sent_par: Int.max_value() }) else ""
  tab = open_in_another_browser(link)
  expect listed(tab) == ["Slow, 0 stars: Par {Int.max_value()} s"]
  expect not tab.overflows_horizontally(css("html"))
}
