// Steps and readings for the tests of the Round screen.
import test_tabs { BrowserTab, css, open_tab }
import ../rules/people { staffing }
import ../words { slot_name }

pub const dana = "Welder, days (Dana)"
pub const omar = "Storekeeper, evenings (Omar)"
pub const accept_danas = "Accept the corrections on Dana's sheet"

pub const danas_chain: List<Text> = [
  "Dana takes Storekeeper, days, and bumps Priya.",
  "Priya takes Tire fitter, days, and bumps Cal.",
  "Cal fills Tire fitter, nights.",
]

pub fn every_post() -> List<Text> {
  staffing.map(((slot, holder)) => "{slot_name(slot)} ({holder?.first_name() else "vacant"})")
}

pub fn cutting(posts: [Text]) -> BrowserTab {
  tab = open_tab("/?step=round")
  for post in posts { tab.click(post) }

  tab
}

pub fn summary(tab: BrowserTab) -> Text { tab.texts(css(".totals")).join("") }
pub fn headlines(tab: BrowserTab) -> List<Text> { tab.texts(css(".headline")) }

// Adds the sheet of the tab's own member, and cuts Dana's post.
pub fn add_and_cut(tab: BrowserTab) {
  for label in ["Committee", "Add to the round", "Round", dana] { tab.click(label) }
}
