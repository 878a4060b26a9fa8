// What a player can read on the page. None of these changes anything.
import test_tabs { BrowserTab, css }
import ../route { Length }
import ../scene { stop_ms }

pub fn is_on_road(tab: BrowserTab) -> Bool { tab.count(css(".highway")) == 1 }
pub fn has_visitor(tab: BrowserTab) -> Bool { tab.count(css(".visitor")) == 1 }
pub fn is_satchel_open(tab: BrowserTab) -> Bool { tab.count(css(".satchel")) == 1 }
pub fn has_offer(tab: BrowserTab) -> Bool { tab.is_visible("Take it back") }

pub fn roadside(tab: BrowserTab) -> Text {
  tab.attribute(css(".highway .roadside"), "aria-label") else panic("the scene has no name")
}

// What the watch would show. A look at it would cost renown, so this goes by the dusk, which
// deepens with each step, and by the length of the road in the page's link.
pub fn watch_time(tab: BrowserTab) -> Duration {
  opacity = tab.attribute(css("[fill='url(#dusk)']"), "opacity") else panic("there's no dusk")
  progress = (opacity.to_float() else panic("the dusk isn't a number")).sqrt()
  link = tab.address()
  length =
    Length.all.first_where(length => link.contains(length.name)) else panic("there's no link")
  total_ms = F64(length.stops * stop_ms)
  Duration.from_ms((total_ms * progress).round().to_int() else panic("the dusk isn't a number"))
}

// Works out which key the sign calls for, from its words.
pub fn answer_to_sign(tab: BrowserTab) -> Text {
  sign = tab.attribute(css(".signpost [role=img]"), "aria-label") else panic("the sign has no name")
  is_left = match sign.words().list() {
    ["Left", left, _, _, right, _] => (left.to_int() else 0) < (right.to_int() else 0)
    ["A", "sign", "says", side] => side == "left"
    ["A", "goblin", "says", side] => side == "right"
    else => panic("what does “{sign}” mean?")
  }

  if is_left { "left" } else { "right" }
}

// The renown and the streak.
pub fn tally(tab: BrowserTab) -> List<Text> { tab.texts(css(".tally dd")) }

pub fn road_renown(tab: BrowserTab) -> Text { tally(tab)[0] }

pub fn final_renown(tab: BrowserTab) -> Text { tab.texts(css(".arrival .renown"))[0] }

pub fn bill_rows(tab: BrowserTab) -> List<Text> { tab.texts(css(".bill tbody tr")) }

// How many errands were done, missed, mistimed, rightly dropped and wrongly done.
pub fn outcome_counts(tab: BrowserTab) -> List<Text> { tab.texts(css(".outcomes dd")) }

// This journey's shares by place, by creature and by time.
pub fn shares(tab: BrowserTab) -> List<Text> { tab.texts(css(".this-journey .recall-bars strong")) }

// The heading over all journeys, and then their shares.
pub fn totals(tab: BrowserTab) -> List<Text> { tab.texts(css(".record :is(h2, strong)")) }

// A card of the log, counted from 1: its outcome, its wordings, its account and any remark.
pub fn card(tab: BrowserTab, entry: Int) -> List<Text> {
  tab.texts(css(".logbook li:nth-child({entry}) :is(.outcome, h3 > *, p)"))
}

// What the link's button adds to the road's name.
pub fn link_mark(tab: BrowserTab) -> List<Text> { tab.texts(css(".shared .mark")) }

// What each length's button adds to its name and summary.
pub fn best_marks(tab: BrowserTab) -> List<Text> {
  Length.all.map(length => {
    tab.texts(css(".roads button:nth-last-child({3 - Int(length)}) .mark")).join(" ")
  })
}

// What the last screen says of practice, the best and the friend.
pub fn standing(tab: BrowserTab) -> List<Text> { tab.texts(css(".standing p")) }

pub const practice = "You’d walked this road before, so this was practice."
