// What the hero has just done with an item, and the offer to take it back.
import ./errand { Item }
import ./scene { Scene }

// How long the offer lasts on the watch. The line that tells of the deed goes with it.
const offer_ms = 2500

// An item that nobody has asked about is put back.
pub type Act = spent(Scene) | put_back

pub data Deed { item: Item, act: Act, at_ms: Int, is_offer_withdrawn: Bool = false }

pub fn Deed.is_recent(self, now_ms: Int) -> Bool { now_ms < @at_ms + offer_ms }

// The item that's offered back at this time on the watch.
pub fn Deed.offer(self, now_ms: Int) -> Item? {
  if @act is :spent(_) and not @is_offer_withdrawn and @is_recent(now_ms) { @item } else { none }
}
