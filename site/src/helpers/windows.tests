// The windows that the page has to fit, and what it is to fit one.
import json
import test_tabs { BoundingBox, BrowserTab, css }

// Widths and heights: phones either way up, with and without the browser's bars, and then larger
// windows. They're in a file so that test/large_text.mjs can read them too.
const windows_file: Str = embed "windows.json"

pub const windows =
  json.try_decode<List<(Int, Int)>>(windows_file) else panic("windows.json is damaged")

// Dialogs are also tried in two windows so low that they have to be scrolled.
pub const windows_and_slits = windows[..] + [(426, 230), (320, 230)]

pub fn any_overlap(boxes: [BoundingBox], others: [BoundingBox]) -> Bool {
  boxes.any(box => others.any(other => box.overlaps(other)))
}

pub fn is_in_window(tab: BrowserTab, target: Str, width: Int, height: Int) -> Bool {
  tab.bounding_boxes(target).all(
    box => box.x >= 0.0
      and box.x + box.width <= F64(width)
      and box.y >= 0.0
      and box.y + box.height <= F64(height)
  )
}

// Whether all of the target is inside the dialog's frame, and so isn't scrolled out of view.
pub fn is_in_dialog(tab: BrowserTab, target: Str) -> Bool {
  (frame, box) = (tab.bounding_box(css("dialog")), tab.bounding_box(target))
  frame.y <= box.y and box.y + box.height <= frame.y + frame.height
}
