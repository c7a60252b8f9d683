// Ways to read the page back.
import test_tabs { BrowserTab, css }

// The middle of a case in the picture, in centimeters right of the cart's middle and below the
// floor.
pub fn middle(tab: BrowserTab, piece: Str) -> Text {
  transform = tab.attribute(css("[data-piece={piece}]"), "transform") else ""
  (transform.strip_prefix("translate(") else "").strip_suffix(")") else ""
}

pub fn aboard(tab: BrowserTab) -> Int { tab.count(css(".aboard")) }
