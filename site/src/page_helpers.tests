// Ways to read the page back.
import test_tabs { BrowserTab, css }

// The middle of a case in the picture, in centimeters right of the cart's middle and below the
// floor.
pub fn middle(tab: BrowserTab, piece: Str) -> Text {
  transform = tab.attribute(css("[data-piece={piece}]"), "transform") else ""
  (transform.strip_prefix("translate(") else "").strip_suffix(")") else ""
}

pub fn aboard(tab: BrowserTab) -> Int { tab.count(css(".aboard")) }

pub fn caption(tab: BrowserTab) -> Text { tab.texts(css(".caption")).join("") }

// The pieces that have the yellow outline, of those in the first job.
pub fn outlined(tab: BrowserTab) -> List<Text> {
  pieces: List<Text> = ["tan_suitcase", "rose_hatbox", "steamer_trunk", "mint_hatbox"]
  pieces.filter(piece => tab.count(css("[data-member={piece}]")) > 0)
}

pub fn open_job(tab: BrowserTab, number: Int) { tab.click(css("[role=tab]:nth-child({number})")) }

pub fn roll_to_the_end(tab: BrowserTab) {
  tab.click("Roll the cart")
  tab.click("Skip")
}

// Restacks the first job with the heaviest case at the bottom.
pub fn stack_sensibly(tab: BrowserTab) {
  tab.click("Clear the cart")
  for name in ["Steamer trunk", "Tan suitcase", "Mint hatbox", "Rose hatbox"] {
    tab.click("Load {name}")
  }
}
