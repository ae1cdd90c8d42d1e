// Reading and using the screens, for the scenes of more than one.
import test_tabs { BrowserTab, css }

// Gives what each row says that its page shows, and how that stands.
pub fn readings(tab: BrowserTab) -> List<Text> { tab.texts(css(".appearance .shown")) }

pub const cells_field = "Cells from your spreadsheet"

pub fn preview_pasted(tab: BrowserTab, text: Str) {
  tab.type(cells_field, text)
  tab.click("Preview")
}
