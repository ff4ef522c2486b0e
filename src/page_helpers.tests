// What the scenes do and read in a tab.
import test_tabs { BrowserTab, TestFile, css }
import server/scenarios { TestClient, becomes_true }

// Opens the form for a new strip, filled in from the idea that has this title.
pub fn open_idea(host: TestClient, title: Str) -> BrowserTab {
  tab = host.open_tab("/host")
  tab.click("Start from an idea")
  tab.click(title)
  tab
}

// Starts "The Cake That Went to Sea", and returns its id.
pub fn hosted_cake(host: TestClient) -> Text {
  tab = open_idea(host, "The Cake That Went to Sea")
  tab.click("Start the strip")
  strip_id(tab)
}

// The id of the strip whose own page is open.
pub fn strip_id(tab: BrowserTab) -> Text {
  tab.address().strip_prefix("/strips/") else panic("the tab isn't on a strip's page")
}

// Returns a tab that has the panel's editor open. Like the page, this counts from 1.
pub fn claim_by_page(writer: TestClient, id: Str, number: Int) -> BrowserTab {
  tab = writer.open_tab("/strips/{id}")
  tab.click("Claim panel {number}")
  tab
}

// Presses a panel's "Take out", "Free" or "Give back", and confirms.
pub fn clear_by_page(tab: BrowserTab, button: Str, number: Int) {
  tab.click("{button} panel {number}")
  tab.click(css("dialog button", text: button))
}

pub fn soon_says(tab: BrowserTab, text: Str) -> Bool {
  becomes_true(5s, () => tab.has_text(css("body"), text))
}

// Presses "Download the script", in a tab that has it.
pub fn download_script(tab: BrowserTab) -> TestFile {
  earlier = tab.downloads().size  // These are the whole browser's.
  tab.click("Download the script")
  [file] = tab.downloads()[earlier..] else panic("there's one new download")
  file
}

// The script's text, as this person would download it now.
pub fn script_of(reader: TestClient, id: Str) -> Text {
  tab = reader.open_tab("/strips/{id}/read")
  file = download_script(tab)
  tab.close()
  file.text()
}
