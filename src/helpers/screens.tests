// Steps on a pattern's screens, and ways to read them back.
import test_tabs { BrowserTab, css }
import server/scenarios { TestClient }
import ./designing { cast_on, started }

pub fn paste(tab: BrowserTab, text: Str) {
  tab.type("Or type or paste rows", text)
  tab.click("Add these rows")
}

// Starts a pattern and pastes its rows. Returns its id, and the designer's tab.
pub fn pasted(designer: TestClient, cast_ons: [Int], text: Str) -> (Text, BrowserTab) {
  id = started(designer)
  cast_on(designer, id, cast_ons)
  tab = designer.open_tab("/patterns/{id}")
  paste(tab, text)
  (id, tab)
}

// The table's counts, a row at a time.
pub fn counts_in(tab: BrowserTab) -> List<Text> {
  cells = tab.texts(css(".count-table .count"))
  List.filled_by(cells.size / 3, row => cells[row * 3..row * 3 + 3].join(" | "))
}

// What each size's screen shows in the elements that match.
pub fn on_each_size(reader: TestClient, id: Str, selector: Str) -> List<List<Text>> {
  List.filled_by(3, size => reader.open_tab("/patterns/{id}/sizes/{size}").texts(css(selector)))
}

// Gives what each change says, and then the texts that go with them.
pub fn changes_shown(tab: BrowserTab) -> (List<Text>, List<Text>) {
  (tab.texts(css(".changes strong")), tab.texts(css(".changes dd, .changes p")))
}

pub fn approve_buttons(tab: BrowserTab) -> List<Text> {
  tab.texts(css("button")).filter(label => label.starts_with("Approve"))
}

pub fn is_warned(tab: BrowserTab) -> Bool {
  tab.has_text(css("body"), "That wasn't saved, because this has changed since you opened it.")
}

// Every error that's showing, whether it's the warning or any other.
pub fn errors_in(tab: BrowserTab) -> List<Text> { tab.texts(css("[role=alert]")) }
