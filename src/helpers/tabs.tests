// Reading the page, and going through it as a person would.
import test_tabs { BrowserTab, css }
import server/scenarios { wait }

// Returns each row of a table as one text.
pub fn rows_of(tab: BrowserTab, table: Str, column_count: Size) -> List<Text> {
  tab.texts(css("{table} tbody tr > *")).chunks(column_count).map(cells => cells.join(" | "))
}

pub fn sign_in_by_form(tab: BrowserTab, name: Str, password: Str) {
  tab.type("Email", "{name}@example.com")
  tab.type("Password", password)
  tab.click("Sign in")
}

// Presses the button of a form for cargo if it's offered, as someone does who is told to try again.
pub fn insist(tab: BrowserTab) {
  wait(2s)
  if tab.is_visible("Add the cargo") { tab.click("Add the cargo") }
}
