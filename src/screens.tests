// What scenes read from the screens.
import test_tabs { BrowserTab, css }

// The badges on a mast's card, and then what it says of the mast's room.
pub fn card(tab: BrowserTab, mast: Str) -> List<Text> {
  at = tab.texts(css(".mast-cards h2")).find_where(it => it == mast) else panic("no such card")
  item = ".mast-cards li:nth-child({at + 1})"
  tab.texts(css("{item} .badge")) + tab.texts(css("{item} .room"))
}

// The names of the channels that a trial suggests.
pub fn suggested(tab: BrowserTab) -> List<Text> { tab.texts(css(".suggestions strong")) }

// The rows of the table on a screen, with bars between the cells that have text.
pub fn rows(tab: BrowserTab) -> List<Text> {
  cells = tab.texts(css("tbody td"))
  width = cells.size / tab.count(css("tbody tr"))
  cells.chunks(width).map(row => row.filter(cell => not cell.is_blank()).join(" | "))
}

// The names of the channels that a mast's screen marks with this status.
pub fn marked(tab: BrowserTab, status: Str) -> List<Text> {
  tab.texts(css(".picker .is-{status} strong"))
}
