// Reads what a screen shows, and does to it what a person might.
import test_tabs { BrowserTab, css }

// Returns each row of a table, with " | " between its cells.
pub fn table_rows(tab: BrowserTab, label: Str) -> List<Text> {
  rows: Text = "table[aria-label=\"{label}\"] tbody tr"
  List.filled_by(tab.count(css(rows)), i => {
    tab.texts(css("{rows}:nth-child({i + 1}) > *")).join(" | ")
  })
}

pub const card_figures = css(".bid :is(h3, .badge, .probable, .take-home > span)")

// Returns the outcome, each part's buyer, logs and take-home, and what stays at home.
pub fn shown_plan(tab: BrowserTab) -> List<Text> {
  tab.texts(css(".plan :is(.outcome p, h3, .log-names, .list small, .take-home strong)"))
}

pub type Interruption = reload | link_and_back | address_again

pub fn interrupt(tab: BrowserTab, interruption: Interruption) {
  match interruption {
    :reload => tab.reload()
    :link_and_back => {
      tab.click("My logs")
      tab.back()
    }
    :address_again => {
      address = tab.address()
      tab.visit("/logs")
      tab.visit(address)
    }
  }
}

pub const phone_width = 360

// Checks that neither the page nor any of these parts of it overflows sideways.
pub fn check_fits(
  tab: BrowserTab,
  parts: Str,
  widths: [Int] = [phone_width, 600, 700, 768, 1_280],
) {
  for width in widths {
    tab.resize(width, 740)
    expect not tab.overflows_horizontally(css("html, {parts}"))
  }
}
