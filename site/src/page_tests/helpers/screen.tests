// Opens the page, and reads its text and its buttons.
import test_tabs { BrowserTab, css, open_blank_tab, wait }
import ../../district { District }
import ../../grid { Heading }

// Drawing in software is slow, so the tab has few frames, and draws only when a test will look.
pub fn open_game(
  width: Int = 910,
  height: Int = 620,
  has_touch_screen: Bool = false,
) -> BrowserTab {
  tab = open_blank_tab()
  if has_touch_screen { tab.add_touch_screen() }
  tab.add_gpu()
  tab.resize(width, height)
  tab.set_frame_rate(10)
  tab.set_gpu_drawing(false)
  tab.visit("/")
  wait(100ms)
  tab
}

pub fn score(tab: BrowserTab) -> List<Text> { tab.texts(css(".score dd")) }

pub fn to_go(tab: BrowserTab) -> Int { score(tab)[0].to_int() else panic("there's no score") }

pub fn advice(tab: BrowserTab) -> Text { tab.texts(css(".advice")).join("") }

pub fn shown_district(tab: BrowserTab) -> District {
  District.from_name(tab.value("District")) else panic("there's no such district")
}

pub fn is_on(tab: BrowserTab, button: Str) -> Bool {
  tab.attribute(button, "aria-pressed") == "true"
}

// How far the Siren or Horn button shows that it has recharged.
pub fn percent_filled(tab: BrowserTab, button: Str) -> Int {
  style = tab.attribute(button, "style") else ""
  (style.cut(':').1 else "").cut('%').0.trim().to_int() else panic("the button shows no charge")
}

pub table button_for(heading: Heading) -> Text {
  :east  => "Ahead"
  :south => "Right"
  :west  => "Back"
  :north => "Left"
}

// The steering buttons that are marked.
pub fn shown_heading(tab: BrowserTab) -> List<Text> {
  Heading.all.map(button_for).filter(button => is_on(tab, button))
}
