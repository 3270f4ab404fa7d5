// Steps and questions that the page tests share.
import json
import test_tabs { BrowserTab, TestFile, becomes_true, css, open_tab }
import ./game { Phase }
import ./rules/geometry { Vector, point }
import ./rules/score { Score }
import ./rules/scorebook { Scorebook }
import ./rules/show_number { ShowNumber }

pub const plan = css(".plan [role=img]")
pub const doris_start = point(400.0, 740.0)

// Each arrow key, with the letter that does the same, and the way that they push.
pub table Arrow | letter: Str | way: Vector {
  left          | "a"         | point(-1.0, 0.0)
  right         | "d"         | point(1.0, 0.0)
  up            | "w"         | point(0.0, -1.0)
  down          | "s"         | point(0.0, 1.0)
}

fn first_screen() -> BrowserTab {
  tab = open_tab("/")
  tab.set_frame_rate(12)
  tab
}

pub fn on_air() -> BrowserTab {
  tab = first_screen()
  tab.click("Take the call")
  tab
}

pub const overnight_tab = "Overnight Lights out"

// The page with this overnight show standing by.
pub fn booked(number: Int) -> BrowserTab {
  tab = first_screen()
  tab.click(overnight_tab)
  tab.type("Show number", "{number}")
  tab
}

pub fn save_best(tab: BrowserTab, number: ShowNumber, best: Score) {
  var book = Scorebook()
  book.record(number, best)
  tab.store(:local, "scorebook", json.encode(book))
}

// Opens the list, and returns its cells.
pub fn past_shows(tab: BrowserTab) -> List<Text> {
  tab.click(overnight_tab)
  tab.click("Past shows")
  tab.texts(css("tbody td"))
}

pub fn dials(tab: BrowserTab) -> List<Text> {
  tab.texts(css(".lamp, .time dd, .call-number dd, .score dd"))
}

pub fn choices(tab: BrowserTab) -> List<Text> { tab.texts(css(".notice button")) }

pub fn numbers_in(text: Str) -> List<F64> {
  text
    .replace("(", " ")
    .replace(")", " ")
    .replace(",", " ")
    .words()
    .list()
    .filter_map(word => word.to_float())
}

pub fn her_position(tab: BrowserTab) -> Vector {
  numbers = numbers_in(tab.attribute(css(".figure"), "transform") else "")
  point(numbers[0], numbers[1])
}

// Holds the mouse on each spot until she gets there, or the call ends.
pub fn lead_through(tab: BrowserTab, spots: [(F64, F64)]) {
  for index, (x, y) in spots {
    tab.point_at(plan, x, y)
    if index == 0 { tab.pointer_down() }
    expect becomes_true(6s, () => {
      her_position(tab).distance_to(point(x, y)) < 55.0 or tab.count(css(".notice")) > 0
    })
  }

  tab.pointer_up()
}

// From where Doris starts, past the kitchen, bedside and living room switches.
pub const winning_route = [
  (400.0, 480.0), (330.0, 220.0), (500.0, 290.0), (750.0, 290.0), (1030.0, 230.0), (870.0, 340.0),
  (880.0, 680.0), (1270.0, 700.0),
]

// Holds her beside the kitchen radio, out of reach of its switch.
pub fn loiter_by_radio(tab: BrowserTab) {
  lead_through(tab, [(420.0, 480.0), (420.0, 130.0)])
  tab.point_at(plan, 370.0, 100.0)
  tab.pointer_down()
}

pub fn start_howl(tab: BrowserTab) {
  loiter_by_radio(tab)
  expect becomes_true(10s, () => tab.texts(css(".verdict")) == ["Howling!"])
  tab.pointer_up()
}

pub fn open_replay(tab: BrowserTab) {
  tab.click("Hear the broadcast")
  expect becomes_true(1s, () => tab.count(css(".waveform")) == 1)
}

pub fn position(tab: BrowserTab) -> Int {
  tab.value("Position").to_int() else panic("a slider holds a number")
}

pub fn last_tick(tab: BrowserTab) -> Int {
  tab.attribute("Position", "max")?.to_int() else panic("a slider has an end")
}

pub fn saved_file(tab: BrowserTab) -> TestFile {
  tab.click("Save")
  expect becomes_true(1s, () => tab.downloads().size == 1)
  tab.downloads()[0]
}

pub fn lose_call(tab: BrowserTab) {
  loiter_by_radio(tab)
  expect becomes_true(20s, () => tab.is_visible("The host hung up"))
  tab.pointer_up()
}

pub fn replay_of_a_howl() -> BrowserTab {
  tab = on_air()
  lose_call(tab)
  open_replay(tab)
  tab
}

// The page just as it comes to this phase.
pub fn page_in(phase: Phase) -> BrowserTab {
  match phase {
    :waiting => first_screen()
    :on_air => on_air()
    :paused => {
      tab = on_air()
      tab.click("Hold")
      tab
    }
    :ended => {
      tab = on_air()
      lose_call(tab)
      tab
    }
    :replaying => replay_of_a_howl()
  }
}
