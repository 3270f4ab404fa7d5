import test_tabs { BrowserTab, css, open_tab, wait }
import ../playing { lead_through, on_air, winning_route }

with test_tabs

fn ray_attribute(tab: BrowserTab, radio: Int, name: Str) -> Text? {
  tab.attribute(css(":nth-child({radio + 1} of g:has(.ray)) .ray"), name)
}

fn ray(tab: BrowserTab, radio: Int) -> Text? { ray_attribute(tab, radio, "points") }

test "each radio's ray runs through the doorways to the phone" {
  tab = open_tab("/")
  expect ray(tab, 0) == "300,100 400,500 400,740"
  expect ray(tab, 2) == "1390,660 600,710 400,740"

  // The bedroom's door to the kitchen is shut, so its sound goes round by the living room.
  expect ray(tab, 1) == "1110,100 850,420 600,710 400,740"
}

// The red, green and opacity of the dot that's centered on a spot of the plan.
fn dot_at(tab: BrowserTab, x: F64, y: F64) -> (Int, Int, Int) {
  scale = tab.bounding_box(css("canvas")).width / plot_width
  color = tab.color_at(css("canvas"), x * scale, y * scale)
  (color.r, color.g, color.a)
}

test "switching a radio off turns the red dots near it pale, and its ray goes" {
  tab = on_air()

  // The kitchen radio gives about 1.3 here, so the dot is red.
  expect dot_at(tab, 260.0, 169.0) == (255, 90, 255)
  lead_through(tab, winning_route[..2])
  wait(1s)
  expect dot_at(tab, 260.0, 169.0) == (201, 167, 255) and tab.count(css(".ray")) == 2
}

test "bumping a door open swings it on the plan, and sends a ray through it" {
  set_time_limit(120s)
  tab = on_air()
  kitchen_door = css(":nth-child(1 of .door)")
  expect tab.attribute(kitchen_door, "x2") == "600"
  lead_through(tab, [
    (400.0, 480.0), (480.0, 290.0), (750.0, 290.0), (450.0, 290.0), (400.0, 640.0),
  ])
  expect (tab.attribute(kitchen_door, "x2")?.to_float() else 0.0) > 700.0

  // The door has bounced back to half open. The bedside radio loses about 26 dB to the hall by way
  // of the living room, and now 23 by the kitchen, where it lost 29.
  expect ray(tab, 1) is some(points) and points.starts_with("1110,100 600,280 400,500 ")
}

test "a louder echo has a thicker ray" {
  tab = open_tab("/")
  widths =
    List.filled_by(3, radio => ray_attribute(tab, radio, "stroke-width")?.to_float() else 0.0)
  expect widths[0] > widths[2] > widths[1]
}

test "the red dots spread as the engineer turns her up, and are redrawn for the next house" {
  set_time_limit(120s)
  tab = on_air()

  // The gain is 0.88 at 3.5 m from the kitchen radio, and 20 seconds add a fifth.
  expect dot_at(tab, 520.0, 377.0) == (242, 180, 255)
  wait(20s)
  expect dot_at(tab, 520.0, 377.0) == (255, 90, 255)

  // Doris has a bed here, and Odile has her radiogram close by.
  expect dot_at(tab, 1300.0, 169.0) == (0, 0, 0)
  tab.click("Odile Line 3")
  expect dot_at(tab, 1300.0, 169.0) == (255, 47, 255)
}
