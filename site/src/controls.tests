import random
import test_tabs { wait }
import ./playing { Arrow, doris_start, her_position, on_air, page_in, plan }

with test_tabs

test "each key pushes her its own way" {
  set_time_limit(120s)
  arrow = Arrow.all[each(0..Arrow.all.size)]
  tab = on_air()
  tab.key_down(each(arrow.name, arrow.letter))
  wait(400ms)
  expect (her_position(tab) - doris_start).with_length(1.0).distance_to(arrow.way) < 1e-6
}

test "she slides on after the key is let go" {
  tab = on_air()
  tab.key_down("up")
  wait(400ms)
  tab.key_up("up")
  let_go_at = her_position(tab)
  wait(1s)
  expect 80.0 < let_go_at.y - her_position(tab).y < 200.0
}

test "she comes to rest where the mouse is held, and ignores one that only hovers" {
  tab = on_air()
  tab.point_at(plan, 480.0, 590.0)
  wait(500ms)
  expect her_position(tab) == doris_start
  tab.pointer_down()
  wait(3s)
  expect her_position(tab).distance_to(point(480.0, 590.0)) < 5.0
}

test "a finger drags like a joystick, and a second one doesn't take over" {
  tab = on_air()
  tab.finger_down(plan, 1200.0, 500.0)
  tab.finger_move(plan, 1200.0, 400.0)
  tab.finger_down(plan, 100.0, 800.0, finger: 2)
  tab.finger_up(finger: 2)
  wait(1s)
  expect her_position(tab).x == doris_start.x and her_position(tab).y < doris_start.y - 120.0
}

test "a touch that's interrupted stops pushing" {
  tab = on_air()
  tab.finger_down(plan, 1200.0, 500.0)
  tab.finger_move(plan, 1200.0, 400.0)
  tab.cancel_touch()
  wait(1s)
  expect her_position(tab).y > doris_start.y - 100.0
}

test "leaving the tab puts her on hold, and lets go of the keys" {
  tab = on_air()
  tab.key_down("up")
  tab.hide()
  wait(5s)
  tab.show()
  tab.click("Back on the air")
  wait(1s)
  expect her_position(tab) == doris_start
}

test "a key that's pressed while she's on hold pushes her as soon as she's back" {
  tab = on_air()
  tab.press("p")
  tab.key_down("up")
  tab.press("p")
  wait(500ms)
  expect her_position(tab).y < doris_start.y - 30.0
}

test "two keys for the same way push no harder than one" {
  tab = on_air()
  for key in ["a", "left", "d"] { tab.key_down(key) }
  wait(300ms)
  expect her_position(tab) == doris_start
}

type Key = up | down | left | right | w | a | s | d

fn push_of(down: Set<Key>) -> Vector {
  var push = Vector {}
  if down.has(:up) or down.has(:w) { push.y -= 1.0 }
  if down.has(:down) or down.has(:s) { push.y += 1.0 }
  if down.has(:left) or down.has(:a) { push.x -= 1.0 }
  if down.has(:right) or down.has(:d) { push.x += 1.0 }
  push.with_length(1.0)
}

// Opening a page is slow, so this draws one long run of moves.
test "she's pushed the way that the keys which are down point, whenever they went down" {
  set_time_limit(240s)
  tab = page_in(:waiting)
  var down = Set<Key>(), rng = random.new(1)
  for round in 0..80 {
    for _ in 0..=rng.below(4) {
      key = Key.all[rng.below(Key.all.size)]
      if down.has(key) {
        tab.key_up(key.name)
        down.swap_remove(key)
      } else {
        tab.key_down(key.name)
        down.add(key)
      }

      if rng.below(3) == 0 { tab.press("p") }
    }

    if round == 0 { tab.click("Take the call") } else { tab.press("r") }
    wait(300ms)
    expect (her_position(tab) - doris_start).with_length(1.0).distance_to(push_of(down)) < 1e-6
  }
}
