import test_tabs { wait }
import ./helpers { open_town, place }

test heading_of {
  "ArrowUp"    => Vector(0, 1)
  "ArrowDown"  => Vector(0, -1)
  "ArrowLeft"  => Vector(-1, 0)
  "ArrowRight" => Vector(1, 0)
  "KeyW"       => Vector(0, 1)
  "KeyS"       => Vector(0, -1)
  "KeyA"       => Vector(-1, 0)
  "KeyD"       => Vector(1, 0)
  "KeyF"       => none
}

test "two held keys steer between them" with test_tabs {
  set_time_limit(120s)
  (side, pond) = each(("left", "A pond with a rowboat"), ("right", "A pond with a duck"))
  tab = open_town()
  tab.key_down(side)
  tab.key_down("up")
  wait(2s)
  expect place(tab) == pond
}

test "letting go of an arrow just after pressing F doesn't cancel the ride" with test_tabs {
  set_time_limit(120s)
  tab = open_town()
  tab.key_down("left")
  tab.press("f")
  tab.key_up("left")
  wait(5s)
  expect place(tab) == "A pond with a rowboat"
}
