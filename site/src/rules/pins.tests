test "a pin takes over a mount, and leaves the one that it was on" {
  var pins = Pins()
  pins.put(0, 3)
  pins.put(1, 4)
  pins.set_lens(1, :tight)
  pins.put(1, 3)
  expect pins.guess(0) is none and pins.guess(1) == Camera { mount: 3, lens: :tight }
  expect pins.monitor_on(3) == 1 and pins.monitor_on(4) is none
  expect pins.placed_count() == 1
}

fn pinned(mount: Mount, lens: Lens) -> Pins {
  var pins = Pins()
  pins.put(0, mount)
  pins.set_lens(0, lens)
  pins
}

test "a check is remembered, and says nothing of guesses that it didn't cover" {
  truth = Camera { mount: 5, lens: :tight }
  checks = [pinned(4, :tight), pinned(5, :wide)]
  expect Pins().standing(0, truth, checks) == :unpinned
  expect pinned(6, :tight).standing(0, truth, checks) == :unchecked
  expect pinned(4, :wide).standing(0, truth, checks) == :wrong_mount
  expect pinned(5, :wide).standing(0, truth, checks) == :wrong_lens
  expect pinned(5, :medium).standing(0, truth, checks) == :right_mount
  expect pinned(5, :tight).standing(0, truth, checks) == :right_mount
  expect pinned(5, :tight).standing(0, truth, [pinned(5, :tight)]) == :confirmed
}
