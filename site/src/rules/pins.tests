test "a pin takes over a mount, and leaves the one that it was on" {
  var pins = Pins()
  pins.put(0, 3)
  pins.put(1, 4)
  pins.set_lens(1, :tight)
  pins.put(1, 3)
  expect pins.guess(0) is none and pins.guess(1) == Camera { mount: 3, lens: :tight }
  expect pins.monitor_on(3) == 1 and pins.monitor_on(4) is none
  expect pins.placed_count() == 1
}

test "a pin's aim starts at the middle, and is kept when the pin is moved, lifted or pushed off" {
  var pins = Pins()
  expect pins.aim(0) == :middle
  pins.set_aim(0, :right)
  pins.put(0, 3)
  pins.put(0, 4)
  pins.lift(0)
  pins.put(0, 5)
  pins.put(1, 5)
  pins.put(0, 6)
  expect pins.cameras() == [
    Camera { mount: 6, lens: :medium, aim: :right },
    Camera { mount: 5, lens: :medium, aim: :middle },
  ]
}

fn pinned(mount: Mount, lens: Lens, aim: Aim = :middle) -> Pins {
  var pins = Pins()
  pins.put(0, mount)
  pins.set_lens(0, lens)
  pins.set_aim(0, aim)
  pins
}

test "a check is remembered, and says nothing of guesses that it didn't cover" {
  truth = Camera { mount: 5, lens: :tight }
  checks = [pinned(4, :tight), pinned(5, :wide)]
  expect Pins().standing(0, truth, checks) == :unpinned
  expect pinned(6, :tight).standing(0, truth, checks) == :unchecked
  expect pinned(4, :wide).standing(0, truth, checks) == :wrong_mount
  expect pinned(5, :wide).standing(0, truth, checks) == :wrong_lens
  expect pinned(5, :medium).standing(0, truth, checks) == :right_mount
  expect pinned(5, :tight).standing(0, truth, checks) == :right_mount
  expect pinned(5, :tight).standing(0, truth, [pinned(5, :tight)]) == :confirmed
}

fn checked(pins: Pins) -> Standing {
  pins.standing(0, Camera { mount: 6, lens: :tight, aim: :left }, [pins])
}

test "a check of the right mount says whether the lens is wrong, or the aim, or both" {
  expect checked(pinned(6, :tight, aim: :left)) == :confirmed
  expect checked(pinned(6, :wide, aim: :left)) == :wrong_lens
  expect checked(pinned(6, :tight, aim: :middle)) == :wrong_aim
  expect checked(pinned(6, :wide, aim: :right)) == :wrong_lens_and_aim
  expect checked(pinned(18, each(Lens.all), aim: each(Aim.all))) == :wrong_mount
}

test "a lens and an aim that were checked apart haven't been checked together" {
  truth = Camera { mount: 6, lens: :tight, aim: :left }
  checks = [pinned(6, :wide, aim: :left), pinned(6, :tight, aim: :right)]
  expect pinned(6, :tight, aim: :left).standing(0, truth, checks) == :right_mount
  expect pinned(6, :wide, aim: :right).standing(0, truth, checks) == :right_mount
  expect pinned(6, :wide, aim: :left).standing(0, truth, checks) == :wrong_lens
}
