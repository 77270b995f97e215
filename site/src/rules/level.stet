import ./camera { Mount }

pub table Level | title: Str | last_mount: Mount | flashes: u8 | checks: u8 {
  matinee       | "Matinee"  | 12                | 5           | 3
  evening       | "Evening"  | 24                | 4           | 3
  premiere      | "Premiere" | 24                | 2           | 1
  tour          | "Tour"     | 24                | 3           | 2
}

// Whether the desk sketches what each pin would see.
pub fn Level.has_sketches(self) -> Bool { self is :matinee | :tour }

// Whether the plan shades what's hidden from a pin, even before a cut is made.
pub fn Level.has_shadows(self) -> Bool { self == :matinee }

// Whether a camera can point away from the middle of the stage.
pub fn Level.has_aims(self) -> Bool { self == :tour }

pub fn Level.mounts(self) -> List<Mount> {
  claim every mount in result { mount <= @last_mount }

  var mounts = List<Mount>()
  for mount in 1..=@last_mount { mounts.push(mount) }
  mounts
}
