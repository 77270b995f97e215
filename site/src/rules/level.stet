import ./camera { Mount }

// A level with guides sketches what each pin would see, and shades what's hidden from it.
pub table Level | title: Str | last_mount: Mount | flashes: u8 | checks: u8 | has_guides: Bool {
  matinee       | "Matinee"  | 12                | 5           | 3          | true
  evening       | "Evening"  | 24                | 4           | 3          | false
  premiere      | "Premiere" | 24                | 2           | 1          | false
}

pub fn Level.mounts(self) -> List<Mount> {
  claim every mount in result { mount <= @last_mount }

  var mounts = List<Mount>()
  for mount in 1..=@last_mount { mounts.push(mount) }
  mounts
}
