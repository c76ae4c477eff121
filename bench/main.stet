// Large schemes of plain shapes. Each job has to take under 5 s, and each audit under 500 MB.

import random
import ./branches
import ./catalogs
import ./shared_codes

fn main() {
  var rng = random.new(1)
  catalogs.run(edit rng)
  branches.run(edit rng)
  shared_codes.run(edit rng)
}
