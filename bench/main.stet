// Every test of a large description or a long code goes here, in the module for its shape. Each job
// has to give the right answer within its budget, which is 5 s, and 500 MB for an audit, unless it
// says otherwise. test/budgets.sh runs this as part of `stet test --scripts`.

import random
import ./branches
import ./catalogs
import ./links
import ./ranges
import ./runs
import ./shared_codes

fn main() {
  var rng = random.new(1)
  catalogs.run(edit rng)
  branches.run(edit rng)
  shared_codes.run(edit rng)
  links.run()
  ranges.run()
  runs.run()
}
