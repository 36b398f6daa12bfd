// Takes a patch through a ring of nearly 50,000 hosts. slow/ does it with the most rings too.
import ./support/successes

fn main() { successes.run(ring_count: 2, name_size: 22) }
