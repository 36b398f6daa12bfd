// Takes a patch through the largest fleet, with the most rings and the longest names.
import ../test/support/successes

fn main() { successes.run(ring_count: 100, name_size: 253) }
