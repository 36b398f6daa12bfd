// Has the largest fleet fail, with the most rings, a limit on each, and the longest names.
import ../test/support/failures

fn main() { failures.run(ring_count: 100, name_size: 253) }
