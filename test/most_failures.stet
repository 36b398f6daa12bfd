// Runs the built server while 50,000 hosts fail. slow/most_limits.stet adds the other limits.
import ./support/failures

fn main() { failures.run(ring_count: 1, name_size: 22) }
