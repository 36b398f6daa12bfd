// Has the largest fleet fail, with the most rings, a limit on each, and the longest names. On a
// development build it takes over a minute, so run it by hand, as most_recounts.stet says.
import ../test/support/failures

fn main() { failures.run(ring_count: 100, name_size: 253) }
