// Runs the built server with the largest fleet, the most rings and the longest names. On a
// development build it takes over a minute, so run it by hand, as most_recounts.stet says.
import ../test/support/fleet

fn main() { fleet.run(ring_count: 100, name_size: 253) }
