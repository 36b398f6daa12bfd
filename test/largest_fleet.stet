// Runs the built server with the largest fleet. slow/longest_names.stet adds the other limits.
import ./support/fleet

fn main() { fleet.run(ring_count: 2, name_size: 22) }
