// Holds each of the most and largest rollouts, which have no limits, by moving one failed host.
import ../test/support/moves

fn main() { moves.run(max_failures: none) }
