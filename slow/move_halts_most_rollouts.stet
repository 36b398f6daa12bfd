// Halts each of the most and largest rollouts by moving one failed host.
import ../test/support/moves

fn main() { moves.run(max_failures: 0) }
