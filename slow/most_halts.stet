// Halts each of the most and largest rollouts by moving one host. On a development build it takes
// over a minute, so run it by hand, as most_recounts.stet says.
import ./most_moved_reports

fn main() { most_moved_reports.run(max_failures: 0) }
