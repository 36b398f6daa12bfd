// Has 50,000 hosts fail, which halts their rollout. slow/ does it with the most rings too.
import ./support/failures

fn main() { failures.run(ring_count: 1, name_size: 22) }
