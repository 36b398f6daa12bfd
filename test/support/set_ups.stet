// Takes the built server to its limits on hosts, rings and rollouts.
import tasks
import web
import ./service { enroll }

// `first_agents` has the token of each host in the first ring. Each later ring has one host.
pub data Fleet { rings: List<Text>, first_agents: List<Text>, later_agents: List<Text> }

// Returns how many hosts are in the first ring of the largest fleet.
pub fn first_ring_size(ring_count: Size) -> Size { Size(50_000 - (ring_count - 1)) }

// The rings, and the first one's hosts, have names of this size.
pub fn largest_fleet(ring_count: Size, name_size: Size, max_failures: Int? = none) -> Fleet {
  rings = List.filled_by(ring_count, i => "{i}".pad_start(name_size, 'x'))
  service.arrange(rings, max_failures)
  first_agents = tasks.map_index(first_ring_size(ring_count), 32, i => {
    enroll("{i}".pad_start(name_size, 'x'), rings[0])
  })

  Fleet { first_agents, later_agents: enroll_one_in_each(rings[1..]), rings }
}

// The rings have the longest names, and the first has this many hosts.
pub fn most_rings(first_hosts: Size = 1, max_failures: Int? = none) -> Fleet {
  rings = List.filled_by(100, i => "{i}".pad_end(253, 'x'))
  service.arrange(rings, max_failures)
  first_agents = List.filled_by(first_hosts, i => enroll("first-{i}", rings[0]))
  Fleet { first_agents, later_agents: enroll_one_in_each(rings[1..]), rings }
}

fn enroll_one_in_each(rings: [Text]) -> List<Text> {
  List.filled_by(rings.size, i => enroll("later-{i}", rings[i]))
}

// Starts as many rollouts as are allowed, and returns their ids.
pub fn most_rollouts(manager: web.Client) -> List<Text> {
  tasks.map_index(5_000, 8, i => service.roll_out(manager, "KB{i}"))
}
