// A plain version of one rollout, written from README.md and NOTES.md, which calls none of the
// server's code. Its times are in minutes.

pub const ring_names: List<Text> = ["test", "pilot", "fleet"]
pub const quota_percent = 50

// Steps happen on the hour, so a soak never ends at the same time as one, or as a report goes
// stale.
pub const soak_minutes = 80
pub const stale_minutes = 220

data Machine {
  name: Text,
  ring: Int?,  // none once it's removed
  counts_in: Int? = none,
  has_reported: Bool = false,
  reported_from: Int? = none,  // the ring that it was then in
  is_rebuilt: Bool = false,    // since its last report
  good_since: Int? = none,
  has_finished: Bool = false,  // its soak, and hasn't failed or begun another since
  heard_at: Int = 0,
  is_accepted: Bool = false,  // the failure that it last reported
}

fn Machine.has_failed(self) -> Bool { @has_reported and @good_since is none }

pub type Model {
  machines: List<Machine> = [],  // in the order that they were given their names
  now: Int = 0,
  pub readonly passed: Int = 0,
  most_passed: Int = 0,
  pub readonly status: Text = "running",
  pub readonly max_failures: Int?,  // of each ring
}

pub fn Model.new(max_failures: Int?) -> Model { Model { max_failures } }

pub fn Model.is_enrolled(self, name: Str) -> Bool {
  @machines.any(machine => machine.name == name and machine.ring is not none)
}

fn Model.find(self, name: Str) -> Size {
  @machines.find_last_where(machine => machine.name == name) else panic("no host has that name")
}

// Enrolls a host, or moves it.
pub fn Model.place(edit self, name: Str, ring: Int) {
  if not @machines.any(machine => machine.name == name) {
    @machines.push(Machine { name, ring: none })
  }

  var machine = copy @machines[@find(name)]
  if machine.ring is none { machine.is_rebuilt = true }
  machine.ring = ring
  if machine.counts_in is none and ring >= @passed { machine.counts_in = ring }
  @machines[@find(name)] = machine
}

pub fn Model.remove(edit self, name: Str) { @machines[@find(name)].ring = none }

// Returns the status that the administrator should get.
pub fn Model.rename(edit self, name: Str, new_name: Str) -> Int {
  if not @is_enrolled(name) { return 404 }
  if new_name == name { return 200 }
  if @is_enrolled(new_name) { return 409 }
  machine = @machines.remove(@find(name))
  @machines.push(Machine { ..machine, name: new_name })
  200
}

// Returns the status that the agent should get.
pub fn Model.report(edit self, name: Str, is_success: Bool) -> Int {
  var machine = copy @machines[@find(name)]
  ring = machine.ring else return 401
  if not machine.has_reported and (machine.counts_in else ring) > @most_passed { return 409 }

  since = if machine.is_rebuilt { @now } else { machine.good_since else @now }
  machine.good_since = if is_success { since } else { none }
  machine.has_finished = is_success and @now >= since + soak_minutes
  machine.heard_at = @now
  machine.has_reported = true
  machine.reported_from = ring
  if is_success or machine.is_rebuilt { machine.is_accepted = false }
  machine.is_rebuilt = false
  @machines[@find(name)] = machine

  if not is_success
      and machine.counts_in is some(earlier)
      and earlier < @passed
      and not @meets_quota(earlier, other => other.has_finished) {
    @passed = earlier
  }

  @halt_if_due()
  204
}

fn Model.failures(self, ring: Int) -> List<Machine> {
  @machines.filter(machine => {
    machine.has_failed() and (machine.counts_in else machine.reported_from) == some(ring)
  })
}

// Returns the hosts whose failures belong to this ring.
pub fn Model.failed(self, ring: Int) -> List<Text> {
  @failures(ring).map(machine => copy machine.name).sorted()
}

pub fn Model.new_failures(self, ring: Int) -> Int {
  @failures(ring).count(machine => not machine.is_accepted)
}

fn Model.is_over_limit(self) -> Bool {
  limit = @max_failures else return false
  [0, 1, 2].any(ring => @new_failures(ring) > limit)
}

fn Model.halt_if_due(edit self) {
  if @is_over_limit() { @status = "halted" }
}

pub fn Model.pause(edit self) { @status = "paused" }

// Returns the status that the release manager should get.
pub fn Model.resume(edit self) -> Int {
  if @is_over_limit() { return 409 }
  @status = "running"
  200
}

// Resumes the rollout, and returns how many failures that newly accepts.
pub fn Model.accept(edit self) -> Int {
  newly_accepted = [0, 1, 2].sum(ring => @new_failures(ring))
  for edit machine in @machines { machine.is_accepted = machine.has_failed() }
  @status = "running"
  newly_accepted
}

pub fn Model.accepted(self) -> List<Text> {
  @machines.filter(machine => machine.is_accepted).map(machine => copy machine.name).sorted()
}

// Returns each host that the results should have, with its standing.
pub fn Model.standings(self) -> List<Text> {
  @machines.sorted_by(machine => machine.name[..]).filter_map(machine => {
    if machine.counts_in is not none or machine.has_failed() {
      return "{machine.name} {@standing(machine)}"
    }

    if machine.has_reported { "{machine.name} uncounted" } else { none }
  })
}

fn Model.meets_quota(self, ring: Int, is_good: fn(Machine) -> Bool) -> Bool {
  counted = @counted(ring)
  counted.count(is_good) * 100 >= counted.size * quota_percent
}

fn Model.has_soaked(self, machine: Machine) -> Bool {
  machine.has_finished and @now < machine.heard_at + stale_minutes
}

fn Model.standing(self, machine: Machine) -> Text {
  if not machine.has_reported { return "silent" }
  since = machine.good_since else return "failed"
  if @now >= machine.heard_at + stale_minutes { return "stale" }
  if machine.has_finished { return "soaked" }
  if @now < since + soak_minutes { "soaking" } else { "unconfirmed" }
}

fn Model.counted(self, ring: Int) -> List<Machine> {
  @machines.filter(machine => machine.counts_in == some(ring))
}

fn Model.count(self, ring: Int, standing: Str) -> Int {
  @counted(ring).count(machine => @standing(machine) == standing)
}

pub fn Model.needed(self, ring: Int) -> Int { (@counted(ring).size * quota_percent + 99) / 100 }

pub fn Model.finished(self, ring: Int) -> Int {
  @counted(ring).count(machine => machine.has_finished)
}

// Returns the ring's tally as JSON.
pub fn Model.tally(self, ring: Int) -> Text {
  standings = ["soaked", "soaking", "unconfirmed", "stale", "failed", "silent"]
  counts = standings.map(standing => "\"{standing}\":{@count(ring, standing)}")
  "\{\"hosts\":{@counted(ring).size},\"needed\":{@needed(ring)},{counts.join(",")}}"
}

// Returns what the open ring is held for.
pub fn Model.hold(self) -> Text {
  (hosts, needed) = (@counted(@passed).size, @needed(@passed))
  if @count(@passed, "soaked") + @count(@passed, "soaking") >= needed { return "soaking" }
  if @count(@passed, "failed") > hosts - needed { "too_many_failures" } else { "awaiting_reports" }
}

pub fn Model.promote(edit self) {
  for edit machine in @machines {
    if machine.counts_in is none and machine.ring is some(ring) and @passed <= ring < @most_passed {
      machine.counts_in = ring
    }
  }

  @halt_if_due()
  while @status == "running"
      and @passed < ring_names.size
      and @meets_quota(@passed, machine => @has_soaked(machine)) {
    @passed += 1
    @most_passed = max(@most_passed, @passed)
  }
}

pub fn Model.wait(edit self, minutes: Int) {
  for _ in 0..minutes {
    @now += 1
    @promote()
  }
}

// Returns what the host's agent should be told to do, or "" for nothing.
pub fn Model.action(self, name: Str) -> Text {
  machine = @machines[@find(name)]
  is_open = machine.ring is some(ring) and ring <= @passed and (machine.counts_in else 0) <= @passed
  if @status != "running" or not is_open { return "" }
  if machine.is_rebuilt { return "install" }
  if machine.good_since is none { return "retry" }
  counts_in = machine.counts_in else return ""
  if counts_in == @passed or not machine.has_finished { "confirm" } else { "" }
}
