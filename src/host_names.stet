// Goes from a host's name to the id that it's saved under, and back.
part of state

pub fn State.name_of(self, host_id: Str) -> Text { @aliases.get(host_id)?.name else host_id }

// Returns the id that goes with a name, whether or not a host is enrolled under it. It's none if
// the name was an id whose host has been renamed, and no other has been given it.
pub fn State.id_for(self, name: HostName) -> HostId? {
  if @last_alias(name) is some((host_id, _)) { return host_id }
  if @aliases.has(name) { none } else { name }
}

// Returns the host that's enrolled under this name.
pub fn State.host_named(self, name: HostName) -> (HostId, Host)? {
  host_id = try @id_for(name)
  (host_id, try @hosts.get(host_id))
}

pub fn State.give_name(edit self, host_id: Str, name: HostName) {
  @aliases.put(host_id, Alias { name, rank: (@last_alias(name)?.1.rank else 0) + 1 })
}

fn State.last_alias(self, name: HostName) -> (HostId, Alias)? {
  @aliases.all_by(it => it.name).under(name).reversed().limit(1).to_list().first()
}
