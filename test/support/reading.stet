// Reads what the built server shows. Each type has just the members that some script looks at.
import json { Json }
import web
import ./service

data Page<T> { items: List<T>, next: Text? }
Page<T: Json> is Json

// Returns the items on every page of a list. `page_at` gives the path that has this `from`.
fn read_list<T: Json + Owned>(caller: web.Client, page_at: fn(Str) -> Url) -> List<T> {
  var items = List<T>(), from = ""
  loop {
    page = caller.get_json<Page<T>>(page_at(from))
    items.append(take page.items)
    from = page.next else return items
  }
}

data Host is Json { name: Text }

pub fn host_names(reader: web.Client) -> List<Text> {
  read_list<Host>(reader, from => "/hosts?limit=1000&from={from}").map(host => copy host.name)
}

data Summary is Json { id: Text }

pub fn count_rollouts(reader: web.Client) -> Int {
  read_list<Summary>(reader, from => "/rollouts?limit=1000&from={from}").size
}

pub data Tally is Json { hosts: Int, soaked: Int, silent: Int }
pub data Ring is Json { tally: Tally, new_failures: Int? }
pub data Shown is Json { status: Text, is_complete: Bool, ring: Text?, rings: List<Ring> }

pub fn show(reader: web.Client, id: Str) -> Shown { reader.get_json<Shown>("/rollouts/{id}") }

pub data Entry is Json { event: Text, because: Text?, new_failures: Int?, accepted_failures: Int? }

pub fn history(reader: web.Client, id: Str) -> List<Entry> {
  read_list<Entry>(reader, from => "/rollouts/{id}/history?from={from}")
}

pub data HostResult is Json { host: Text, accepted: Bool = false }

// `standing` and `ring` are filters, and the second is only used with the first.
pub fn results(
  reader: web.Client,
  id: Str,
  standing: Str? = none,
  ring: Str? = none,
) -> List<HostResult> {
  read_list<HostResult>(reader, from => match (standing, ring) {
    (none, _) => "/rollouts/{id}/results?limit=1000&from={from}"
    (some(wanted), none) => "/rollouts/{id}/results?standing={wanted}&limit=1000&from={from}"
    (some(wanted), some(name)) =>
      "/rollouts/{id}/results?standing={wanted}&ring={name}&limit=1000&from={from}"
  })
}

data Offer is Json { rollout: Text }

// Returns how many offers are on the agent's first page, which is as long as a page can be.
pub fn count_offers(token: Str) -> Int {
  service.client(token).get_json<Page<Offer>>("/agent/offers?limit=1000").items.size
}
