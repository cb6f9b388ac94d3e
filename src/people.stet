// Which buyers' records are known to be the same person, and since when.
import ./dubai { Time }
import ./events { Name }

pub type People { links: Map<Name, List<Link>> }

data Link { other: Name, found_at: Time }

pub fn People.new() -> People { People { links: Map() } }

pub fn People.link(edit self, first: Name, second: Name, found_at: Time) {
  @links.get_or_insert(first, []).push(Link { other: second, found_at })
  @links.get_or_insert(second, []).push(Link { other: first, found_at })
}

// All the records that were known by `at` to be this buyer, directly or through others, in order of
// name.
pub fn People.records_of(self, buyer: Name, at: Time) -> List<Name> {
  var found = Set<Name>(), unvisited: List<Name> = [buyer]
  while unvisited.pop() is some(record) {
    if not found.add(record) { continue }

    links = @links.get(record) else continue
    for link in links {
      if link.found_at.moment <= at.moment { unvisited.push(link.other) }
    }
  }

  found.keys().sorted()
}
