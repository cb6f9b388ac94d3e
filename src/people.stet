// Which buyers' records are known to be the same person, and since when.
import ./dubai { Time }
import ./events { Name }

pub type People { links: Map<Name, List<Link>>, pub readonly merges: ProofOnly<List<Merge>> }
  // Each merge is a link in both directions, and there are no others.
  claim every merge in @merges {
    has_link(@links, merge.first, merge.second, merge.found_at)
      and has_link(@links, merge.second, merge.first, merge.found_at)
  }
  claim every record, own in @links {
    every link in own {
      @merges.has(Merge { first: record, second: link.other, found_at: link.found_at })
        or @merges.has(Merge { first: link.other, second: record, found_at: link.found_at })
    }
  }

pub data Merge { first: Name, second: Name, found_at: Time }

data Link { other: Name, found_at: Time }

spec fn has_link(links: Map<Name, List<Link>>, record: Name, other: Name, found_at: Time) -> Bool {
  links.get(record) is some(own) and own.has(Link { other, found_at })
}

// One record that stands for all those that were known by `at` to be the same person as `record`.
pub spec fn person_of(record: Name, merges: [Merge], at: Time) -> Name {
  last = merges.last() else return record
  earlier = merges[..merges.size - 1]
  person = person_of(record, earlier, at)
  is_merged = last.found_at.moment <= at.moment and person == person_of(last.second, earlier, at)
  if is_merged { person_of(last.first, earlier, at) } else { person }
}

// True if `records` are all those of this buyer, each once and in order of name.
pub spec fn are_records_of(records: [Name], buyer: Name, merges: [Merge], at: Time) -> Bool {
  opaque
  records.strictly_sorted((first, second) => first < second) and every record: Name {
    records.has(record) == (person_of(record, merges, at) == person_of(buyer, merges, at))
  }
}

pub fn People.new() -> People {
  claim result.merges.is_empty()

  People { links: Map(), merges: proof_only([]) }
}

pub fn People.link(edit self, first: Name, second: Name, found_at: Time) {
  claim @merges == old @merges + [Merge { first, second, found_at }]

  @merges = proof_only(@merges + [Merge { first, second, found_at }])
  @links.get_or_insert(first, []).push(Link { other: second, found_at })
  @links.get_or_insert(second, []).push(Link { other: first, found_at })
}

// All the records that were known by `at` to be this buyer, directly or through others, in order of
// name.
pub fn People.records_of(self, buyer: Name, at: Time) -> List<Name> {
  claim are_records_of(result, buyer, @merges, at)

  spec person = person_of(buyer, @merges, at)
  proof merges_join(@merges, at)
  var found = Set<Name>(), unvisited: List<Name> = [buyer]
  while unvisited.pop() is some(record) {
    invariant every each in found { person_of(each, @merges, at) == person }
    invariant every each in unvisited { person_of(each, @merges, at) == person }
    invariant found.has(buyer) or unvisited.has(buyer)
    invariant every each in found {
      if @links.get(each) is some(own) {
        every link in own {
          if link.found_at.moment <= at.moment {
            found.has(link.other) or unvisited.has(link.other)
          }
        }
      }
    }

    if not found.add(record) { continue }

    links = @links.get(record) else continue
    spec waiting = unvisited
    for done, link in links {
      invariant every each in unvisited { person_of(each, @merges, at) == person }
      invariant every each in waiting { unvisited.has(each) }
      invariant every each in links[..done] {
        if each.found_at.moment <= at.moment { unvisited.has(each.other) }
      }

      if link.found_at.moment <= at.moment { unvisited.push(link.other) }
    }
  }

  proof only_merges_join(found.keys(), @merges, at)
  prove every record: Name {
    found.keys().has(record) == (person_of(record, @merges, at) == person)
  }

  proof permutation_distinct(found.keys().sorted(), found.keys(), record => record)
  found.keys().sorted()
}

// The two records in a merge are one person from the moment that it's found.
pub proof fn merges_join(merges: [Merge], at: Time) {
  claim every merge in merges {
    if merge.found_at.moment <= at.moment {
      person_of(merge.first, merges, at) == person_of(merge.second, merges, at)
    }
  }

  if not merges.is_empty() { merges_join(merges[..merges.size - 1], at) }
}

// Nothing else makes two records one person. If no merge leads out of a group, nor does a person.
pub proof fn only_merges_join(group: [Name], merges: [Merge], at: Time) {
  require every merge in merges {
    if merge.found_at.moment <= at.moment { group.has(merge.first) == group.has(merge.second) }
  }

  claim every record: Name {
    group.has(person_of(record, merges, at)) == group.has(record)
  }

  if not merges.is_empty() { only_merges_join(group, merges[..merges.size - 1], at) }
}
