// Narrows the answers to one person or one project.
part of ledger

// The part of `standings(at)` for the person who has the record `buyer`, in the project that has
// this spelling. With a buyer, nobody else's history is replayed.
internal fn Ledger.chosen_standings(self, at: Time, buyer: Str?, project: Str?) -> List<Standing> {
  claim every found in result {
    @is_listed_rightly(found, at)
      and any record in found.buyers { @is_chosen(record, found.project, at, buyer, project) }
  }

  claim are_apart(result)
  claim every event in @events {
    if event.at.moment <= at.moment and @is_chosen(event.buyer, event.project, at, buyer, project) {
      any found in result { covers(found, event) }
    }
  }

  var chosen = if buyer is some(asked) {
    record = Name.of(asked) else return []
    var own = @standings_of(@people.records_of(record, at), at)
    own.sort_by(found => found.project[..])
    own
  } else {
    @standings(at)
  }

  if project is some(asked) {
    recorded = @recorded_spelling(Name.of(asked) else return [])
    chosen.retain(found => found.project == recorded)
  }

  chosen
}

// The spelling that the events use for this project, or the given one if none of them is in it.
fn Ledger.recorded_spelling(self, project: Name) -> Name {
  @spellings.recorded(:projects, project) else project
}
