// Ties a Spellings to the events that were recorded.
part of spellings

// True if these are exactly the spellings in `events`.
pub spec fn Spellings.are_those_in(self, events: [Event]) -> Bool {
  every scope: Scope {
    (every event in events {
      if name_in(event, scope) is some(name) { @under(scope, spelling_key(name)) == name }
    })
      and every key: Text {
        if @under(scope, key) is some(name) {
          key == spelling_key(name) and any event in events { name_in(event, scope) == name }
        }
      }
  }
}

pub spec fn Spellings.under(self, scope: Scope, key: Text) -> Name? {
  (try @by_key.get(scope)).get(key)
}

// True if these are the spellings `before`, with those of `mentions` as well.
pub spec fn Spellings.extend(self, before: Spellings, mentions: [Mention]) -> Bool {
  (every each in mentions { @under(each.scope, spelling_key(each.name)) == each.name })
    and every scope: Scope {
      every key: Text {
        @under(scope, key) == before.under(scope, key)
          or any each in mentions { each.scope == scope and spelling_key(each.name) == key }
      }
    }
}

// True if `mentions` are just the names in `event` that these lack, and these have the others.
pub spec fn Spellings.lack_just(self, mentions: [Mention], event: Event) -> Bool {
  (every each in mentions {
    name_in(event, each.scope) == each.name and @under(each.scope, spelling_key(each.name)) is none
  })
    and every scope: Scope {
      if name_in(event, scope) is some(name) {
        mentions.has(Mention { scope, name }) or @under(scope, spelling_key(name)) == name
      }
    }
}

pub spec fn name_in(event: Event, scope: Scope) -> Name? {
  match scope {
    :projects => event.project
    :brokers => broker_in(event.action)
    :units(project) => if project == event.project { unit_in(event.action) } else { none }
  }
}

// True if the event's name in `scope` is recorded under another spelling.
pub spec fn Spellings.differ_from(self, event: Event, scope: Scope) -> Bool {
  name_in(event, scope) is some(name)
    and @under(scope, spelling_key(name)) is some(recorded)
    and recorded != name
}

pub proof fn clashes_are_recorded(known: Spellings, events: [Event], event: Event) {
  require known.are_those_in(events)

  claim (any earlier in events { spellings_clash(earlier, event) })
    == (known.differ_from(event, :projects)
      or known.differ_from(event, :brokers)
      or known.differ_from(event, :units(event.project)))
}
