// Keeps each name to one spelling. If "Palm" and "PALM" were both accepted, one broker could
// register a buyer twice, or two brokers could be protected in one project. With "A-7" and "a-7",
// one sale could be paid twice.
part proofs/spellings

import unicode
import ./events { Event, Name }
import ./rules { broker_in, unit_in }

// Where a name has to keep to one spelling. Each project has units of its own.
pub type Scope = projects | brokers | units(project: Name)

// A name as an event spells it.
pub data Mention { scope: Scope, name: Name }

pub type Spellings { by_key: Map<Scope, Map<Text, Name>> }

pub fn Spellings.new() -> Spellings { Spellings { by_key: Map() } }

// The recorded spelling of `name`, which may be another than its own.
pub fn Spellings.recorded(self, scope: Scope, name: Name) -> Name? {
  claim result == @under(scope, spelling_key(name))

  (try @by_key.get(scope)).get(spelling_key(name))
}

pub fn Spellings.add(edit self, mentions: [Mention]) {
  proved require every first in mentions {
    every second in mentions { first.scope != second.scope or first == second }
  }

  claim @extend(old self, mentions)

  for done, mention in mentions {
    invariant @extend(old self, mentions[..done])

    @by_key.get_or_insert(mention.scope, Map())[spelling_key(mention.name)] = mention.name
  }
}

// Two names have the same key if they differ only in case, in the spaces between their words, in
// how an accent was typed, or in the invisible characters that shape their letters.
pub fn spelling_key(name: Name) -> Text {
  // Most names have only single, plain spaces, and needn't be split.
  if name.is_ascii() and not name.contains("  ") { return unicode.name_key(name) }

  var visible = ""
  for char in name.chars {
    if not unicode.is_default_ignorable(char) { visible.push_char(char) }
  }

  // In Turkish the capitals of ı and i are I and İ, which name_key doesn't know, so all four are i.
  spaced = unicode.words(visible).join(" ")
  unicode.name_key(spaced.replace("ı", "i")).replace("i\u{307}", "i")
}

// True if the two events spell a project, a broker or one project's unit in different ways.
pub spec fn spellings_clash(first: Event, second: Event) -> Bool {
  is_respelled(first.project, second.project)
    or broker_in(first.action) is some(one)
      and broker_in(second.action) is some(other)
      and is_respelled(one, other)
    or first.project == second.project
      and unit_in(first.action) is some(unit)
      and unit_in(second.action) is some(other_unit)
      and is_respelled(unit, other_unit)
}

pub spec fn is_respelled(one: Name, other: Name) -> Bool {
  one != other and spelling_key(one) == spelling_key(other)
}
