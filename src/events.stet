// What the sales office records.
import unicode
import ./dubai { Time }
import ./money { Amount, Price }

// Identifies a buyer's record, a broker, a project, a unit or a kind of activity. Names are
// compared exactly, so a stray space or a hidden character would silently make one broker into two.
pub type Name = Text
  where is_name(it), "must be a name with no outer spaces or invisible characters"

fn is_name(text: Str) -> Bool {
  not text.is_empty() and unicode.trim(text) == text and not has_hidden_char(text)
}

// Persian, Indic scripts and emoji need joiners and variation selectors to take the right shape, so
// those may follow a character that isn't ASCII.
fn has_hidden_char(text: Str) -> Bool {
  var follows_ascii = true
  for char in text.chars {
    is_shaping = not follows_ascii and char is '\u{200c}' | '\u{200d}' | '\u{fe00}'..='\u{fe0f}'
    if char.is_unsafe_to_print() or unicode.is_default_ignorable(char) and not is_shaping {
      return true
    }

    follows_ascii = char.utf8_size() == 1
  }

  false
}

pub type Action =
  | registration(broker: Name)
  | activity(broker: Name, kind: Name)      // such as a viewing
  | switch(to: Name)                        // the buyer asks for another broker
  | reservation(unit: Name, price: Price?)  // it needs a price if the policy has a commission
  | cancellation(unit: Name)
  | payout(Payout)

// Money that was paid to a broker for the buyer's unit or, if it's negative, recovered.
pub data Payout { unit: Name, broker: Name, amount: Amount }

pub fn Action.broker(self) -> Name? {
  match self {
    :registration(broker) | :activity(broker, _) | :switch(broker) => broker
    :payout(payout) => payout.broker
    :reservation(_, _) | :cancellation(_) => none
  }
}

pub fn Action.unit(self) -> Name? {
  match self {
    :reservation(unit, _) | :cancellation(unit) => unit
    :payout(payout) => payout.unit
    :registration(_) | :activity(_, _) | :switch(_) => none
  }
}

pub data Event { at: Time, buyer: Name, project: Name, action: Action }

// Events count in the order of their turns: by time, then registrations first, and then by their
// position among those that were recorded.
pub type Turn = (Moment, Bool, Size)

internal fn Event.turn(self, position: Size) -> Turn {
  (@at.moment, @action is not :registration(_), position)
}

// A unit's name means something only within its project.
pub data Property { project: Name, unit: Name }

internal fn Event.property(self, unit: Name) -> Property { Property { project: @project, unit } }

test "a name can't be mistaken for another by what doesn't show" {
  expect Name.of(each("Palm Realty", "عقارات النخيل", "B-1001")) is not none
  expect Name.of(each("", " Palm", "Palm\u{a0}", "Palm\nRealty", "Palm\u{200f}")) is none
}

test "a name may have the invisible characters that shape its letters" {
  expect Name.of(each("علی\u{200c}رضا", "ශ්\u{200d}රී", "Palm \u{2600}\u{fe0f}")) is not none
}
