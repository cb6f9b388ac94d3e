// Finds the units that two people hold, without replaying anyone's history.
import ./dubai { Time }
import ./events { Event, Name }
import ./people { People }
import ./standing { Standing }

// A project, and a unit in it.
pub type Property = (Name, Name)

// Where each property's reservations and cancellations are among the recorded events.
pub type Bookings {
  reservations: Map<Property, List<Size>>,
  cancellations: Map<Property, List<Size>>,
}

pub fn Bookings.new() -> Bookings { Bookings { reservations: Map(), cancellations: Map() } }

pub fn Bookings.add(edit self, event: Event, position: Size) {
  match event.action {
    :reservation(unit, _) => @reservations.get_or_insert((event.project, unit), []).push(position)
    :cancellation(unit) => @cancellations.get_or_insert((event.project, unit), []).push(position)
    :registration(_) | :activity(_, _) | :switch(_) | :payout(_) => {}
  }
}

// The properties of which someone in `chosen` has an uncancelled sale at `at`, and so does another
// person, who needn't be in `chosen`.
pub fn Bookings.held_twice(
  self,
  chosen: [Standing],
  events: [Event],
  people: People,
  at: Time,
) -> Set<Property> {
  var twice = Set<Property>(), persons = Persons { people, at }
  for found in chosen {
    for sale in found.reservations {
      property = (found.project, sale.unit)
      if sale.cancelled_at is none
          and not twice.has(property)
          and @has_two_holders(property, events, edit persons, at) {
        twice.add(property)
      }
    }
  }

  twice
}

// A person holds a unit if one of their reservations comes after all their cancellations of it.
fn Bookings.has_two_holders(
  self,
  property: Property,
  events: [Event],
  edit persons: Persons,
  at: Time,
) -> Bool {
  reservations = @reservations[property]
  if reservations.size < 2 { return false }

  var last_cancellations = Map<Size, (Moment, Size)>()
  if @cancellations.get(property) is some(cancellations) {
    for position in cancellations {
      event = events[position]
      if event.at.moment > at.moment { continue }

      turn = (event.at.moment, position)
      edit last = last_cancellations.get_or_insert(persons.number_of(event.buyer), turn)
      if turn > last { last = turn }
    }
  }

  var holder: Size? = none
  for position in reservations {
    event = events[position]
    if event.at.moment > at.moment { continue }

    person = persons.number_of(event.buyer)
    if last_cancellations.get(person) is some(last) and last > (event.at.moment, position) {
      continue
    }

    if holder is some(other) and other != person { return true }

    holder = person
  }

  false
}

// Gives all of a person's records one number, and looks for them only once.
type Persons { people: read People, at: Time, numbers: Map<Name, Size> = Map() }

fn Persons.number_of(edit self, record: Name) -> Size {
  if @numbers.get(record) is some(number) { return number }

  number = @numbers.size
  for each in @people.records_of(record, @at) { @numbers[each] = number }
  number
}
