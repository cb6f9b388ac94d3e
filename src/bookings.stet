// Finds the units that two people hold, for the statement's CHECK marks.
//
// A replay also says who holds a unit, and this has to agree with it. It's worked out again here so
// that one buyer's statement needn't replay everyone else who has reserved their units. No claim
// covers it, so the tests compare both with the model.
import ./dubai { Time }
import ./events { Event, Name, Property, Turn }
import ./people { People }
import ./standing { Standing }

// Where each property's reservations and cancellations are among the recorded events.
pub type Bookings {
  reservations: Map<Property, List<Size>>,
  cancellations: Map<Property, List<Size>>,
}

pub fn Bookings.new() -> Bookings { Bookings { reservations: Map(), cancellations: Map() } }

pub fn Bookings.add(edit self, event: Event, position: Size) {
  match event.action {
    :reservation(unit, _) => @reservations.get_or_insert(event.property(unit), []).push(position)
    :cancellation(unit) => @cancellations.get_or_insert(event.property(unit), []).push(position)
    :registration(_) | :activity(_, _) | :switch(_) | :payout(_) => {}
  }
}

// For each of `chosen`, the units of which that person has an uncancelled sale at `at`, and so does
// another person, who needn't be in `chosen`.
pub fn Bookings.held_twice(
  self,
  chosen: [Standing],
  events: [Event],
  people: People,
  at: Time,
) -> List<Set<Name>> {
  claim result.size == chosen.size

  var search = Search { bookings: self, events, people, at }
  chosen.map(found => search.units_held_twice(found))
}

// Looks for the holders at one moment. It remembers what it finds, since thousands of people may
// hold one unit, and one person may have thousands of records.
type Search {
  bookings: read Bookings,
  events: [Event],
  people: read People,
  at: Time,
  held_twice: Set<Property> = Set(),
  person_numbers: Map<Name, Size> = Map(),  // by record
}

fn Search.units_held_twice(edit self, found: Standing) -> Set<Name> {
  var units = Set<Name>()
  for sale in found.reservations {
    if sale.cancelled_at is not none { continue }

    property = Property { project: found.project, unit: sale.unit }
    if @held_twice.has(property) or @has_two_holders(property) {
      @held_twice.add(property)
      units.add(sale.unit)
    }
  }

  units
}

// A person holds a unit if one of their reservations comes after all their cancellations of it.
fn Search.has_two_holders(edit self, property: Property) -> Bool {
  reservations = @bookings.reservations[property]
  if reservations.size < 2 { return false }

  var last_cancellations = Map<Size, Turn>()
  if @bookings.cancellations.get(property) is some(cancellations) {
    for position in cancellations {
      event = @events[position]
      if event.at.moment > @at.moment { continue }

      turn = event.turn(position)
      edit last = last_cancellations.get_or_insert(@person_number(event.buyer), turn)
      if turn > last { last = turn }
    }
  }

  var holder: Size? = none
  for position in reservations {
    event = @events[position]
    if event.at.moment > @at.moment { continue }

    person = @person_number(event.buyer)
    if last_cancellations.get(person) is some(last) and last > event.turn(position) { continue }
    if holder is some(other) and other != person { return true }

    holder = person
  }

  false
}

// All of a person's records get one number.
fn Search.person_number(edit self, record: Name) -> Size {
  if @person_numbers.get(record) is some(number) { return number }

  number = @person_numbers.size
  for each in @people.records_of(record, @at) { @person_numbers[each] = number }
  number
}
