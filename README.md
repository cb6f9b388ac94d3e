# Broker Client Protection

Works out which property broker holds a buyer in a project, until when, and which former brokers are
owed a share. It's a library, with a small command that drives it.

## Running it
`stet build` writes the command to tmp/main.

    $ tmp/main example/policy.json example/events.csv --at 2026-03-05
    As of 2026-03-05 23:59:59, Dubai time

    B-101 + B-207 in Marina Gate
      Protected: Dune Homes, through 2026-03-27
      Former: Palm Realty, owed 25% of a reservation made by 2026-03-28
      Reserved: unit 1204 on 2026-03-03 14:00, 75% to Dune Homes, 25% to Palm Realty

    B-150 in Creek Views
      Protected: Oasis Estates, through 2026-03-27
      Contesting: Palm Realty, through 2026-04-01
      Former: Dune Homes, owed 25% of a reservation made by 2026-04-26

`--at` takes a time, or a date for the end of that day. It defaults to now, and later events are
left out. `--buyer` and `--project` narrow the list, and `--history` says what each event did and
why. The exit code is 1 for a bad policy or row, 2 for a bad command or an unreadable file, and 3 if
output was lost.

**The policy** is JSON, as in [example/policy.json](example/policy.json).

| Field | What it gives |
|-|-|
| `registration_days` | The period that a first registration or a switch earns |
| `activity_days` | Each qualifying activity, with the period that it earns |
| `other_activities` | Optional. Activities that earn nothing. One that's in neither list is refused |
| `former_share` | Optional. The `percent` that former brokers divide, and for how many `days_after_switch` and `days_after_lapse` |

**The events** are CSV, in any order, as in [example/events.csv](example/events.csv). Every row has
`at`, `event` and `buyer`. A time is Dubai's, as in `2026-03-01 14:30`, unless it has an offset, as in
`2026-03-01T10:30:00Z`.

| `event` | Other columns | What it does |
|-|-|-|
| `registration` | `project`, `broker` | Starts the broker's period, the first time only |
| an activity, such as `viewing` | `project`, `broker` | If it qualifies and the broker has registered the buyer, extends or restarts their period |
| `switch` | `project`, `broker` | Gives protection to that broker, at the buyer's request |
| `reservation` | `project`, `unit` | Is credited to the protected broker, or else is a direct sale |
| `same_person` | `same_as` | Combines two buyers' records, in every project |

Brokers whose periods are running stand in line, in the order in which they arrived. The first is
protected and the rest are contesting. After enough silence a period lapses, and the next in line
takes over. Periods end at midnight in Dubai, so 30 days from January 1 lasts through January 31.
[NOTES.md](NOTES.md) has the finer rules, and the open questions.

## The library
Make a `Ledger` ([src/ledger.stet](src/ledger.stet)) from a `Policy`, give it events with `record` and
`merge`, and ask for `standing(buyer, project, at)` or `standings(at)`. A `Standing`
([src/standing.stet](src/standing.stet)) has all that the command prints. The library reads no files
and no clock. [example/demo.stet](example/demo.stet) is a whole program that uses it.

## What's proved
These are proved for each step of one buyer's history in one project, under any policy.
- Registering again changes nothing, before or after a lapse.
- A protected broker stays protected through the expiration date and no longer, unless the buyer
  asks for another, who then gets protection. Only the broker's own qualifying activity moves that
  date, and never to an earlier one.
- A reservation is credited to the broker who is protected then, or to no broker if none is.
- Its shares add up to exactly 100%, none is negative, and no broker is in it twice.

A standing's type has room for only one protected broker.

The replay that feeds those steps is only tested, against an independent day-by-day model. That covers
putting events in order, combining records so that a person has one standing per project, the dates
of brokers who contest, come back or are switched to, and which former brokers are owed how much.
Reading the files, Dubai's calendar and the printed report are tested with examples. That dates fit
the calendar is checked at run time.
