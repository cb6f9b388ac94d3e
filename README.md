# Broker Client Protection

This program is for the sales office of a property developer in Dubai, where two brokers often claim
the same buyer. From the office's policy and its sheet of events, it works out which broker holds
each buyer in each project, until when, which former brokers are owed a share of a sale, and what
each broker is due. It's a library, with a small command that drives it.

It's [proved](#whats-proved) that the library's answers and figures follow the rules, whatever the
events. Reading the files, the warnings and the printing are [only tested](#whats-only-tested).

## How protection works
A broker earns a period of days by registering a buyer in a project, and extends it by a qualifying
activity, such as a viewing. Brokers whose periods are running stand in line, in the order in which
they arrived. The first is *protected*, which means that a sale is credited to them. The rest are
*contesting*, and their own periods run meanwhile. After enough silence a period *lapses*, and the
next in line takes over. Periods end at midnight in Dubai, so 30 days from January 1 lasts through
January 31.

The buyer can also ask to *switch* to another broker. A *former* broker is one who has lost the
buyer, by a switch or by a lapse after a qualifying activity, and the policy can give them a share
of any sale for a while. A sale that's made when nobody is protected is a *direct sale*.

One *person* may turn out to be in the sheet under several buyers' *records*. Once those are
*merged*, their events count as one history. [NOTES.md](NOTES.md) has the finer rules.

## Listing who is protected
Run `stet build` in this folder, which writes the command to tmp/main. Then give the command a
policy and a sheet of events.

    $ tmp/main example/policy.json example/events.csv --at 2026-03-05
    As of 2026-03-05 23:59:59, Dubai time

    B-101 + B-207 in Marina Gate
      Protected: Dune Homes, through 2026-03-27
      Former: Palm Realty, owed 25% of a reservation made now, and a share through 2026-03-28
      Reserved: unit 1204 on 2026-03-03 14:00, 75% to Dune Homes, 25% to Palm Realty

    B-150 in Creek Views
      Protected: Oasis Estates, through 2026-03-27
      Contesting: Palm Realty, through 2026-04-01
      Former: Dune Homes, owed 25% of a reservation made now, and a share through 2026-04-26

`--at` takes a time, or a date for the end of that day. It defaults to now, and later events are
left out. `--buyer` and `--project` narrow the list, and "marina gate" finds "Marina Gate".
`--history` says what each event did and why. The exit code is 1 for a bad policy or row, 2 for a
bad command or an unreadable file, and 3 if output was lost.

## The policy
The policy is JSON, as in [example/policy.json](example/policy.json).

| Field | What it gives |
|-|-|
| `registration_days` | The period that a first registration or a switch earns |
| `activity_days` | Each qualifying activity, with the period that it earns |
| `sale_days` | Optional. The period that a sale earns for the broker who is credited with it |
| `other_activities` | Optional. Activities that earn nothing. One that's in neither list is refused |
| `former_share` | Optional. The `percent` that former brokers divide, and for how many `days_after_switch` and `days_after_lapse` |
| `commission_percent` | Optional. The percentage of a sale's price that is its commission, above 0 and at most 100, with up to two decimals |
| `brokers`, `projects` | Each optional. A list of names. Even if it's empty, an event is refused unless its broker or project is exactly one of them |

One policy covers all projects and all dates. Without those lists any name is accepted, so "Palm
Realty" can renew its protection as "Palm Realty LLC", and "Marina Gate" and "Marina-Gate" each have
a protected broker.

## The events
The sheet of events is CSV, as in [example/events.csv](example/events.csv). Rows may be in any order.
Of those with the same time, registrations count first and then the others, each from the top down.
One bad row fails the whole sheet. Every row has `at`, `event` and `buyer`. A time is Dubai's, as in
`2026-03-01 14:30`, unless it has seconds and an offset, as in `2026-03-01T10:30:00Z`.

| `event` | Other columns | What it does |
|-|-|-|
| `registration` | `project`, `broker` | Starts the broker's period, the first time only |
| an activity, such as `viewing` | `project`, `broker` | If it qualifies and the broker has registered the buyer, extends or restarts their period |
| `switch` | `project`, `broker` | Gives protection to that broker, at the buyer's request, or renews it if they have it |
| `reservation` | `project`, `unit`, and `price` if the policy has a commission | Is credited to the protected broker, who earns any `sale_days`, or else is a direct sale. If the person already has an uncancelled sale of that unit, it's a *repeat*, and changes nothing |
| `cancellation` | `project`, `unit` | Ends the person's sale of that unit, so nobody earns money from it. Their next reservation of it is a new sale, but earns no days |
| `payout` | `project`, `unit`, `broker`, `amount` | Records money paid to the broker for the person's unit or, with a leading minus, recovered |
| `same_person` | `same_as` | Merges two buyers' records, in every project |

A unit has one spelling in each project. Once a row has "A-7", one with "a-7" fails the sheet, as a
broker's second spelling does. "A7" is another unit.

Money is in dirhams, under a trillion, and is written as digits with up to two decimals, as in
`1500000` or `5000.50`. A price is above zero.

**Put a mistaken row right by editing or deleting it, not by adding another.** A reservation that's
entered again doesn't correct the first one's price, and a switch back doesn't undo a switch.

**A duplicate under a second record needs a merge, not a cancellation.** If one person's reservation
was entered under two records, add a `same_person` row, and the later one becomes a repeat. A
cancellation applies to all of a person's records, so once they're merged it would end the real sale.

## The days that a sale earns
With `sale_days`, a sale protects the credited broker for that many days from the day of the sale,
unless their period is already longer. If it adds days, its line in the history ends as in `; Palm
Realty is protected through 2026-04-30`. A sale isn't a qualifying activity, and the buyer can still
ask for another broker. **A cancellation never changes who is protected,** so a cancelled sale keeps
its days, and only a person's first reservation of a unit earns any. **A broker can still earn days by
reserving and cancelling a different unit each time.** One policy covers all dates, so adding or
changing `sale_days` applies to earlier sales too, and can change who is credited with those that
followed them.

## Warnings
The command warns, on standard error, of a row that may be a slip, and gives its line:
- The first row of a record that's only in `same_person` rows, which may be mistyped.
- A cancellation whose person has no earlier reservation of that unit.
- A repeat whose price isn't its sale's, if the policy has a commission. The sale's price stands.
- A repeat at the same time as the cancellation that ends its sale. If it's a rebooking, its row
  belongs below the cancellation's.
- A cancellation that ends a sale which, counting its repeats, was entered under more than one record.
  The whole sale ends, whichever record the cancellation is under.
- A payout with the same time, person, project, unit, broker and amount as one on a higher row. Both
  count, since both could be real.

Warnings go by the whole sheet and all its merges, whatever the options, and change neither the answer
nor the exit code. Buyers are compared exactly, and other typing slips in a buyer aren't caught: a
reservation under "b-101" for "B-101" is a direct sale.

## The statement
`--statement` prints, in place of the list, what each broker has earned, has been paid and is due as
of `--at`. It exits with 1 if the policy has no `commission_percent`, and with 2 if it's given with
`--history`. Here Dune Homes was paid for a sale that a later merge gave to Palm Realty.

    $ tmp/main example/policy-with-commission.json example/sales.csv --statement --at 2026-02-28
    Statement as of 2026-02-28 23:59:59, Dubai time, in AED

    Dune Homes: earned 0.00, paid 60000.00, due -60000.00
      Marina Gate, unit 1204, B-101 + B-207: earned 0.00, paid 60000.00, due -60000.00

    Palm Realty: earned 60000.00, paid 0.00, due 60000.00
      Marina Gate, unit 1204, B-101 + B-207: earned 60000.00, paid 0.00, due 60000.00

    Commission: 60000.00, of which the developer keeps 0.00

A broker has a line for each project, unit and person where earned or paid isn't zero. The order is by
broker, project, unit and the person's first record, each as text. The last line gives the commission
on the uncancelled sales. `--buyer` and `--project` narrow the statement and its totals.

A line ends `, CHECK: another person also holds this unit` if its person and another both have an
uncancelled sale of that unit, even if `--buyer` hides the other. Both sales count until they're
merged or one is cancelled. CHECK goes only on a broker's line, so **two direct sales of one unit may
go unmarked,** and both count in the last line.

**Changing `commission_percent` reprices earlier sales,** since one percentage covers all dates.
Brokers who were paid in full then show as owed or overpaid.

## The library
Add this folder to a project with `stet add DIR office/protection`, and `import office/protection`,
which has the types in [protection.stet](protection.stet).

Make a `Ledger` ([src/ledger.stet](src/ledger.stet)) from a `Policy`, give it events with `record`
and `merge`, and ask for `standing(buyer, project, at)` or `standings(at)`. A `Standing`
([src/standing.stet](src/standing.stet)) has all that the command lists. `statement(at)` gives a
`Statement` ([src/statement.stet](src/statement.stet)), and takes an optional `buyer` and `project`.
With a `buyer` it replays only that person, so it's quick to ask for each in turn. The library reads no
files and no clock. [example/demo.stet](example/demo.stet) is a whole program that uses it.

## What's proved
These are proved of what `Ledger.standing` and `Ledger.standings` return, for any policy, any events
and merges in any order, and any moment. "The answer" is who is protected and contesting and until
when, what each former broker would get at that moment and until when they have a share, each
sale with its price, its shares and any cancellation, and the payouts. A "person" is exactly the
records that the merges found by then connect.

- **The answer is the one that the rules give** for that person's events in that project up to that
  moment, in order of time, with registrations first in a tie. [src/rules.stet](src/rules.stet)
  states those rules exactly.
- **One protected broker.** A standing has room for only one. The list has exactly one standing for
  each person and project with an event by then, and asking by any of their records gives that answer.
- **Registering again changes no answer,** before or after a lapse, under any of the person's records.
- **Protection is earned.** Nobody is protected or contesting past their date. That date is counted,
  by the policy's period, from one of four things: their first registration, a qualifying activity of
  theirs, a switch to them, or the person's first sale of a unit if it's credited to them.
- **A sale gives days only to the broker who is credited with it, and shortens nobody's period.** A
  person's first sale of a unit moves that broker's date to `sale_days` from that day, unless it's
  already later. At its own moment, a reservation changes no other date, nor who is protected,
  contesting or owed a share. Later on it can still cost a rival, whose period may run out while they
  wait.
- **Without `sale_days`, no reservation changes who is protected,** contesting or owed a share, or
  until when.
- **Protection is kept** through its date, which never moves earlier, unless the buyer asks for
  another broker or a merge brings in another record.
- **The buyer gets the broker whom they ask for.** That broker is protected for `registration_days`,
  even after a merge, unless the buyer asks for another under any of their records.
- **No cancellation or payout changes who is protected,** contesting or owed a share, or until when.
- **A person has at most one uncancelled sale of a unit.** A sale has the price of its earliest
  reservation, and is credited to the broker who was protected then, or to no broker if none was. Later
  events can cancel it but change nothing else about it, unless a merge brings in another record.
- **A cancellation ends the person's sale of that unit,** and nothing else ends a sale.
- **A sale's shares add up to exactly 100%,** none is negative, and no broker is in it twice.
- **With the office's lists, nobody outside them is protected, contesting or in a sale's shares,** and
  nobody at all is in a project that they leave out. A payout outside them is refused.
- **Merged records give the answer, and the figures, that one record would have.**
- **A broker or a project has one spelling, and so does a unit in each project.** An event that would
  add a second is refused, so no person has two uncancelled sales under spellings of one unit.
  `Ledger.standing` finds a project by any spelling, and answers under the recorded one.
- **A refused event changes nothing.** Besides a second spelling, the only reasons to refuse one are an
  unlisted activity, broker or project, a missing price when the policy has a commission, and periods
  that could run past the year 9999.
- **A day ends at midnight in Dubai.**

These are proved of what `Ledger.statement` returns, narrowed or not.

- **What the brokers earn and the developer keeps adds up to exactly the commission** on the
  uncancelled sales, to the fils.
- **Each line's earned and paid are those that the rules give** for that broker, unit and person, with
  the rounding in [src/money_rules.stet](src/money_rules.stet). There's a line just where one of them
  isn't zero, and a broker's totals are the sums of their lines.
- **No part of a commission is negative,** and a commission is never more than the sale's price.

All of these have the same limits.

- **Names are taken as they're given.** A buyer's two records are two people until they're merged. A
  broker, a project or a unit under two names is two of them, unless the names count as spellings of
  one. So a slip can protect two brokers for one buyer, or credit one sale twice.
- **An event that's entered late can change the past.** Protection and sales are proved to be kept as
  time passes, and not when an event is added for an earlier moment.
- **A registration at the very moment of the first switch to that broker** counts as their first
  registration, and not as registering again.
- **A panic isn't ruled out.** The proofs cover the calls that return.

Most of the claims are in [src/guarantees.stet](src/guarantees.stet) and
[src/ledger.stet](src/ledger.stet). `stet prove` checks them, and `stet test --scripts` runs the
tests, which include the two commands above.

## What's only tested
The proofs start at `Ledger.record` and `Ledger.merge`, and stop at a `Standing` or a `Statement`.

- **Reading the sheet and printing the summary** are compared with an independent day-by-day model,
  which also checks the rules themselves and the order of the list. The printed shares are read back
  and added up, and every percentage from 0 to 100 is tried. The history's lines are compared with the
  model for the days that each sale added.
- **The statement's order, its CHECK marks, that no line is in it twice, working out what's due and
  the wording** are compared with that model too, as is narrowing by another spelling of a project.
- **Which names count as two spellings of one** is tried with every invisible character and every
  letter's other case, and with examples of spaces and accents.
- **The warnings** are compared with those expected of generated sheets. On such sheets, a row that's
  pasted below itself has to change no figure or get a warning.
- **The time that a statement for each buyer takes** is tried with 10,000 buyers.
- **Examples** cover which activities a policy lists, how near the calendar's end an event may be,
  reading the policy and its lists, reading and printing times and money, the command's options and
  exit codes, and a standing's `history` with its order and wording. An event whose outcome is "no
  change" is proved to have changed nothing, but listing the outcomes is only tested.

**Checked at run time:** that names, amounts and policies are valid, and that dates fit the calendar.
