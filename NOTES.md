# Notes

## Open questions for the owner
None.

## Rules that must always hold
1. A buyer has at most one protected broker per project at any moment.
2. Registering again without a qualifying activity never extends protection.
3. Nobody takes a buyer from the protected broker before the expiration date, unless the buyer asks.
   A merge can show that the protected broker came second, and there rule 6 overrides this one.
4. A person has at most one uncancelled sale of a unit. A sale is credited exactly once, to whoever
   was protected at its earliest entry.
5. The shares of a reservation add up to exactly one hundred percent, and nobody is paid twice.
6. Records that are the same person give the answer, and the figures, that one record would have.
7. With the office's lists, nobody outside them is ever protected or paid.
8. What the brokers earn and the developer keeps adds up to exactly the commission on the uncancelled
   sales, to the fils.
9. No cancellation or payout changes who is protected, or until when.
10. A sale gives days only to the broker who is credited with it, and never shortens anyone's period.
11. Without `sale_days`, no reservation changes who is protected, or until when.
12. A unit has one spelling in each project.

## Other rules
- A merge can change who is credited with an earlier reservation, since the records are replayed as
  one from the start. Asking about a moment before the merge gives the answer that was known then.
- A broker who lapsed can't get a new period by registering again, however long they wait. It takes
  a qualifying activity, or the buyer's request.
- A registration that comes second waits in line, and its own period runs meanwhile. If it's still
  running when those ahead lapse, that broker takes over.
- A share is owed to a broker whom the buyer switched away from, and to one who lapsed after at least
  one qualifying activity since they last joined the line, each for as many days as the policy says.
  Several divide the policy's percentage equally. They're owed it on a direct sale too.
- A broker who registers at the very moment that the buyer asks for another counts first. If nobody
  held the buyer, that broker is replaced at once, and is owed a share.
- A switch needs no notice or approval. It takes effect at the moment it's recorded for, so the
  office should record only the requests that it has accepted.
- Times are kept to the microsecond. Of the events at one moment, registrations count first and then
  the others, each in the order in which they were recorded. The history lists them that way.
- An activity's period is counted from its own day, so periods don't pile up, and there's no cap on
  how long activities can keep protection going.
- A qualifying activity that adds no days still counts toward a share after a lapse.
- An activity from before the broker's registration earns nothing.
- A broker who lapsed, or whom the buyer left, rejoins at the end of the line by a qualifying
  activity.
- A switch counts as the new broker's registration, and they keep a longer period if they had one.
  In a tie it isn't one of the registrations that count first.
- A request for the broker who is already protected gives them `registration_days` from that day,
  unless their period is longer. It isn't a qualifying activity, and it displaces nobody.
- A broker whose period ends while they're still contesting is owed nothing.
- A former broker's percentage is for the moment asked about. It changes as others become former
  brokers or stop being owed, even in silence.
- The protected broker is never also paid as a former one.
- Shares are in hundredths of a percent. Odd hundredths go to the former brokers who are first by
  name.
- With `sale_days`, a sale protects the credited broker for that many days from its own day, unless
  their period is longer. That's only for that person in that project, and only for the person's first
  reservation of the unit, under any of their records. A direct sale earns nobody any days.
- A unit that's reserved again after a cancellation earns no days, even if the first sale was direct or
  another broker's. Otherwise a cancellation could change who is protected, against rule 9.
- A sale isn't a qualifying activity. A broker who had one keeps it, so their share after a lapse is
  counted from the end of the longer period.
- A broker keeps a sale's days if it's cancelled. A merge that changes who is credited moves the days
  too, and one that makes the sale a repeat takes them away.
- A reservation of a unit of which the person has an uncancelled sale in that project, under any of
  their records, is a repeat. It shows only in the history, and its price counts for nothing, though
  it needs one like any other. Two people who reserve one unit are two sales.
- A cancellation ends the person's sale of that unit, and nobody earns any money from that sale. Their
  next reservation of it is a new sale, at its own price, credited to whoever is protected then. With
  no sale to end, a cancellation changes nothing.
- A cancellation and a reservation at one moment count in the order of their rows, so a new sale's row
  has to be below the cancellation's. The warning about a cancellation reads "earlier" the same way,
  and looks only in the cancellation's project.
- A payout is accepted whether or not the broker earned it, and even if there's no such sale. It's for
  the person's unit and not for one sale of it, so it still counts after a cancellation.
- A person with only a cancellation or a payout in a project is in the list, with nobody protected.
- Money is under a trillion dirhams, and is written as digits with up to two decimals. A point needs a
  digit on each side. Only a payout may be zero or have a minus. Totals may pass a trillion.
- A sale's commission is rounded to the nearest fils, with a half rounded up. A former broker earns
  the percentage on its `Reserved` line, rounded down to the fils, and the rest goes to the credited
  broker, or stays with the developer.
- In the statement, a person's first record is the first by name. Payouts that add up to zero count
  as nothing paid.
- A name with an invisible character is refused. The exception is a joiner or a variation selector
  after a character that isn't ASCII, since Persian, Indic scripts and emoji need those.
- Names are compared exactly, once a cell's outer spaces are dropped. A broker or a project that
  differs from an earlier one only in case, in the spaces between its words, in how an accent was
  typed or in those joiners and selectors is refused. Any other difference makes another broker or
  project, but I, i and the Turkish İ and ı count as one letter. Buyers that differ in any way are
  separate records.
- A reservation, cancellation or payout is refused if its unit differs in just those ways from an
  earlier one in the same project, whoever the buyer is. "Earlier" goes by the rows, not their times.
- Asking about a project by a spelling that a row would be refused for gives the answer under the
  recorded one. Text that isn't a name, such as one with outer spaces, finds nothing.
- A policy's `brokers` or `projects` may repeat a name, and `null` is the same as no list. If a list
  has two spellings of one name, a sheet can still use only one of them.
- A `commission_percent` or a `sale_days` of `null` is the same as none.
- One bad row fails the whole sheet. So does an event whose periods could run past the year 9999.
- Warnings come in the order of their lines, and only for a sheet that's accepted.
- A repeat's price is compared with its sale's, and not with another repeat's. One that also has the
  time of the sale's cancellation is warned of for its time alone.
- Extra columns are ignored, and so are cells that a row doesn't use, apart from `same_as`.
- An event's kind is matched exactly, so `Registration` is refused. A policy can't list a built-in
  event as an activity, with or without capitals.
- One policy covers all projects and all dates.
