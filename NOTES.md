# Notes

## Open questions for the owner
Each has the answer that the program gives today.

1. **Is a broker owed a share if they were protected for no time at all?** Yes. If nobody holds a
   buyer, and Dune registers them at the very moment that they ask for Palm, the registration counts
   first. So Palm replaces Dune, who is owed a share as a former broker. The alternative is to owe
   nothing to a broker who is replaced at the moment that they register.
2. **Can a person reserve a unit again after cancelling?** No. There are no cancellations, so it's a
   repeat however much later it comes, and the sale stays with whoever had the first. The
   alternative is to add an event for a cancellation.

## Rules that must always hold
1. A buyer has at most one protected broker per project at any moment.
2. Registering again without a qualifying activity never extends protection.
3. Nobody takes a buyer from the protected broker before the expiration date, unless the buyer asks.
   A merge can show that the protected broker came second, and there rule 6 overrides this one.
4. A person's reservation of a unit is credited exactly once, to whoever was protected at its
   earliest entry.
5. The shares of a reservation add up to exactly one hundred percent, and nobody is paid twice.
6. Records that are the same person give the answer that one record would have given.
7. With the office's lists, nobody outside them is ever protected or paid.

## Other rules
- A merge can change who is credited with an earlier reservation, since the records are replayed as
  one from the start. Asking about a moment before the merge gives the answer that was known then.
- A broker who lapsed can't get a new period by registering again, however long they wait. It takes
  a qualifying activity, or the buyer's request.
- A registration that comes second waits in line, and its own period runs meanwhile. If it's still
  running when those ahead lapse, that broker takes over.
- A share is owed to a broker whom the buyer switched away from, and to one who lapsed after at least
  one qualifying activity since they last joined the line, each for as many days as the policy says.
  Several divide the policy's percentage equally. They're owed it on a direct sale too.
- A switch needs no notice or approval. It takes effect at the moment it's recorded for, so the
  office should record only the requests that it has accepted.
- Times are kept to the microsecond. Of the events at one moment, registrations count first and then
  the others, each in the order in which they were recorded. The history lists them that way.
- An activity's period is counted from its own day, so periods don't pile up, and there's no cap on
  how long activities can keep protection going.
- A qualifying activity that adds no days still counts toward a share after a lapse.
- An activity from before the broker's registration earns nothing.
- A broker who lapsed, or whom the buyer left, rejoins at the end of the line by a qualifying activity.
- A switch counts as the new broker's registration, and they keep a longer period if they had one.
  In a tie it isn't one of the registrations that count first.
- A request for the broker who is already protected gives them `registration_days` from that day,
  unless their period is longer. It isn't a qualifying activity, and it displaces nobody.
- A broker whose period ends while they're still contesting is owed nothing.
- A former broker's percentage is for the moment asked about. It changes as others become former
  brokers or stop being owed, even in silence.
- The protected broker is never also paid as a former one.
- Shares are in hundredths of a percent. Odd hundredths go to the former brokers who are first by name.
- A reservation neither ends nor extends protection.
- A reservation of a unit that the person has already reserved in that project, under any of their
  records, is a repeat, and shows only in the history. Units are compared exactly. Two people who
  reserve one unit are two sales.
- A name with an invisible character is refused. The exception is a joiner or a variation selector
  after a character that isn't ASCII, since Persian, Indic scripts and emoji need those.
- Names are compared exactly, once a cell's outer spaces are dropped. A broker or a project that
  differs from an earlier one only in case, in the spaces between its words, in how an accent was
  typed or in those joiners and selectors is refused. Any other difference makes another broker or
  project, but I, i and the Turkish İ and ı count as one letter. Buyers that differ in any way are
  separate records.
- Asking about a project by a spelling that a row would be refused for gives the answer under the
  recorded one. Text that isn't a name, such as one with outer spaces, finds nothing.
- A policy's `brokers` or `projects` may repeat a name, and `null` is the same as no list. If a list
  has two spellings of one name, a sheet can still use only one of them.
- One bad row fails the whole sheet. So does an event whose periods could run past the year 9999.
- Warnings come in the order of their lines, and only for a sheet that's accepted.
- Extra columns are ignored, and so are cells that a row doesn't use, apart from `same_as`.
- An event's kind is matched exactly, so `Registration` is refused. A policy can't list a built-in
  event as an activity, with or without capitals.
- One policy covers all projects and all dates.
