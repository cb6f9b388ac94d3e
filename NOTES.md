# Notes

## Open questions for the owner
The brief is silent on these. Each has the answer that the program gives today.

1. **Can a merge change who is credited with an earlier reservation?** Yes. The two records are
   replayed as one from the start, so the broker who really came first is credited. Asking about a
   moment before the merge was recorded gives the answer that was known then. For the same reason a
   merge can show that the protected broker came second, so here rule 6 below overrides rule 3.
2. **May a broker whose protection lapsed get a new period by registering again?** No, however long
   they wait, or they could keep a buyer forever by paperwork. It takes a qualifying activity, or the
   buyer's request.
3. **What happens to a registration that comes second?** It waits in line, and its own period runs
   meanwhile. If it's still running when those ahead lapse, that broker takes over. Throwing it away
   would punish a broker who only turns out to be second when two records are merged.
4. **Which former brokers are owed a share?** One whom the buyer switched away from, and one who
   lapsed after at least one qualifying activity since they last joined the line, each for as many
   days as the policy says. Several divide the policy's percentage equally. They're owed it on a
   direct sale too. The alternative is to count an activity from an earlier period as well.
5. **Does a switch need notice or approval?** No. It takes effect at the moment it's recorded for,
   so the office should record only the requests that it has accepted.

## Rules that must always hold
1. A buyer has at most one protected broker per project at any moment.
2. Registering again without a qualifying activity never extends protection.
3. Nobody takes a buyer from the protected broker before the expiration date, unless the buyer asks.
4. A person's reservation of a unit is credited exactly once, to whoever was protected at its
   earliest entry.
5. The shares of a reservation add up to exactly one hundred percent, and nobody is paid twice.
6. Records that are the same person give the answer that one record would have given.
7. With the office's lists, nobody outside them is ever protected or paid.

## Other rules
- Times are kept to the microsecond. Of the events at one moment, registrations count first and then
  the others, each in the order in which they were recorded. The history lists them that way.
- An activity's period is counted from its own day, so periods don't pile up, and there's no cap on
  how long activities can keep protection going.
- A qualifying activity that adds no days still counts toward a share after a lapse.
- An activity from before the broker's registration earns nothing.
- A broker who lapsed, or whom the buyer left, rejoins at the end of the line by a qualifying activity.
- A switch counts as the new broker's registration, and they keep a longer period if they had one.
- A request for the broker who is already protected gives them `registration_days` from that day,
  unless their period is longer. It isn't a qualifying activity, and it displaces nobody.
- A broker whose period ends while they're still contesting is owed nothing.
- A former broker's percentage is for the moment asked about. It changes as others become former
  brokers or stop being owed, even in silence.
- The protected broker is never also paid as a former one.
- Shares are in hundredths of a percent. Odd hundredths go to the former brokers who are first by name.
- A reservation neither ends nor extends protection. There are no cancellations.
- A reservation of a unit that the person has already reserved in that project, under any of their
  records, is a repeat, and shows only in the history. Units are compared exactly. Two people who
  reserve one unit are two sales.
- A name with an invisible character is refused. The exception is a joiner or a variation selector
  after a character that isn't ASCII, since Persian, Indic scripts and emoji need those.
- Names are compared exactly, once a cell's outer spaces are dropped. A broker or a project that
  differs from an earlier one only in case, in the spaces between its words, in how an accent was
  typed or in those joiners and selectors is refused. Any other difference makes another broker or
  project, but I, i and the Turkish İ and ı count as one letter. Buyers that differ in any way are
  separate records.
- Asking about a project by a spelling that a row would be refused for gives the answer under the
  recorded one. Text that isn't a name, such as one with outer spaces, finds nothing.
- A policy's `brokers` or `projects` may repeat a name, and `null` is the same as no list. If a list
  has two spellings of one name, a sheet can still use only one of them.
- One bad row fails the whole sheet. So does an event whose periods could run past the year 9999.
- Warnings come in the order of their lines, and only for a sheet that's accepted.
- Extra columns are ignored, and so are cells that a row doesn't use, apart from `same_as`.
- An event's kind is matched exactly, so `Registration` is refused. A policy can't list a built-in
  event as an activity, with or without capitals.
- One policy covers all projects and all dates.
