# Notes

## Rules that must always hold
1. A buyer has at most one protected broker per project at any moment.
2. Registering again without a qualifying activity never extends protection.
3. Nobody takes a buyer from the protected broker before the expiration date, unless the buyer asks.
   A merge can show that the protected broker came second, and there rule 6 overrides this one.
4. A person has at most one uncancelled sale of a unit. A sale is credited exactly once, to whoever
   was protected at its earliest reservation.
5. The shares of a reservation add up to exactly one hundred percent, and nobody is paid twice.
6. Records that are the same person give the answer, and the figures, that one record would have.
7. With the office's lists, nobody outside them is ever protected or paid.
8. What the brokers earn and the developer keeps adds up to exactly the commission on the uncancelled
   sales, to the fils.
9. No cancellation or payout changes who is protected, or until when.
10. A sale gives days only to the broker who is credited with it, and never shortens anyone's period.
11. Without `sale_days`, no reservation changes who is protected, or until when.
12. A unit has one spelling in each project.

## Other rules
These are the rules that neither SPEC.md nor README.md gives.

### Protection
- An activity's period is counted from its own day, so periods don't pile up, and there's no cap on
  how long activities can keep protection going. A broker who lapsed, or whom the buyer left, rejoins
  at the end of the line by a qualifying activity.
- A switch needs no notice or approval, so the office should record only the requests that it has
  accepted. It counts as the chosen broker's registration, and not as a qualifying activity. They get
  `registration_days` from that day, unless their period is longer, and if they were already protected
  nobody is displaced.
- Times are kept to the microsecond, and the history lists events in the order in which they count.
  In a tie, a switch isn't one of the registrations that count first. So if nobody held the buyer, a
  broker who registers at the very moment of a switch to another is replaced at once, and is owed a
  share.
- Merged records are replayed as one from the start, so a merge can change who is credited with an
  earlier sale. Asking about a moment before the merge gives the answer that was known then.

### Shares
- A share is owed to a broker whom the buyer switched away from, and to one who lapsed after a
  qualifying activity since they last joined the line, even one that added no days. It's owed on a
  direct sale too. A broker whose period ends while they're contesting is owed nothing, and the
  protected broker is never also paid as a former one.
- Former brokers divide the policy's percentage equally, in hundredths of a percent, and odd hundredths
  go to those who are first by name. So a former broker's percentage is for the moment asked about, and
  changes as others become former brokers or stop being owed, even in silence.

### Sales and money
- A sale's days are only for that person in that project, and a direct sale earns nobody any. Reserving
  a unit again earns none even if its first sale was direct or another broker's, or else a cancellation
  could change who is protected, against rule 9. A merge that changes who is credited moves the days
  too, and one that makes the sale a repeat takes them away. A broker who had a qualifying activity
  keeps it, so their share after a lapse is counted from the end of the longer period.
- A repeat shows only in the history. It needs a price like any other reservation.
- A cancellation with no sale to end changes nothing, and a payout is accepted even if there's no such
  sale or the broker didn't earn it. A person with only those in a project is in the list, with nobody
  protected. A payout is for the person's unit and not for one sale of it, so it still counts after a
  cancellation.
- A sale's commission is rounded to the nearest fils, with a half rounded up. A former broker earns
  the percentage on its `Reserved` line, rounded down to the fils, and the rest goes to the credited
  broker, or stays with the developer.
- In the statement, a person's first record is the first by name. Payouts that add up to zero count
  as nothing paid. Totals may pass a trillion.

### Names
- A name with an invisible character is refused. The exception is a joiner or a variation selector
  after a character that isn't ASCII, since Persian, Indic scripts and emoji need those.
- Two names are spellings of one if they differ only in case, in the spaces between their words, in how
  an accent was typed or in those joiners and selectors. I, i and the Turkish İ and ı count as one
  letter. The spelling on the highest row stands, whatever its time and its buyer, and even if the
  office's list has both. Asking by text that isn't a name, such as one with outer spaces, finds
  nothing.

### The policy and the sheet
- A `brokers`, `projects`, `commission_percent` or `sale_days` of `null` is the same as none, and a list
  may have a name twice. A policy can't list a built-in event as an activity, with or without capitals.
- A cell's outer spaces are dropped. Extra columns are ignored, and so are cells that a row doesn't
  use, apart from `same_as`. An event's kind is matched exactly, so `Registration` is refused.
- In money, a point needs a digit on each side. Only a payout may be zero or have a minus.
- Warnings come in the order of their lines, and only for a sheet that's accepted. The one about a
  cancellation with no earlier reservation looks only in its project, and goes by the order in which
  events count. A repeat's price is compared with its sale's, and not with another repeat's. A repeat
  that also has the time of the sale's cancellation is warned of for its time alone.
