# Reviews

## 2027-01-07, at 51dee7d: no bug found

### What was tried
- **The rules.** 6,000 random sheets went through the built command and a throwaway day-by-day model
  of NOTES.md. They had ties, merges, periods of 0 days, midnights, offsets, a leap day, cancellations,
  `sale_days` and the largest amounts. The list and the statement agreed on every line.
- **Input.** A byte order mark, CRLF, UTF-16, stray quotes, short and long rows, a repeated column or
  header, odd times and amounts, the years 0 and 9999, repeated or huge policy fields, and Arabic,
  Turkish and look-alike names. Also a link, a folder and a full disk.
- **Size.** A million rows took 2 s, lists of 30,000 brokers 1 s, and one unit resold 150,000 times
  under 1 s. Time grows with the square of the brokers on one buyer, but 32,000 took only 4 s.
- **The library,** from another project: 200,000 merged people, each asked about by another spelling
  of the project, and one of them before and after the merge and at both ends of the calendar.

### For the owner to decide
These follow the rules as written, but can cost someone money, and none gets a warning. Each was seen
with example/policy.json plus `"commission_percent": 4` and `"sale_days": 90`. Dates are in 2026, and
units cost 1,500,000. Unless it says otherwise, Palm registers B1 on January 5.

1. **A real sale can earn no days** (the open question in NOTES.md). B1 reserves unit 7 directly on
   January 2, and cancels on January 3. Palm sells them unit 7 on January 30, and still lapses after
   February 4. Unit 8, on February 10, is a direct sale, so Palm misses 60,000. That's the loss that
   the ticket set out to stop, and its only exceptions are direct sales and repeats. But giving the
   days would break the earlier ticket's rule that no cancellation changes who is protected.
2. **Cancelled sales can hold a buyer forever.** B1 reserves unit 1 on January 30 and unit 2 on April
   29, and each is cancelled a minute later. Dune registers them on April 1, and holds viewings on May
   10 and June 20. Palm, with no viewing, gets 100% of a sale on July 1. The same rule causes this.
3. **A rebooking can vanish with the order of two rows.** Palm sells unit 7 on January 30. On February
   1 at 10:00 it's cancelled and reserved again for 1,400,000. With the cancellation's row first, Palm
   earns 56,000. With the reservation's first, as in a sheet that's newest first, Palm earns nothing
   and the commission is 0.00. A warning would catch it.
4. **A merge can cancel a real sale.** Unit 7 is entered under B1, and 20 minutes later under B2. The
   office cancels B2's, and Palm is due 60,000. Once B1 and B2 are merged, Palm is due nothing.
   README.md says not to do this, but the office may cancel before it knows that they're one person.
5. **A slip in a unit or a buyer moves money.** B1's sale entered as "A-7" and again as "a-7" earns
   Palm 120,000, with no CHECK. One entered under "b1" is a direct sale, and Palm earns nothing.
6. **A payout that's entered twice counts twice.** With a sheet's rows pasted in again, the sale is a
   repeat, but Palm's payout of 60,000 isn't, so Palm shows as owing 60,000.
7. **A sheet that's cut short in its last cell is accepted.** With `price` as the last column, and the
   file ending at `150` of `1500000`, Palm earns 6.00. CSV needs no last line break, so only a warning
   would fit.
8. **Without the office's lists, a look-alike is another broker.** Besides "Palm LLC", that goes for
   O'Neil with a curly apostrophe, an Arabic name with a stretched letter (U+0640), and "Palm" with a
   blank Braille cell (U+2800) after it, which looks the same as "Palm".
9. **Adding `sale_days` moves past commissions.** Dune registers B1 on January 20, and holds a viewing
   on January 25. B1 reserves on January 30 and February 10. The second sale's 60,000 is Dune's without
   `sale_days`, and Palm's with it. README.md warns of this. Should the policy have a starting date?

The owner has already accepted that a new `commission_percent` reprices old sales, and that two direct
sales of one unit go unmarked.
