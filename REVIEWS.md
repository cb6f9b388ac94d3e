# Reviews

Each review describes the program at its commit. Since then, the slow statement has been fixed, a
unit's second spelling (case 5) is refused, and cases 3, 4, 6 and the repeat in 10 get a warning.

## 2027-01-07, at 51dee7d: no bug found

### What was tried
- **The rules.** 6,000 random sheets went through the built command and a throwaway day-by-day model
  of NOTES.md. They had ties, merges, periods of 0 days, midnights, offsets, a leap day, cancellations,
  `sale_days` and the largest amounts. The list and the statement agreed on every line.
- **Input.** A byte order mark, CRLF, UTF-16, stray quotes, short and long rows, a repeated column or
  header, odd times and amounts, the years 0 and 9999, repeated or huge policy fields, and Arabic,
  Turkish and look-alike names. Also a link, a folder and a full disk.
- **Size.** A million rows took 2 s, lists of 30,000 brokers 1 s, and one unit resold 150,000 times
  under 1 s. Time grows with the square of the brokers on one buyer, but 32,000 took only 4 s.
- **The library,** from another project: 200,000 merged people, each asked about by another spelling
  of the project, and one of them before and after the merge and at both ends of the calendar.

### For the owner to decide
These follow the rules as written, but can cost someone money, and none gets a warning. Each was seen
with example/policy.json plus `"commission_percent": 4` and `"sale_days": 90`. Dates are in 2026, and
units cost 1,500,000. Unless it says otherwise, Palm registers B1 on January 5.

1. **A real sale can earn no days** (the open question in NOTES.md). B1 reserves unit 7 directly on
   January 2, and cancels on January 3. Palm sells them unit 7 on January 30, and still lapses after
   February 4. Unit 8, on February 10, is a direct sale, so Palm misses 60,000. That's the loss that
   the ticket set out to stop, and its only exceptions are direct sales and repeats. But giving the
   days would break the earlier ticket's rule that no cancellation changes who is protected.
2. **Cancelled sales can hold a buyer forever.** B1 reserves unit 1 on January 30 and unit 2 on April
   29, and each is cancelled a minute later. Dune registers them on April 1, and holds viewings on May
   10 and June 20. Palm, with no viewing, gets 100% of a sale on July 1. The same rule causes this.
3. **A rebooking can vanish with the order of two rows.** Palm sells unit 7 on January 30. On February
   1 at 10:00 it's cancelled and reserved again for 1,400,000. With the cancellation's row first, Palm
   earns 56,000. With the reservation's first, as in a sheet that's newest first, Palm earns nothing
   and the commission is 0.00. A warning would catch it.
4. **A merge can cancel a real sale.** Unit 7 is entered under B1, and 20 minutes later under B2. The
   office cancels B2's, and Palm is due 60,000. Once B1 and B2 are merged, Palm is due nothing.
   README.md says not to do this, but the office may cancel before it knows that they're one person.
5. **A slip in a unit or a buyer moves money.** B1's sale entered as "A-7" and again as "a-7" earns
   Palm 120,000, with no CHECK. One entered under "b1" is a direct sale, and Palm earns nothing.
6. **A payout that's entered twice counts twice.** With a sheet's rows pasted in again, the sale is a
   repeat, but Palm's payout of 60,000 isn't, so Palm shows as owing 60,000.
7. **A sheet that's cut short in its last cell is accepted.** With `price` as the last column, and the
   file ending at `150` of `1500000`, Palm earns 6.00. CSV needs no last line break, so only a warning
   would fit.
8. **Without the office's lists, a look-alike is another broker.** Besides "Palm LLC", that goes for
   O'Neil with a curly apostrophe, an Arabic name with a stretched letter (U+0640), and "Palm" with a
   blank Braille cell (U+2800) after it, which looks the same as "Palm".
9. **Adding `sale_days` moves past commissions.** Dune registers B1 on January 20, and holds a viewing
   on January 25. B1 reserves on January 30 and February 10. The second sale's 60,000 is Dune's without
   `sale_days`, and Palm's with it. README.md warns of this. Should the policy have a starting date?

The owner has already accepted that a new `commission_percent` reprices old sales, and that two direct
sales of one unit go unmarked.

## 2027-01-07, at 1a04044: one bug, of speed, and no wrong answer

This review looked where the one above didn't.

### What was tried
- **The history and the options,** on 600 random sheets. Each history was read back, and alone gave
  the protected broker, their date and who was credited. The parts by `--buyer` and by `--project` made
  up the whole list and statement. Sorting the rows, or dropping those after `--at`, changed nothing.
- **Input.** Notes with line breaks or quotes, lone CRs, semicolons, unnamed columns, pipes, an empty
  file, output appended to the sheet, odd or repeated options, and other ways to write a percentage.
- **Size.** 100,000 projects on one buyer, 300,000 Arabic names, one merge entered 300,000 times, 2,000
  kinds of activity, and 500 former brokers on each of 2,000 sales. None took 3 s.
- **The library,** from another project: asking between events, and asking about each buyer in turn.
- **Mistakes in the sheet,** and how an office would try to put them right.

### Bugs
1. **A statement for each buyer takes minutes, through the library.**
   - Input: a ledger with 30 registration days, 45 for a viewing, 90 for a sale and a 4% commission.
     Each of 10,000 buyers, `B0` and up, has a registration by Palm, a viewing and a reservation of a
     unit of their own, in one project. Call `statement(at, "B{i}")` once for each, as a program would
     to put the figures in each buyer's file.
   - Right: a second or so. The whole statement takes 0.025 s, and recording it all with a `standing`
     for each buyer 0.015 s. The whole statement is no substitute, since it doesn't give a buyer's
     commission or what the developer keeps of it.
   - Seen: 138 s. It was 0.8 s for 1,000 buyers, 3.6 s for 2,000 and 35 s for 5,000. The commissions
     add up to the whole statement's. The command isn't affected, since it draws up one statement.

### For the owner to decide
As above, these follow the rules as written, and get no warning. The policy, the year, the price and
Palm's registration of B1 on January 5 are the same.

10. **A wrong price can't be corrected by a new row.** Unit 7 is entered on January 30 at 150,000, and
    five minutes later at 1,500,000. The second is a repeat, so Palm earns 6,000 and not 60,000. If the
    office instead cancels and reserves again on June 1, it's a direct sale, and Palm earns nothing. So
    is a move to unit 8 on that day. A repeat at another price could be warned of.
11. **Switching back doesn't undo a switch.** Palm sells unit 7 on January 30, and is protected through
    April 30. On February 1 there's a switch to Dune, and five minutes later one back to Palm. Palm is
    now protected only through March 3, and misses 60,000 on unit 8 on April 15. With the two switches
    on January 10, Dune gets 25% of unit 7 for its five minutes.
12. **A registration with the wrong year spoils the right one.** Palm's is entered as 2025, and again
    correctly on January 6, 2026. A sale on January 30 is direct. Likewise a broker who really brings
    a buyer back after ten months, and registers them the day before the sale, earns nothing.
13. **A mistyped merge that names another real buyer moves their sale.** Dune registers B2 on January
    6, and sells to them on January 10. A `same_person` row joins B2 to B1 by mistake, and the 60,000
    is Palm's. No later row can part them. A merge also applies to every project when its row names
    just one, as a `project` cell there is ignored.
14. **A cancellation that's entered twice can end the next sale.** Unit 7 is sold on January 30,
    cancelled on February 1 and sold again on February 2. The first cancellation is entered again on
    February 3, and the commission is 0.00. A cancellation doesn't say which sale it ends.
15. **Two ditto marks hide a row.** In a sheet that's edited as text, with a last column for notes, a
    viewing's note and the next row's are each a lone `"`. CSV reads that as one note over two lines,
    so the second row, a sale, is gone, and the commission is 0.00. A spreadsheet's export is safe.
16. **A row that's dated in the future is left out silently.** A cancellation typed as 2062 leaves Palm
    due 60,000 on today's statement.
17. **A mistyped `--buyer` or `--project` gives a statement of zeros,** with exit code 0. `--buyer b1`
    looks just like a buyer on whom nothing is due. The list at least says "No matching events".
18. **The broker whom the buyer left can get them back unasked.** B1 switches to Dune on January 10,
    and Palm records a viewing on January 11. Dune lapses after February 9, and Palm gets 100% of a sale
    on February 10.
