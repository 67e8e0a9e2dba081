# Notes

## Rules that must always hold
1. No cent of an invoice is settled twice or lost. While it's unchanged in its file, what the
   matches hold of it plus its balance is its amount, and the balance is never negative. No credit
   note or receipt is split, or used twice.
2. A match agrees with its receipt to the cent, counting its write-off, and holds only that
   customer's invoices and credit notes. Anything that's off by even a cent is marked, and Enter
   doesn't accept it.
3. I'm told that nothing fits, or that only one combination does, only if every combination was
   covered. A search that was cut short says so.
4. When several combinations fit, I'm told, and nothing is matched until I press the key. Enter
   never accepts one of them before I've been shown that there are several.
5. A match that I've been shown as made is still there when I come back, unless it has been undone
   or the work file has been removed.
6. The report leaves out nothing that's still unexplained. It has every write-off exactly once, and
   every change to a matched entry that's still in the files.
7. No single key takes away a match whose entries have left the files.
8. A verdict or a report is true of the work file as it stood when I asked, or says that it may be
   out of date.
9. However fast I type, I'm told of a failed save, of receipts that `y` left out, and of any match
   that I've been shown and that disappears from my window.
10. Nothing is written off or part paid unless I was shown that very amount and confirmed it.
11. `a` matches nothing until I've been shown its question and pressed `y`, and then only clear-cut
    receipts that the question counted. They're saved together, so after a crash or a failed save I
    have all of them or none.

## Other rules
These are the ones that neither SPEC.md nor README.md gives.

### Files and names
- A file with a bad row or a repeated id is refused whole, with the line. So is an amount that could
  be misread, such as 1.500 or 12,50, or that has more than 13 digits before the point, and a file
  whose amounts come to more than 10^16.
- Ids are shown in capitals, and those in a work file are compared like any others. How an accent is
  encoded doesn't count in an id or a name. A diaeresis or a breathing on a Greek letter is an
  accent, but an iota below one is the letter ι.
- A customer is shown under the first of its spellings in the files, and `/` finds it by any of them.
- An entry for 0.00 is listed, but is never proposed or reported.

### Proposals and ticks
- Exact fits come before near misses, of which at most five are listed. Within each, a combination
  with an item that's dated after the receipt ranks below those without. Then the order is:
  everything open on the day of the receipt, a single item, the oldest items, items in a row, a
  pair, the oldest but one, and the rest. Ties go to fewer items, a smaller difference and older
  items. If a search was cut short, the order covers only what it found.
- In a reason, "open on the day" and "oldest" leave out what any match settles, even a later
  receipt's.
- "Over" and "short" are about the customer's account, so too small a refund counts as paid over. A
  net total of 0.00 is neither.
- Ticks made by hand are dropped on moving to another receipt, on ←, → or `d`, on `y` after `a`, and
  on taking in a work file in which any match has changed. After an undo, that match's items stay
  ticked.
- `/` finds a part-paid invoice by its balance or its amount. Once it's settled, the table shows its
  amount again. A matched receipt lists first the invoices of which it holds only a part.

### Enter and the questions
- An Enter that comes too soon is refused for that reason, whatever is ticked, and keeps the ticks.
  When Enter refuses a difference, its message names `w` and `p`, whether it's short or over.
- In the questions of `w`, `p`, `a` and `u`, a paste or a key that isn't offered cancels, keeps the
  ticks and does nothing else, but Ctrl-C quits. A key that's typed ahead answers a question as soon
  as that has been drawn. A question shortens an id of over 150 columns, or 75 if it names two.
- With nothing ticked, no difference or a matched receipt, `w` and `p` say why they can't. So does
  `p` if the receipt is over, or if no ticked invoice's balance is greater than the shortfall.
- `p` first offers the last such invoice in the table. → goes to the next one down and ← to the next
  one up, and both wrap around.
- Whether a receipt is clear-cut goes by landing on it, whatever the report says. The selected one
  also counts while its verdict says so after `d`. In `a`'s total, a refund is negative.
- `y` after `a` leaves out a counted receipt that another window has since matched, or left with no
  fit, several or a different one, or whose fit's balances it has changed. It matches the rest.

### The work file
- A window also takes in the work file on looking for a receipt with `/`, and just before Enter
  saves. Looking never writes it. That Enter is refused if the customer's open items have changed so
  that several fit or the search is cut short, unless the verdict had already told of several.
- A save holds only what was shown as ticked. It's refused if a ticked item's balance is no longer
  what was shown, higher or lower, or if another window has part paid it with a different amount,
  date or customer in its file. If a save fails, the screen goes on showing what the work file holds.
- If the work file is missing, damaged or unreadable, a window goes on with what it knows. A missing
  one is written again at the next save. One that's damaged or breaks a rule is refused and never
  overwritten, and a save that it stops is a failed save. Until the window next finds a damaged or
  unreadable file sound or missing, it says that it may be out of date, on the screen and at the top
  of its report.

### Notices
- The line about a failed save, receipts that `y` left out or matches that have gone is also at the
  top of the report. It goes at the first key after its second in sight, which is on the same
  receipt, with no dialog open, and doesn't count time for which the program is busy. A failure
  that's repeated is shown once, and its second starts again. A later save that works doesn't take
  the line away. A match has gone if the work file lacks it, or has another for its receipt, and
  this window didn't undo it.
- A save that's refused, as when another window has settled the invoice, isn't a failed save. The
  next key clears its line, and quitting prints nothing.

### Entries that change or leave the files
- A match that's marked CHANGED keeps what it holds until it's undone. Among its changes of one
  kind, the receipt's comes first, and then the items' in the match's order. A changed item is
  listed under the customer that it now has. If it was part paid, the report gives the balance that
  was left beside its first change, for each of its matches.
- A match stands when its entries leave the files, and its receipt stays listed while any of its
  invoices is. If that match is undone, the receipt is gone from the next session. So `u`'s question
  names the receipt if that has left, and the first item that has, and says what would be lost.

### The report, the terminal and exit codes
- Both tables are in date order. So are the report's write-offs, by their receipts as they were when
  matched, and those of one day go by id.
- The report shares a fixed effort among the receipts. So on a long ledger it may say "cut short" or
  "not searched" where the screen gets to the end.
- The terminal needs 80 columns by 13 rows, or 50 by 16. In a smaller one, the verdict, the
  difference or a question may be cut off.
- The exit code is 1 for a file or a terminal that can't be used, 2 for a wrong command line, and
  130 after Ctrl-C. `--report` exits with 0 whatever it lists, but with 101 if it can't be written.
