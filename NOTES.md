# Notes

## Open question
- Should a save that's refused, as when another window has settled the invoice, stay on the screen
  and be printed on quitting, like one that fails? Today the next key clears it, and `q` exits with 0.

## Rules that must always hold
1. No cent of an invoice is settled twice or lost. While it's unchanged in its file, what the
   matches hold of it plus its balance is its amount, and the balance is never negative. No credit
   note or receipt is split, or used twice.
2. A match agrees with its receipt to the cent, counting its write-off, and holds only that
   customer's invoices and credit notes. Anything that's off by even a cent is marked, and Enter
   doesn't accept it.
3. I'm told that nothing fits, or that only one combination does, only if every combination was
   covered. A search that was cut short says so.
4. When several combinations fit, I'm told, and nothing is matched until I press the key.
5. A match that I've been shown as made is still there when I come back, unless it has been undone
   or the work file has been removed.
6. The report leaves out nothing that's still unexplained.
7. No single key takes away a match whose entries have left the files.
8. A verdict or a report is true of the work file as it stood when I asked, or says that it may be
   out of date.
9. A match that I've been shown never disappears from my window without my being told.
10. Nothing is written off or part paid unless I was shown that very amount and confirmed it.
11. `a` matches nothing until I've been shown its question and pressed `y`, and then only clear-cut
    receipts that the question counted.
12. The matches that one `y` makes are saved together. After a crash or a failed save, I have all of
    them or none.
13. However fast I type, I'm told of a failed save, and of receipts that `y` left out.
14. Enter never accepts one of several fits before I've been shown that there are several.
15. The report has every write-off exactly once, and every change to a matched entry that's still in
    the files.

## Other rules
- Ids are shown in capitals. Ids or customers are the same if they differ only in case, in invisible
  characters, in the kind of space or in how an accent is encoded. That goes for the ids in a work
  file too. "Acme" and "Acme Ltd" are different customers.
- A customer is shown under the first of its spellings in the files, and `/` finds it by any of them.
  A diaeresis or a breathing on a Greek letter is an accent, but an iota below one is the letter ι.
- A file with a bad row or a repeated id is refused whole, with the line. So is an amount that could
  be misread, such as 1.500 or 12,50, or that has more than 13 digits before the point, and a file
  whose amounts come to more than 10^16.
- An entry for 0.00 is listed, but is never proposed or reported.
- Exact fits come before near misses, of which at most five are listed. Within each, the order is:
  everything open on the day of the receipt, a single item, the oldest items, items in a row, a
  pair, the oldest but one, and then the rest. Ties go to fewer items, a smaller difference and
  older items.
- With nothing ticked, no difference or a matched receipt, `w` and `p` say why they can't. So does
  `p` if the receipt is over, or if no ticked invoice's balance is greater than the shortfall.
- `p` first offers the last such invoice in the table. → goes to the next one down and ← to the next
  one up, and both wrap around. Like the undo's question, it shortens an id of over 150 columns.
- In the questions of `w`, `p` and `a`, any other key cancels, keeps the ticks and does nothing
  else, but Ctrl-C quits. A key that's typed ahead answers a question as soon as that has been
  drawn, with no delay. A paste cancels it.
- An Enter that comes too soon is refused for that reason, whatever is ticked, and keeps the ticks.
- Enter takes in the work file first. It's refused if that changes the customer's open items so that
  several fit or the search is cut short, unless the verdict had already told of several.
- When Enter refuses a difference, its message names `w` and `p`, whether it's short or over.
- A receipt is clear-cut if landing on it says "Only one combination fits exactly.", whatever the
  report says. The selected one is too while it says so after `d`. In `a`'s total, a refund is
  negative.
- `y` after `a` leaves out a counted receipt that another window has since matched, or left with no
  fit, several or a different one, or whose fit's balances it has changed. It matches the rest, and
  drops the ticks made by hand.
- A save is refused if a ticked item's balance is no longer what was shown, higher or lower, or if
  another window has part paid it with a different amount, date or customer in its file. `w` and `p`
  don't take in the work file before they ask.
- Proposals, verdicts, ticks and totals use an invoice's balance. `/` finds it by its balance or its
  amount. Once it's settled, the table shows its amount again.
- A matched receipt lists first the invoices of which it holds only a part.
- The report's write-offs go by the receipts as they were when matched, and those of one day by id.
  A match that's marked CHANGED still has its write-off listed. A net total of 0.00 is neither short
  nor over.
- A combination with an item that's dated after the receipt ranks below those without, and says so.
- If a search was cut short, the order covers only what it found.
- In a reason, "open on the day" and "oldest" leave out what any match settles, even a later
  receipt's.
- "Over" and "short" are about the customer's account, so too small a refund counts as paid over.
- Ticks made by hand are dropped on moving to another receipt, on ←, → or `d`, and on taking in
  a work file in which any match has changed. After an undo, that match's items stay ticked.
- If a save fails, the screen says so and goes on showing what the work file holds. A work file
  that's damaged or breaks a rule is refused, and never overwritten. One that's removed during a
  session is written again at the next change.
- Two windows can share a work file. Each takes it in on moving to another receipt, on looking for
  one with `/`, on `n`, `d`, `r` and `a`, and when it accepts or undoes. Looking never writes it.
  Enter accepts only what was shown as ticked, or is refused.
- If the work file is missing, damaged or unreadable, a window goes on with what it knows. In the
  last two cases it says that this may be out of date, on the screen and at the top of its report,
  until it next finds the file sound or missing.
- Whenever a window takes in a work file that lacks matches which it held and didn't itself undo, it
  says how many have gone and names one's receipt, on the screen and at the top of its report. A
  match that has been replaced by another for the same receipt counts as gone.
- That line, a failed save's and the one about receipts that `y` left out each stay, on the screen
  and at the top of its report, until the first key after it has been in sight for a second. That's
  on the same receipt, with no dialog open, and doesn't count time for which the program is busy.
- A save that a damaged work file stops is a failed save. A failure that's repeated is shown once,
  and its second starts again. A later save that works doesn't take the line away.
- A match stands when its entries leave the files. Its receipt stays listed while any of its
  invoices is. If that match is undone, the receipt is gone from the next session.
- Before such an undo, `u` asks. The question names the receipt if that has left, and the first item
  that has, and says what would be lost. It shortens an id of over 150 columns, or 75 if it names
  two. `y` undoes the match. Any other key keeps it and does nothing else, but Ctrl-C quits.
- If an entry's amount, date or customer changes after it was matched, the match is marked CHANGED
  and is reported. It keeps what it holds until it's undone. Among changes of one kind, the
  receipt's comes first, and then the items' in the match's order.
- A changed item is marked `!` wherever it's listed, which is under the customer that it now has.
- A part-paid invoice that has changed is marked `!`, and isn't open until all its matches are
  undone or the change is put back. For each of those matches, the report gives the balance that was
  left beside the invoice's first change.
- The report shares a fixed effort among the receipts. So on a long ledger it may say "cut short" or
  "not searched" where the screen gets to the end.
- The terminal needs 80 columns by 13 rows, or 50 by 16. In a smaller one, the verdict, the
  difference or a question may be cut off.
- The exit code is 1 for a file or a terminal that can't be used or a failed save that's printed on
  quitting, 2 for a wrong command line, and 130 after Ctrl-C. `--report` exits with 0 whatever it
  lists, but with 101 if it can't be written.
