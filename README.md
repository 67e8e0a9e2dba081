# Match receipts to invoices

This is a full-screen terminal program for a bookkeeper whose customers pay lump sums without saying
what for. It shows the receipts beside the invoices. When you land on a receipt, it lists the
combinations of that customer's open invoices and credit notes that reach its total, with the
likeliest first. You accept the right one with a key, and a report lists what's still unexplained.

## A first session
Build the program, and open the made-up sample:

    stet build
    tmp/main --sample

1. The first receipt, R-01, is selected, and the four items that explain it are ticked with `●`. The
   panel says "Only one combination fits exactly." Press Enter to match them.
2. Press `n` to go to the next receipt. R-02 says "3 combinations fit exactly. The choice is yours."
   Press → to tick the second of them, and Enter to accept it.
3. Press `n`. A bank took a fee from R-03, so it's marked "NEAR MISS, paid 2.50 short". Press `w` to
   write that off, and `f` to say that it was a bank fee.
4. Press `n`. Nothing fits R-04, because it pays only part of an invoice. Press `c` to pick by hand,
   Space to tick that invoice, and `p`. It says "500.00 is paid and 140.00 is left on INV-1026."
   Press `y` to save that.
5. Press `r` to see the report, Esc to close it, and `q` to quit.

Each match was saved as you made it, so the same report can now be printed:

    tmp/main --sample --report

It has these lines, with others in place of each `…`:

    Unmatched receipts: 8, totaling 73,687.43
    …
      INV-1026  Elm Street Dental  2026-10-14    140.00 left of 640.00, part paid
    …
    Write-offs: 1
      R-03  Dunmore Garage  2026-12-02  bank fee  2.50 short
      Net total for bank fee: 2.50 short

Run `tmp/main --sample` again to resume, or first remove sample-matches.json to start over.

## Using your own files
Name a file of invoices and then a file of receipts:

    tmp/main sample/invoices.csv sample/receipts.csv

Each match and undo is saved at once in a work file, which is matches.json in the current folder.
`--work FILE` names another. `--near 25` counts a difference of up to 25.00 as a near miss, in place
of 5.00.

Both files are UTF-8 CSV with these columns, in any order. Other columns are ignored, so all amounts
have to be in one currency, and a credit note or a refund has to be negative. An id has to be unique
in its file, and stay the same from one export to the next.

    id,customer,date,amount
    INV-1019,Alder & Finch,2026-10-05,1240.00
    CN-201,Alder & Finch,2026-10-27,-120.00

Case, invisible characters and the kind of space don't count in an id or a customer's name. In a name,
i, I, ı and İ are also one letter, accents on Greek letters don't count, ’ is the same as ', and a run
of spaces counts as one. **Other accents and punctuation still count.** So Müller and MULLER are two
customers, as are "Acme Ltd" and "ACME LTD.", and neither's receipts meet the other's invoices.

If a later export changes a matched entry's amount, customer or date, the match is marked CHANGED,
and each changed item is marked `!`. The report has a line for each change, with a match's amounts
first, then its customers, and then its dates. The screen names as many as fit, in that order, and
counts the rest.

## Keys
| Key | What it does |
|-|-|
| ↑ ↓, Tab | Move in a table, and switch tables |
| ← → | Cycle through the proposals |
| Enter | Accept what's ticked, if it agrees to the cent |
| a | Match every clear-cut receipt to its only fit. `y` confirms |
| w | Write off the difference. `f`, `d` or `o` gives the reason: bank fee, discount or other |
| p | Take a part payment. ← → choose the invoice that stays open, and `y` saves |
| u | Undo the selected receipt's match. If its entries have left the files, `y` confirms |
| Space, c, Esc | Pick invoices by hand, clear the ticks, and go back to the proposals |
| n | Go to the next receipt that's unexplained |
| d | Search deeper, after a search that was cut short |
| v | List this customer's invoices, the ticked ones, or all |
| / | Find a row. With nothing typed, find the next one |
| r, ?, q | Show the report, show the help, and quit |

**Enter waits for the verdict,** which is the line that says how many combinations fit. Unless only
one does, Enter is refused until that line has been on the screen for a millisecond, with no dialog
open and no key waiting. The wait starts again when you move to a receipt, search deeper, undo, or
take in another window's work.

## Matching many receipts at once
A receipt is clear-cut if it says "Only one combination fits exactly." `a` gives the number and the
total of these, for every customer. `y` then matches each to its one fit, whatever is ticked, and
`u` undoes them one at a time.

**An only fit can be chance.** In a trial month end, two of 101 clear-cut receipts had really paid
other invoices, less a fee. `a` can't tell, so deal first with any that you suspect.

If two clear-cut receipts need the same invoice, the first in the table gets it. The other stays as
it was, and you're told how many did, with one's id. A receipt that becomes clear-cut through these
matches waits for the next `a`. It never writes anything off or leaves an invoice part paid, but it
can settle a part-paid invoice's balance.

## Write-offs and part payments
These are for when what's ticked doesn't agree with the receipt. A write-off settles all that's
ticked. A part payment leaves one invoice open, and the table shows its balance, as in `◐ 140.00`.
Verdicts, proposals, ticks and totals then count it at that balance, so another receipt can settle it
or pay another part. Matches can be undone in any order. Each gives back just what it held, and takes
its write-off with it.

**The program can't know what you've posted.** In the report, "Write-offs" lists and totals those
whose receipt's id is in the receipts file. The others are just above, under "Earlier write-offs",
with their own totals. So an earlier one may still need posting, and one whose receipt is exported
again is in the total again.

**Exports must keep showing a part-paid invoice's full amount.** If its amount, date or customer
changes, it isn't open until all its matches are undone or the change is put back. If it leaves the
file, so does its balance.

## Two windows, and saves that fail
Two windows can share a work file. Each takes in the other's work when you move to another receipt,
press `n`, `d`, `r` or `a`, or save. If matches that it held have gone, it says how many, and names
one's receipt. Removing the work file can lose matches, since the next window to save writes only
those that it knows of.

If a save fails, `y` leaves receipts out or matches have gone, the line that says so stays until it
has been in sight for a second, whatever you type. If you quit sooner, it's printed on standard
error. For a failed save, the exit code is then 1, or still 130 after Ctrl-C.

## Limits
- `a` takes an only fit even if an invoice is dated after the receipt. Its question doesn't say so,
  and the proposal's warning can be cut off.
- A matched receipt or invoice that's dropped from its file, because it bounced or was voided, isn't
  flagged in the report.
- An open window doesn't notice new exports.
- A missing or misspelled work file is a fresh start, and two sets of books in one folder share
  matches.json unless you give `--work`.
- Saves slow down as months pile up in one work file.
- A CSV file that's cut off inside its last amount is accepted.
- The search covers every combination of about 35 open items, or about 44 with `d`, and far more if
  the amounts repeat or the receipt is small. Beyond that, or after 100 fits (1,000 with `d`, and
  fewer if each has thousands of items), it says that it was cut short. It then also looks up some
  single invoices, pairs, triples, runs, and the oldest items with one left out.
- "Every combination was checked" is about exact fits. Near misses get less of the search's effort,
  so one can go unlisted without a word, above all in a long report.
- With 100,000 invoices for one customer, landing on a receipt takes 0.1 to 0.2 s, and `d` takes up
  to about a second and 400 MB.
- With 5,000 receipts and 50,000 invoices, `a` and `y` each take under 0.1 s if a customer has ten
  open items. With 40, `a` takes under a second for invoices of up to 5,000.00, about 4 s for up to
  50,000.00, and about 12 s for up to a million. With a hundred or more, it takes from 1 to 15 s.

NOTES.md has the finer rules.

## What's proved, and what's only tested
Stet's compiler proves these for every input:
- **Money.** Among a window's matches, including those that it reads from a work file, no cent of an
  invoice is settled twice or lost, and no credit note or receipt is split or used twice. Each match
  agrees with its receipt to the cent, counting its write-off, and holds only that customer's items.
- **Verdicts.** "Nothing fits", "only one fits" and "N fit" are the true count for the customer's
  open items, at the balances that the window knows, and then every fit is listed once. After a
  search that's cut short, "at least N fit" is true. A near miss is off by just what it says.
- **The report.** It has every unmatched receipt that isn't for 0.00, every item with a balance,
  every change to a matched entry's amount, date or customer, and every write-off once.
- **Keys.** Nothing is saved until its key is pressed, and a write-off or a part payment has the
  amounts in its question. `y` after `a` adds only counted matches that are still the only fit. An
  undo takes `y` if one of the match's entries was missing from the files when the window opened.

The proofs are about what the program works out. They don't rule out a crash, and a search that was
always cut short, or an `a` that matched nothing, would satisfy them. They rely on the libraries for
CSV, JSON, Unicode, the keys and the disk. `stet prove --list-claims` lists all that's proved.

These are only tested:
- **Saving.** Tests check that what's saved is what was ticked, that it survives crashes, power cuts
  and a full disk, and that two windows can't settle an invoice twice or overwrite each other's work.
- **Reading the files, and which spellings are the same id or customer.** An invoice under a name
  that's taken for another customer's is left out of "nothing fits" and "only one fits". One whose id
  is taken for a new id can be settled again.
- **The search's reach.** Tests check that it gets to the end when it should, which near misses it
  finds, how it ranks them and the fits, and that `a` counts and matches all that it should.
- **All that's drawn or printed.** That includes the report's totals, which items each key ticks,
  when a verdict or a warning counts as seen, and that a question is drawn before it's answered. Most
  of this is compared with a plain model under random keys, in two windows, while the files change.

The program can read only the two files and the work file, and write only the work file. That's
enforced as it runs.
