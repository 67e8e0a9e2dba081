# Match receipts to invoices

A full-screen terminal program for a bookkeeper whose customers pay lump sums. Receipts and invoices
are shown side by side. Land on a receipt, and it lists the combinations of that customer's open
invoices and credit notes that reach its total, the likeliest first, each with a reason.

Build it with `stet build`, which writes tmp/main. Then:

    tmp/main --sample                                          # a made-up ledger
    tmp/main sample/invoices.csv sample/receipts.csv           # two files
    tmp/main sample/invoices.csv sample/receipts.csv --report  # print what's unexplained

Each match and undo is saved at once in matches.json in the current folder, or for the sample in
sample-matches.json. Run the same command to resume. `--work FILE` names another file, and
`--near 25` counts a difference of up to 25.00 as a near miss, in place of 5.00.

Two windows can share a work file. Each takes in the other's work when you move to another receipt,
press `n`, `d`, `r` or `a`, or save. If it can't, it says that what it shows may be out of date.
If matches that it held have gone, it says how many, and names one's receipt.

Removing the work file can lose matches. The next window to save writes only those that it knows of,
and a window that held others can then only tell you that they've gone.

If a save fails, `y` leaves receipts out or matches have gone, the line that says so stays until it
has been in sight for a second, whatever you type. If you quit sooner, it's printed on standard
error. For a failed save, the exit code is then 1, or still 130 after Ctrl-C.

## Keys
| Key | What it does |
|-|-|
| ↑ ↓, Tab | Move in a table, and switch tables |
| ← → | Cycle through the proposals |
| Enter | Accept what's ticked, if it agrees to the cent |
| a | Match every clear-cut receipt to its only fit. `y` confirms |
| w | Write off the difference. `f`, `d` or `o` gives the reason: bank fee, discount or other |
| p | Take a part payment. ← → choose the invoice that stays open, and `y` saves |
| u | Undo the selected receipt's match. If its entries have left the files, `y` confirms |
| Space, c, Esc | Pick invoices by hand, clear the ticks, and go back to the proposals |
| n | Go to the next receipt that's unexplained |
| d | Search deeper, after a search that was cut short |
| v | List this customer's invoices, the ticked ones, or all |
| / | Find a row. With nothing typed, find the next one |
| r, ?, q | Report, help and quit |

**Enter waits for the verdict.** Unless that's "Only one combination fits exactly.", Enter is refused
until the verdict has been on the screen, with no dialog open and no key waiting, for a millisecond.
So an Enter that's already waiting when the verdict is drawn counts as having come before it. That
starts again with each search: on moving to a receipt, going deeper, undoing, or taking in another
window's work. Enter is also refused if that work has turned an only fit into a choice. Answers to
questions can still be typed ahead.

## Clear-cut receipts
A receipt is clear-cut if it says "Only one combination fits exactly." `a` gives the number and the
total of these, for every customer. `y` then matches each to its one fit, whatever is ticked, and
any other key cancels. The matches are saved together, and `u` undoes them one at a time.

**An only fit can be chance.** In a trial month end, two of 101 clear-cut receipts had really paid
other invoices, less a fee. `a` can't tell, so deal with any that you suspect first, with `w` or by
hand.

If two clear-cut receipts need the same invoice, the first in the table gets it. The other stays as
it was, and you're told how many did, with one's id. A receipt that becomes clear-cut through these
matches waits for the next `a`. It never writes anything off or leaves an invoice part paid, but it
can settle a part-paid invoice's balance.

With 5,000 receipts and 50,000 invoices, `a` and `y` each take under 0.1 s if a customer has ten
open items. With 40, `a` takes under a second for invoices of up to 5,000.00, about 4 s for up to
50,000.00, and about 12 s for up to a million. Where customers have a hundred or more, many searches
run to their limit, and `a` can take from a second to about 15.

## Write-offs and part payments
These are for when what's ticked doesn't agree with the receipt. Both show the amounts and ask first,
and any key that they don't offer cancels. Try them with `--sample`.

**A write-off.** Dunmore Garage's bank took a fee, so R-03 is 2.50 short of two invoices. Move to
R-03, where those are ticked as a near miss, and press `w`. It says "2.50 short on R-03." Press `f`.
Both invoices are settled, and the report now ends with:

    Write-offs: 1
      R-03  Dunmore Garage  2026-12-02  bank fee  2.50 short
      Net total for bank fee: 2.50 short

**The program can't know what you've posted.** "Write-offs" lists and totals those whose receipt's id
is in the receipts file. The others are just above, under "Earlier write-offs", with their own
totals. So an earlier one may still need posting, and one whose receipt is exported again is in the
total again.

**A part payment.** R-04 pays 500.00 of INV-1026, which is for 640.00. Move to R-04, press `c` and
Space to tick that invoice, and press `p`. It says "500.00 is paid and 140.00 is left on INV-1026."
Press `y`. The invoice stays open, the table shows its balance as `◐ 140.00`, and the report has:

    INV-1026  Elm Street Dental  2026-10-14    140.00 left of 640.00, part paid

Proposals and ticks now count it as 140.00, so another receipt can settle it or pay another part.
Matches can be undone in any order. Each gives back just what it held, and takes its write-off with
it.

**Exports must keep showing a part-paid invoice's full amount.** If its amount, date or customer
changes, its matches are marked CHANGED, and it isn't open until they're all undone or the change is
put back. If it leaves the file, so does its balance.

## Files
Both files are UTF-8 CSV with these columns, in any order. Other columns are ignored, so all amounts
have to be in one currency, and a credit note or a refund has to be negative. An id has to be unique
in its file, and stay the same from one export to the next.

    id,customer,date,amount
    INV-1019,Alder & Finch,2026-10-05,1240.00
    CN-201,Alder & Finch,2026-10-27,-120.00

Case, invisible characters and the kind of space don't count in an id or a customer's name. In a name,
i, I, ı and İ are also one letter, accents on Greek letters don't count, ’ is the same as ', and a run
of spaces counts as one. **Other accents and punctuation still count.** So Müller and MULLER are two
customers, as are "Acme Ltd" and "ACME LTD.", and neither's receipts meet the other's invoices.

If an export changes a matched entry, the match is marked CHANGED, and each changed item `!`. The
report has a line for each change: a match's amounts first, then its customers, then its dates. The
screen names as many as fit, in that order, and counts the rest.

## The search
It covers every combination of about 35 open items, or about 44 with `d`, and far more if the
amounts repeat or the receipt is small. Beyond that, or after 100 fits (1,000 with `d`, and fewer if
each has thousands of items), it says that it was cut short. It then also looks up some single
invoices, pairs, triples, runs, and the oldest items with one left out. With 100,000 invoices for
one customer, landing on a receipt takes 0.1 to 0.2 s, and `d` up to about a second and 400 MB.

"Every combination was checked" is about exact fits. Near misses get less of the search's effort, so
one can go unlisted without a word, above all in a long report. Enter doesn't accept a near miss,
since a match agrees to the cent. Use `w` or `p`.

## What's proved, and what's tested
Proved for every input, within the limits that follow this list:

**Money**
- What the matches hold of an invoice plus its balance is its amount, and the balance is never
  negative. An invoice that has changed since a match took some of it has nothing open.
- No credit note or receipt is split, or used twice.
- Each match agrees with its receipt to the cent, counting its write-off, and holds only that
  customer's items.
- Matches that are read from a work file meet these rules too.
- A new match that meets them is accepted, unless an item's balance has changed since it was put
  together. Accepting or undoing one match changes no other.

**Files**
- No id is read twice from one file. Each entry that's read is kept, with its customer, date and
  amount, and no invoice is made up.
- The text that's prepared for a save has every match, and no others. Reading a work file skips, adds
  and alters no match, apart from tidying how its ids are spelled.

**Verdicts and proposals**
- After any key, they're about the selected receipt and all its customer's open items, each at the
  balance that this window knows.
- "Nothing fits", "only one fits" and "N fit" are the true count, and then every fit is listed,
  once. After a search that's cut short, "at least N fit" is true, and N different fits are listed.
- No proposal has an item twice. A near miss is off by just what it says, is within the limit for
  near misses, and comes after the exact fits.

**The report**
- It has every unmatched receipt that isn't for 0.00, every item with a balance, and every match
  with an entry whose amount, date or customer has changed. It has each of those changes.
- Its verdicts are true, and some combination is off by just what each near miss says.
- It has every write-off once. That's among the earlier ones just if its receipt's id isn't in the
  file, and each list is in the order of the receipts' dates.

**Keys**
- A write-off is saved only after its reason's key, and a part payment only after `y`, each with the
  amounts in its question. `a`'s matches are saved only after `y`, and any other only after Enter.
- Enter saves only if, when it's pressed, the window knows of just one fit, or has noted a pause
  since its last search.
- An undo is saved only after `u` or `y`. It takes `y` if the match's receipt or one of its items
  was missing from the files when the window opened.
- Enter, `w` and `p` put together the selected receipt and just the open items that are ticked, each
  at its whole balance, apart from the one that `p` leaves open.
- Each receipt that `a` counts is unmatched and has just one fit, and the total is theirs.
- `y` then adds only matches that `a` counted, and only those that are still the only fit. It writes
  nothing off, leaves none of their invoices part paid, and changes no other match.
- Each counted receipt is either matched or noted as left out, all in one save.

**Sharing a work file**
- A key brings a new verdict or report only after the window has tried to read or save the work file.
- When it reads a work file that has changed, it takes on those matches. If the file is damaged or
  unreadable, it notes that it may be out of date.
- A window takes on only matches that it has saved or read. If one has gone or been replaced, and
  the window didn't undo it, it notes the loss to tell you of.

Where the proofs stop:
- **Saving is only tested.** The proofs cover the matches that a window works out. They don't show
  that a save starts from the work file as it now stands, or that the right matches reach the disk.
  So it's only tested that two windows can't settle an invoice twice or overwrite each other's work,
  that `y` allows for another window's matches, and that what's saved is what was ticked.
- **Which spellings are the same id or customer is only tested.** An invoice under a name that's
  taken for another customer's is left out of "nothing fits" and "only one fits". One whose id is
  taken for a new id can be settled again.
- They're about what the program works out, and not the words that it draws or prints.
- They don't rule out a crash.
- A search that was always cut short would satisfy them, and so would a report that searched
  nothing, or an `a` that counted or matched nothing.
- They rely on the libraries for CSV, JSON, Unicode, the keys and the disk.

Only tested:
- That the search gets to the end when it should, and which near misses it finds. Also the ranking
  and the reasons.
- Turning a file's rows into entries, putting them in date order, and passing on `--near`.
- What's drawn and printed: the verdict's words, the NEAR MISS and CHANGED marks, the difference and
  the report's lines. Also which items each key ticks, and that `y` undoes only what `u` has just
  asked about. These are compared with a plain model under random keys, in two windows that resume
  while the files change.
- Which invoices `p` offers, and that other keys cancel `w` and `p`. Also the marks and balances in
  the table, the report's net totals, and the balance that it gives for a CHANGED match. The same
  model checks these.
- That `a` counts just the receipts that the screen calls clear-cut, that `y` matches all of them
  that it can and tells you of the rest, which one gets an invoice that two need, and that other
  keys cancel.
- That a pause is noted only when the screen has been drawn and no key is waiting, and that Enter
  allows for a second fit from another window. Also that a failed save, or a receipt that `y` left
  out, stays in sight or is printed, and the exit code. These are tried with random, hasty keys.
- The order of a match's changes, which of them the screen names or counts, and the items' `!`.
- That each question is whole at the supported sizes, and that `w`'s, `p`'s and `a`'s are drawn
  before their answers are read.
- That each move, `n`, `d`, `r` and `a` reads the work file, never writes it, and misses no change
  to it. Also the warnings that a window may be out of date or that matches have gone: what they
  say, and how long they stay. The same model checks these, while the work file is removed, damaged
  and put back.
- That a save writes the new matches and keeps the others, reaches the disk, and is accepted on
  resuming, and that it keeps all of `a`'s matches or none. That's tried with crashes, power cuts, a
  full disk and several windows at once.

The program can read only the two files and the work file, and write only the work file. That's
enforced as it runs.
