# Match receipts to invoices

A full-screen terminal program for a bookkeeper whose customers pay lump sums. Receipts and invoices
are shown side by side. Land on a receipt, and it lists the combinations of that customer's open
invoices and credit notes that reach its total, the likeliest first, each with a reason.

Build it with `stet build`, which writes tmp/main. Then:

    tmp/main --sample                                          # a made-up ledger
    tmp/main sample/invoices.csv sample/receipts.csv           # two files
    tmp/main sample/invoices.csv sample/receipts.csv --report  # print what's unexplained

Each match and undo is saved at once in matches.json in the current folder, or for the sample in
sample-matches.json. Run the same command to resume. `--work FILE` names another file, and
`--near 25` counts a difference of up to 25.00 as a near miss, in place of 5.00.

## Keys
| Key | What it does |
|-|-|
| ↑ ↓, Tab | Move in a table, and switch tables |
| ← → | Cycle through the proposals |
| Enter | Accept what's ticked, if it agrees to the cent |
| u | Undo the selected receipt's match |
| Space, c, Esc | Pick invoices by hand, clear the ticks, and go back to the proposals |
| n | Go to the next receipt that's unexplained |
| d | Search deeper, after a search that was cut short |
| v | List this customer's invoices, the ticked ones, or all |
| / | Find a row. With nothing typed, find the next one |
| r, ?, q | Report, help and quit |

## Files
Both files are UTF-8 CSV with these columns, in any order. Other columns are ignored, so all amounts
have to be in one currency, and a credit note or a refund has to be negative. An id has to be unique
in its file, and stay the same from one export to the next.

    id,customer,date,amount
    INV-1019,Alder & Finch,2026-10-05,1240.00
    CN-201,Alder & Finch,2026-10-27,-120.00

## The search
It covers every combination of about 35 open items, or about 44 with `d`, and far more if the
amounts repeat or the receipt is small. Beyond that, or after 100 fits (1,000 with `d`), it says that
it was cut short. It then also looks up single invoices, pairs, triples, runs, and the oldest items
with one left out. With 100,000 invoices for one customer, landing on a receipt takes about 0.1 s,
and `d` under a second.

## What's proved, and what's tested
Proved, for every input:
- Among the accepted matches, no invoice, credit note or receipt appears twice by id. Each agrees
  with its receipt to the cent, and holds only that customer's items. That goes for matches read
  from a work file too.
- A match that meets those rules is accepted. Accepting or undoing one changes no other, and an item
  counts as settled only while a match holds it.
- When the search concludes that nothing fits, that only one combination does, or that exactly so
  many do, that's the true number among the open items that it was given.
- The list of a customer's open items has all of theirs that aren't settled or for 0.00, and none
  that's settled.

Only tested:
- That the proposals listed are those combinations, against brute force, and that the search gets to
  the end when it should. Also the ranking, the reasons and the near misses.
- Reading the files, and recognizing an id or a customer that's spelled in another case.
- The screen, the keys and the report, including that they pass the search the right items and put
  its verdict in the right words.
- Saving and resuming, with crashes, power cuts, a full disk and two windows at once.

The program can read only the two files and the work file, and write only the work file. That's
enforced as it runs.
