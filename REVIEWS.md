# Reviews

## 2027-01-06, at d0e58da
Two bugs were found. I saw no lost match, no cent settled twice and no panic.

### Bugs
**1. A Turkish name in capitals is taken for another customer.** With the usual header line:

    invoices:  A,Yıldız Gıda,2026-01-01,10.00
    receipts:  R1,YILDIZ GIDA,2026-01-02,10.00

- Right answer: "Only one combination fits exactly." NOTES.md says that customers are the same if
  they differ only in case, and these are that name's ordinary capitals, as a bank would write them.
- What it did: "Nothing fits exactly. Every combination was checked." and "This customer has no open
  invoices." Ticking A by hand gives "Not ticked: A belongs to another customer.", so R1 can't be
  matched without editing a file. "İpek" and "ipek" are kept apart too.
- It can also save a wrong match. Make A and R1 100.00, and add invoices B for 60.00 and C for 40.00
  under `YILDIZ GIDA`. Two combinations fit, so the choice should be the bookkeeper's. It says that
  only one does, and `a` and `y` match R1 to B and C.

**2. `a` takes 4 to 14 seconds on a ledger that should take under one.** This writes 5,000 receipts
and 50,000 invoices of 10.00 to 50,000.00, with 40 invoices to a customer:

    import random
    random.seed(1)
    i, r = open('i.csv', 'w'), open('r.csv', 'w')
    for f in i, r: print('id,customer,date,amount', file=f)
    for c in range(1250):
        a = [random.randint(1000, 5_000_000) for _ in range(40)]
        for n, x in enumerate(a): print(f'I{c}-{n},C{c},2026-01-01,{x/100:.2f}', file=i)
        for n in range(4): print(f'R{c}-{n},C{c},2026-02-01,{sum(a[n*10:n*10+10])/100:.2f}', file=r)

Run `tmp/main i.csv r.csv`, and press `a`.

- Right answer: README.md says "under a second with 40" open items to a customer. The ticket asks
  for two seconds at most "with 5,000 receipts and ten invoices for each", which this is.
- What it did: it took 4.5 and 4.9 s on an idle machine, with no sign that it was working. With
  invoices of up to 1,000,000.00 it took 14 s. With receipts for one to four invoices and a tenth of
  the items credit notes, it took 4.7 s. With amounts of up to 5,000.00, it took 0.5 to 1 s.

### For the owner to decide
I saw each of these. They're known or look deliberate, but could hurt.
- **Two receipts that need one invoice.** In the sample, `a` gives it to R-06. R-07 is named once as
  not matched, and from then on says "Nothing fits exactly." This is NOTES.md's open question.
- **`a` takes an invoice that's dated after its receipt.** It matched a receipt of April 2026 to an
  invoice of June 2027. Landing on such a receipt points out the date, but `a`'s question doesn't.
- **Old write-offs stay in the total to post.** After a bank fee of 2.50, I replaced both files with
  the next month's and wrote off 1.00. The report's net total was 3.50, so 2.50 could be posted twice.
- **A part-paid invoice that leaves its file takes its balance with it.** The 2.50 that was left of
  an invoice for 500.00 was then nowhere in the report, with no warning.
- **A window doesn't notice new exports.** If they drop a match's entries while it's open, `u` alone
  undoes that match, though rule 7 says that no single key does.
- **Names that look alike are different customers,** such as O'Neil and O’Neil, or a name with a
  doubled space. The receipt is told "This customer has no open invoices."
- **A CSV file that's cut short inside its last amount is accepted,** with the digits that are left.
- **`a` is slower than the ticket's two seconds for large customers,** as README.md admits: 3 s with
  100 invoices to a customer, and 14 s with one customer for all 50,000.

### What else I tried
All of it was with the built program, and the keys were typed on a terminal.
- 300 random ledgers with credit notes, refunds and zeros, under random keys. After each I resumed,
  pressed `a` and `y`, and compared the work file with a brute-force count. All agreed.
- Killing it at 25 moments during a `y` of 5,000 matches. Each left all of them or none.
- Two windows that answer `a` together, and a work file that's behind a symbolic link, empty, a
  folder, in a missing folder or one of the CSV files.
- Answers that are typed ahead or pasted, keys behind a dialog, the smallest screens, and resizing
  during a question.
- CSV with a byte-order mark, CRs, stray quotes, control characters, a second header, Latin-1, no
  rows, and the largest amount and date. Also ids that are reused and amounts that change.

## 2027-01-06, second review, at 2368977
Two more bugs were found, both with keys that are typed ahead. I saw no saved match lost, no cent
settled twice and no panic. The code hasn't changed since the first review, so its two bugs stand.

### Bugs
To see what was drawn, I read all that the program wrote to its terminal. Keys that are pressed while
it's busy have the same effect as keys that are sent in one write.

**1. If another key is waiting, I'm never told that a save failed, or that `y` left receipts out.**
With no folder called gone, run `tmp/main --sample --work gone/w.json`, and send `ayq` in one write.

- Right answer: "Saving failed". NOTES.md says "If a save fails, the screen says so", and the ticket
  allows a `y` that's typed ahead. The help says "Every match and undo is saved as you make it."
- What it did: it drew the question, saved nothing, and exited with 0. The failure was neither drawn
  nor printed. `ayn`, Enter and `n`, and Enter and `q` hide it too. `ay` alone shows it.
- With a good work file, `ayn` saves five matches and leaves R-07 out. The ticket says "I'm told how
  many, with one's id", but neither "Matched 5 receipts" nor "1 couldn't be matched" is ever drawn.
- It happens at an ordinary pace. To the ledger of the first review's bug 2, add the invoice
  `X,Zed,2026-01-01,10.00` and the receipts `Z1,Zed,2026-03-01,10.00` and `Z2,Zed,2026-03-01,10.00`.
  `a`, `y` and `q`, half a second apart, hid the failed save, or with a good work file, Z2.

**2. An Enter that's typed ahead picks one of several fits that were never shown.** With no work
file, run `tmp/main --sample`, and send `n` and Enter in one write. ↓ and Enter do the same.

- Right answer: R-02's "3 combinations fit exactly. The choice is yours." is drawn before anything is
  matched, or Enter is refused. SPEC.md says that the program "must say so", as does rule 4, and
  NOTES.md says "Enter accepts only what was shown as ticked, or is refused."
- What it did: it saved R-02 against INV-1062, and drew only "Matched to the cent." and "Matched
  R-02, and saved." Nothing before or after says that two other combinations fit.
- Enter, `n` and Enter, half a second apart, did the same when the work file held 60,000 earlier
  matches, since the first save was still going.

### For the owner to decide
I saw each of these. They look deliberate or are small, but could hurt.
- **Only a match's first change is named.** R1 paid A for 100.00 and B for 250.00. The next export
  moved A's date and raised B to 2,500.00. The panel and the report gave only A's date, B kept its
  `✓`, and the 2,250.00 that's now owed was nowhere in the report.
- **A bounced receipt or a voided invoice leaves no trace in the report.** If a matched receipt is
  dropped from its file, its invoice stays settled. If the invoice is dropped, the receipt still says
  "Matched to the cent." with no warning. The program can't tell these from last month's entries.
- **A work file that isn't there is taken for a fresh start, without a word.** From another folder, or
  with a misspelled `--work`, `--report` lists matched receipts as unmatched and settled invoices as
  open, and exits with 0.
- **Two sets of books in one folder share matches.json.** After I matched one's invoice 1, the
  other's invoice 1 wasn't open. The report called it a changed match.
- **"Dated after the receipt" can be cut off,** even at 80 columns, where one exact fit ended "with 1
  credit note, but INV-1004 is da…". At 50 columns, none of that warning was left.
- **Greek capitals drop their accents,** so Παπαδόπουλος and ΠΑΠΑΔΟΠΟΥΛΟΣ are different customers.
  That's worth deciding along with the first review's bug 1.
- **Saves slow down as months pile up in one work file.** With 5,000 receipts and 50,000 invoices a
  month, Enter and `u` took 0.2 s in the first month. In the twelfth they took 1.8 s, `y` took 2 s,
  and the program had used 1 GB.
- **On a terminal of 200 rows,** ids and amounts over 100 rows from the selection can be cut short, as
  in "1,234…".

### What else I tried
All of it was with the built program.
- 50,040 ids with unusual characters and accents, matched and resumed. All stayed settled. Of the
  letters that have capitals, only Turkish ı made a name in capitals another customer.
- `--report` on 42 long ledgers, with equal, round, small and canceling amounts, and credit notes.
  Most took under 2 s, and the slowest 10 s.
- README.md's figures for the search, which hold roughly. It got to the end with 35 items, and mostly
  with 44 after `d`. With 100,000 invoices, landing took 0.1 to 0.3 s, and `d` under a second.
- Clicks and the wheel behind a question, `/` typed ahead, keys at the end of a table, the help on
  the smallest screen, two losses in a row, and closing the terminal during a question.
- Options before the files, odd file names, input from pipes, one file given twice, and bad `--near`s.
