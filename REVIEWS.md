# Reviews

## 2027-01-06, at d0e58da
Two bugs were found. I saw no lost match, no cent settled twice and no panic.

### Bugs
**1. A Turkish name in capitals is taken for another customer.** With the usual header line:

    invoices:  A,Yıldız Gıda,2026-01-01,10.00
    receipts:  R1,YILDIZ GIDA,2026-01-02,10.00

- Right answer: "Only one combination fits exactly." NOTES.md says that customers are the same if
  they differ only in case, and these are that name's ordinary capitals, as a bank would write them.
- What it did: "Nothing fits exactly. Every combination was checked." and "This customer has no open
  invoices." Ticking A by hand gives "Not ticked: A belongs to another customer.", so R1 can't be
  matched without editing a file. "İpek" and "ipek" are kept apart too.
- It can also save a wrong match. Make A and R1 100.00, and add invoices B for 60.00 and C for 40.00
  under `YILDIZ GIDA`. Two combinations fit, so the choice should be the bookkeeper's. It says that
  only one does, and `a` and `y` match R1 to B and C.

**2. `a` takes 4 to 14 seconds on a ledger that should take under one.** This writes 5,000 receipts
and 50,000 invoices of 10.00 to 50,000.00, with 40 invoices to a customer:

    import random
    random.seed(1)
    i, r = open('i.csv', 'w'), open('r.csv', 'w')
    for f in i, r: print('id,customer,date,amount', file=f)
    for c in range(1250):
        a = [random.randint(1000, 5_000_000) for _ in range(40)]
        for n, x in enumerate(a): print(f'I{c}-{n},C{c},2026-01-01,{x/100:.2f}', file=i)
        for n in range(4): print(f'R{c}-{n},C{c},2026-02-01,{sum(a[n*10:n*10+10])/100:.2f}', file=r)

Run `tmp/main i.csv r.csv`, and press `a`.

- Right answer: README.md says "under a second with 40" open items to a customer. The ticket asks
  for two seconds at most "with 5,000 receipts and ten invoices for each", which this is.
- What it did: it took 4.5 and 4.9 s on an idle machine, with no sign that it was working. With
  invoices of up to 1,000,000.00 it took 14 s. With receipts for one to four invoices and a tenth of
  the items credit notes, it took 4.7 s. With amounts of up to 5,000.00, it took 0.5 to 1 s.

### For the owner to decide
I saw each of these. They're known or look deliberate, but could hurt.
- **Two receipts that need one invoice.** In the sample, `a` gives it to R-06. R-07 is named once as
  not matched, and from then on says "Nothing fits exactly." This is NOTES.md's open question.
- **`a` takes an invoice that's dated after its receipt.** It matched a receipt of April 2026 to an
  invoice of June 2027. Landing on such a receipt points out the date, but `a`'s question doesn't.
- **Old write-offs stay in the total to post.** After a bank fee of 2.50, I replaced both files with
  the next month's and wrote off 1.00. The report's net total was 3.50, so 2.50 could be posted twice.
- **A part-paid invoice that leaves its file takes its balance with it.** The 2.50 that was left of
  an invoice for 500.00 was then nowhere in the report, with no warning.
- **A window doesn't notice new exports.** If they drop a match's entries while it's open, `u` alone
  undoes that match, though rule 7 says that no single key does.
- **Names that look alike are different customers,** such as O'Neil and O’Neil, or a name with a
  doubled space. The receipt is told "This customer has no open invoices."
- **A CSV file that's cut short inside its last amount is accepted,** with the digits that are left.
- **`a` is slower than the ticket's two seconds for large customers,** as README.md admits: 3 s with
  100 invoices to a customer, and 14 s with one customer for all 50,000.

### What else I tried
All of it was with the built program, and the keys were typed on a terminal.
- 300 random ledgers with credit notes, refunds and zeros, under random keys. After each I resumed,
  pressed `a` and `y`, and compared the work file with a brute-force count. All agreed.
- Killing it at 25 moments during a `y` of 5,000 matches. Each left all of them or none.
- Two windows that answer `a` together, and a work file that's behind a symbolic link, empty, a
  folder, in a missing folder or one of the CSV files.
- Answers that are typed ahead or pasted, keys behind a dialog, the smallest screens, and resizing
  during a question.
- CSV with a byte-order mark, CRs, stray quotes, control characters, a second header, Latin-1, no
  rows, and the largest amount and date. Also ids that are reused and amounts that change.
