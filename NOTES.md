# Notes

## Open questions
- **May a near miss be accepted?** SPEC.md says that amounts must agree to the cent, so here it may
  not. It's shown and marked, and the receipt stays unexplained until the bookkeeper adds a credit
  note or an invoice for the difference. For the same reason there are no part payments.

## Rules that must always hold
1. No invoice or credit note is settled twice, and no receipt is used twice.
2. A match agrees with its receipt to the cent, and holds only that customer's invoices and credit
   notes. Anything that's off by even a cent is marked, and can't be accepted.
3. I'm told that nothing fits, or that only one combination does, only if every combination was
   covered. A search that was cut short says so.
4. When several combinations fit, I'm told, and nothing is matched until I press the key.
5. A match that I've been shown as made is still there when I come back.
6. The report leaves out nothing that's still unexplained.
