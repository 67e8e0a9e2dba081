// A made-up ledger, with a receipt for each kind of answer that the search can give.
import ./entries { Entry }

const invoices_file: [u8] = embed "../sample/invoices.csv"
const receipts_file: [u8] = embed "../sample/receipts.csv"

pub fn invoices() -> List<Entry> { parse(invoices_file) }

pub fn receipts() -> List<Entry> { parse(receipts_file) }

fn parse(file: [u8]) -> List<Entry> {
  entries.parse(file.utf8_lossy()) catch _ { panic("the sample is valid") }
}

expect invoices().size == 73 and receipts().size == 12
