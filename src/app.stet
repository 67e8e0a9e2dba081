// What the bookkeeper is looking at. This module knows nothing about the screen or the disk.
import ./entries { Entry }

pub type App { pub readonly receipts: List<Entry>, pub readonly receipt_row: Size = 0 }

pub fn App.new(take receipts: List<Entry>) -> App { App { receipts } }

pub fn App.select_receipt(edit self, row: Size) { @receipt_row = row }
