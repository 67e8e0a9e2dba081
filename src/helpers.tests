// Builds entries for tests.
import time
import ./entries { Entry }
import ./money { Amount }

// An entry of Ann's, dated so many days after 1 January 2026.
pub fn entry(id: Str, amount: Amount, day: Int = 0, customer: Str = "Ann") -> Entry {
  date = time.Date.of(2026, 1, 1)?.plus_days(day) else panic("that's a date")
  Entry { id, customer, date, amount }
}
