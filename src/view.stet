// What the screen shows, and what each key does.
import extra/term_ui as ui
import ./app { App }
import ./money

const receipt_columns = [
  ui.TableColumn { title: "No.", width: :fit },
  ui.TableColumn { title: "Customer" },
  ui.TableColumn { title: "Date", width: :fit },
  ui.TableColumn { title: "Amount", width: :fit, align: :right },
]

pub fn show(edit app: App) {
  ui.panel("Receipts", () => {
    row = ui.table_list(
      "receipts",
      receipt_columns,
      app.receipts.size,
      app.receipt_row,
      (at, column) => {
        receipt = app.receipts[at]
        match column {
          0 => ui.label(receipt.id)
          1 => ui.label(receipt.customer)
          2 => ui.label("{receipt.date}")
          else => ui.label(money.show(receipt.amount), align: :right)
        }
      },
    )
    app.select_receipt(row)
  })

  if ui.is_pressed(:char('q'), help: "quit") { ui.quit() }
  ui.key_help()
}
