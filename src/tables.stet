// The two tables, side by side.
import extra/term_ui as ui
import extra/tui { Style }
import ./app { App }
import ./entries { Entry }
import ./money

table Field | title: Str | width: ui.Length {
  id        | "No."      | :at_most(14)
  customer  | "Customer" | :fill
  date      | "Date"     | :fit
  amount    | "Amount"   | :fit
}

// An invoice table of this many columns has room for both the customer and the date.
const wide = 50

pub fn show(edit app: App) {
  ui.row(height: :fill, () => {
    ui.panel("Receipts", width: :percent(55), () => receipts(edit app))
    ui.panel(invoices_title(app), width: :fill, () => {
      ui.with_size((columns, _) => invoices(edit app, columns))
    })
  })
}

fn receipts(edit app: App) {
  fields: List<Field> = [:id, :customer, :date, :amount]
  count = app.ledger.receipts.size
  row = ui.table_list("receipts", columns_for(fields), count, app.receipt_row, (at, column) => {
    cell(app.ledger.receipts[at], fields[column], Style {})
  })

  app.select_receipt(row)
}

fn invoices_title(app: App) -> Text {
  receipt = app.receipt() else return "All invoices"
  match app.scope {
    :customer => "Invoices: {receipt.customer}"
    :everyone => "All invoices"
  }
}

fn invoices(edit app: App, width: Size) {
  fields: List<Field> = if app.scope is not :everyone {
    [:id, :date, :amount]
  } else if width >= wide {
    [:id, :customer, :date, :amount]
  } else {
    [:id, :customer, :amount]
  }

  count = app.listed.value.size
  row = ui.table_list("invoices", columns_for(fields), count, app.invoice_row, (at, column) => {
    cell(app.invoice_at(at), fields[column], Style {})
  })

  app.select_invoice(row)
}

fn columns_for(fields: [Field]) -> List<ui.TableColumn> {
  fields.map(field => ui.TableColumn {
    title: field.title,
    width: field.width,
    align: if field is :amount { :right } else { :left },
  })
}

fn cell(entry: Entry, field: Field, style: Style) {
  match field {
    :id => ui.label(entry.id, style: style)
    :customer => ui.label(entry.customer, style: style)
    :date => ui.label("{entry.date}", style: style)
    :amount => ui.label(money.show(entry.amount), style: style, align: :right)
  }
}
