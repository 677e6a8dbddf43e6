// The routes for suppliers' invoices.
import error
import format
import json { Json }
import sql
import server/db { Page, Tx }
import server/http { Created }
import server/verbs { Verbs }
import ./access { Bookkeeper, Employee }
import ./api { Added, BySupplier, Name, Paging }
import ./books { Invoice, InvoiceLine }
import ./calendar { Days }
import ./money { UnitPrice }
import ./papers
import ./products
import ./suppliers
import ./units { Pieces, Quantity, Unit }

pub fn add_routes(edit router: http.Router<Text>) {
  router.read("GET /invoices", list_invoices)
  router.query("GET /invoices/:id", show_invoice)
  router.change("POST /invoices", add_invoice)
  router.change("DELETE /invoices/:id", delete_invoice)
}

fn list_invoices(_: Employee, filter: BySupplier, paging: Paging) -> Page<Invoice> {
  var rows: sql.Rows<Invoice> = "select * from invoice"
  if filter.supplier_id is some(id) { rows = rows.where("supplier_id = {id}") }
  db.page<Invoice>(rows, "id desc", paging.page())
}

data WithLines is Json { invoice: format.Flat<Invoice>, lines: List<InvoiceLine> }

fn show_invoice(_: Employee, edit tx: Tx, id: Int) -> WithLines {
  invoice = error.found(tx.one<Invoice>("select * from invoice where id = {id}"))
  lines = tx.all<InvoiceLine>("select * from invoice_line where invoice_id = {id} order by id")
  WithLines { invoice: format.Flat(invoice), lines }
}

data NewLine is Json {
  product_id: Int,
  days: Days? = none,
  quantity: Quantity,
  unit: Unit,
  pieces: Pieces? = none,
  unit_price: UnitPrice,
  ordered: Quantity? = none,
  ordered_unit: Unit? = none,
}
  where pieces is none or (unit == :kilo and quantity > 0),
    "needs a quantity above 0 in kilos if it has pieces"

type NewLines = List<NewLine> where it.size <= 500, "can have at most 500 lines"

data NewInvoice is Json { supplier_id: Int, number: Name, days: Days, lines: NewLines }

fn add_invoice(_: Bookkeeper, edit tx: Tx, new: NewInvoice) -> Created<Added> {
  supplier = suppliers.find(edit tx, new.supplier_id)
  calendar.check_is_past(new.days.last)
  added = tx.execute_one<Added>("""
    insert into invoice (supplier_id, number, number_key, first_day, last_day)
    values (
      {supplier.id}, {new.number}, {api.key_of(new.number)}, {new.days.first}, {new.days.last})
    on conflict do nothing returning id
    """)
    else fail error.conflict("That invoice has already been entered.", code: "duplicate")

  catalog = products.catalog(edit tx, supplier.id)
  lines = new.lines.map(line => stored_line(line, added.id, new.days))
  for line in lines {
    product = catalog.find(line.product_id)
    for unit in [line.unit, line.ordered_unit] { products.check_unit(product, unit) }
    if line.pieces is not none { products.check_pieces(product) }
    calendar.check_line_is_within(line.days, new.days)
  }

  _ = tx.insert_all_into("invoice_line", lines)
  Created(added)
}

fn stored_line(line: NewLine, invoice_id: Int, invoice_days: Days) -> InvoiceLine {
  InvoiceLine {
    invoice_id,
    product_id: line.product_id,
    days: line.days else invoice_days,
    quantity: line.quantity,
    unit: line.unit,
    pieces: line.pieces,
    unit_price: line.unit_price,
    ordered: line.ordered,
    ordered_unit: line.ordered_unit else if line.pieces is none { line.unit } else { :piece },
  }
}

fn delete_invoice(_: Bookkeeper, edit tx: Tx, id: Int) { papers.delete(edit tx, :invoice, id) }
