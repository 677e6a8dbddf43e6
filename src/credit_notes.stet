// The routes for suppliers' credit notes.
import error
import format
import json { Json }
import sql
import server/db { Page, Tx }
import server/http { Created }
import server/verbs { Verbs }
import ./access { Bookkeeper, Employee }
import ./api { Added, BySupplier, Name, Paging }
import ./books { CreditLine, CreditNote }
import ./calendar { Days }
import ./money { Credit }
import ./papers
import ./products
import ./suppliers
import ./units { Pieces, PositiveQuantity, Unit }

pub fn add_routes(edit router: http.Router<Text>) {
  router.read("GET /credit-notes", list_credit_notes)
  router.query("GET /credit-notes/:id", show_credit_note)
  router.change("POST /credit-notes", add_credit_note)
  router.change("DELETE /credit-notes/:id", delete_credit_note)
}

fn list_credit_notes(_: Employee, filter: BySupplier, paging: Paging) -> Page<CreditNote> {
  var rows: sql.Rows<CreditNote> = "select * from credit_note"
  if filter.supplier_id is some(id) { rows = rows.where("supplier_id = {id}") }
  db.page<CreditNote>(rows, "id desc", paging.page())
}

data WithLines is Json { note: format.Flat<CreditNote>, lines: List<CreditLine> }

fn show_credit_note(_: Employee, edit tx: Tx, id: Int) -> WithLines {
  note = error.found(tx.one<CreditNote>("select * from credit_note where id = {id}"))
  lines = tx.all<CreditLine>("select * from credit_line where credit_note_id = {id} order by id")
  WithLines { note: format.Flat(note), lines }
}

data NewLine is Json {
  product_id: Int? = none,
  days: Days? = none,
  quantity: PositiveQuantity? = none,
  unit: Unit? = none,
  pieces: Pieces? = none,
  amount: Credit,
}
  where (quantity is none) == (unit is none) and (quantity is none or product_id is not none),
    "needs a product_id, a quantity and a unit if it has a quantity or a unit",
    pieces is none or unit == :kilo, "needs a quantity in kilos if it has pieces"

type NewLines = List<NewLine> where 1 <= it.size <= 500, "must have 1 to 500 lines"

data NewCreditNote is Json { supplier_id: Int, number: Name, days: Days, lines: NewLines }

fn add_credit_note(_: Bookkeeper, edit tx: Tx, new: NewCreditNote) -> Created<Added> {
  supplier = suppliers.find(edit tx, new.supplier_id)
  calendar.check_is_past(new.days.last)
  added = tx.execute_one<Added>("""
    insert into credit_note (supplier_id, number, number_key, first_day, last_day)
    values (
      {supplier.id}, {new.number}, {api.key_of(new.number)},
      {new.days.first}, {new.days.last})
    on conflict do nothing returning id
    """)
    else fail error.conflict("That credit note has already been entered.", code: "duplicate")

  catalog = products.catalog(edit tx, supplier.id)
  lines = new.lines.map(line => stored_line(line, added.id, new.days))
  for line in lines {
    calendar.check_line_is_within(line.days, new.days)
    product = catalog.find(line.product_id else continue)
    if line.unit is some(unit) { products.check_unit(product, unit) }
    if line.pieces is not none { products.check_pieces(product) }
  }

  _ = tx.insert_all_into("credit_line", lines)
  Created(added)
}

fn stored_line(line: NewLine, credit_note_id: Int, note_days: Days) -> CreditLine {
  CreditLine {
    credit_note_id,
    product_id: line.product_id,
    days: line.days else note_days,
    quantity: line.quantity,
    unit: line.unit,
    pieces: line.pieces,
    amount: line.amount,
  }
}

fn delete_credit_note(_: Bookkeeper, edit tx: Tx, id: Int) {
  papers.delete(edit tx, :credit_note, id)
}
