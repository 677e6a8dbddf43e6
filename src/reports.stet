// The routes that match up a supplier's books. Nothing is stored, so papers may be entered,
// corrected and deleted in any order.
import error
import json { Json }
import server/db { Tx }
import server/http
import server/verbs { Verbs }
import ./access { Employee }
import ./books {
  Books, CreditLine, CreditNote, Invoice, InvoiceLine, Problem, Product, Replacement,
}
import ./problems
import ./products
import ./reminder { Reminder }
import ./statement { Entry, Statement, Status }
import ./suppliers { Supplier }

pub fn add_routes(edit router: http.Router<Text>) {
  router.read("GET /suppliers/:id/statement", show_statement)
  router.read("GET /problems/:id", show_problem)
  router.read("GET /suppliers/:id/reminder", show_reminder)
  router.read("GET /reminders", list_reminders)
}

data Filter is http.Query { status: Status? = none }

fn show_statement(_: Employee, request: http.Request, id: Int, filter: Filter) -> Statement {
  loaded = db.snapshot(tx => load(edit tx, suppliers.find(edit tx, id).id))
  var found = request.compute(() => statement.of(loaded))
  if filter.status is some(status) { found.problems.retain(entry => entry.status == status) }
  found
}

fn show_problem(_: Employee, request: http.Request, id: Int) -> Entry { entry_of(request, id) }

pub fn entry_of(request: http.Request, id: Int) -> Entry {
  loaded = db.snapshot(tx => {
    product = products.find(edit tx, problems.find(edit tx, id).product_id)
    load(edit tx, product.supplier_id)
  })

  request.compute(() => {
    statement.of(loaded).problems.first_where(entry => entry.problem.value.id == id)
      else panic("it was in the same snapshot")
  })
}

fn show_reminder(_: Employee, request: http.Request, id: Int) -> Reminder {
  reminder_for(request, db.snapshot(tx => suppliers.find(edit tx, id)))
    else fail error.new(404, "This supplier owes nothing.", code: "nothing_owed")
}

data Reminders is Json { items: List<Reminder> }

fn list_reminders(_: Employee, request: http.Request) -> Reminders {
  with_problems = db.all<Supplier>("""
    select id, name from supplier
    where id in (select supplier_id from product join problem on product_id = product.id)
    order by id
    """)
  Reminders { items: with_problems.filter_map(supplier => reminder_for(request, supplier)) }
}

fn reminder_for(request: http.Request, supplier: Supplier) -> Reminder? {
  loaded = db.snapshot(tx => load(edit tx, supplier.id))
  request.compute(() => reminder.prepare(supplier, statement.of(loaded)))
}

fn load(edit tx: Tx, supplier_id: Int) -> Books {
  Books {
    products: tx.all<Product>(
      "select * from product where supplier_id = {supplier_id} order by id"
    ),
    problems: tx.all<Problem>("""
      select problem.* from problem join product on product.id = product_id
      where supplier_id = {supplier_id}
      """),
    replacements: tx.all<Replacement>("""
      select replacement.* from replacement
      join problem on problem.id = problem_id join product on product.id = product_id
      where supplier_id = {supplier_id} order by replacement.day, replacement.id
      """),
    invoices: tx.all<Invoice>(
      "select * from invoice where supplier_id = {supplier_id} order by id"
    ),
    // Most lines are about deliveries that went well, so those are left out. Searching the
    // replacements again for each line would be slow, so their days are gathered first.
    invoice_lines: tx.all<InvoiceLine>("""
      with replaced as materialized (
        select product_id, range_agg(daterange(replacement.day, replacement.day, '[]')) as days
        from replacement
        join problem on problem.id = problem_id join product on product.id = product_id
        where supplier_id = {supplier_id} group by product_id)
      select line.* from invoice_line line join product on product.id = line.product_id
      left join replaced on replaced.product_id = product.id
      where supplier_id = {supplier_id} and (
        line.unit_price = 0
        or exists (
          select 1 from problem
          where problem.product_id = line.product_id
            and problem.day between line.first_day and line.last_day)
        or replaced.days && daterange(line.first_day, line.last_day, '[]'))
      order by line.last_day, line.id
      """),
    credit_notes: tx.all<CreditNote>("select * from credit_note where supplier_id = {supplier_id}"),
    credit_lines: tx.all<CreditLine>("""
      select line.* from credit_line line join credit_note on credit_note.id = credit_note_id
      where supplier_id = {supplier_id} order by line.id
      """),
  }
}
