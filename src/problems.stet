// The routes for shortages and refusals, which are noted at the back door.
import error
import json { Json }
import sql
import time { Date }
import server/db { Page, Tx }
import server/http { Created }
import server/verbs { Verbs }
import ./access { Employee }
import ./api { Added, BySupplier, Paging }
import ./books { Problem, ProblemKind, Product }
import ./calendar
import ./products
import ./units { PositiveQuantity, Unit }

pub fn add_routes(edit router: http.Router<Text>) {
  router.read("GET /problems", list_problems)
  router.change("POST /problems", add_problem)
  router.change("DELETE /problems/:id", delete_problem)
}

pub fn find(edit tx: Tx, id: Int) -> Problem {
  tx.one<Problem>("select * from problem where id = {id}")
    else fail error.not_found("There's no problem {id}.")
}

fn list_problems(_: Employee, filter: BySupplier, paging: Paging) -> Page<Problem> {
  var rows: sql.Rows<Problem> = "select * from problem"
  if filter.supplier_id is some(id) {
    rows = rows.where("product_id in (select product.id from product where supplier_id = {id})")
  }

  db.page<Problem>(rows, "day desc, id desc", paging.page())
}

type Note = Text where it.char_count() <= 500

data NewProblem is Json {
  product_id: Int,
  day: Date,
  kind: ProblemKind,
  quantity: PositiveQuantity,
  unit: Unit,
  ordered: PositiveQuantity,
  ordered_unit: Unit? = none,
  note: Note = "",
}

fn add_problem(_: Employee, edit tx: Tx, new: NewProblem) -> Created<Added> {
  product = products.find(edit tx, new.product_id)
  calendar.check_is_past(new.day)
  ordered_unit = new.ordered_unit else new.unit
  for unit in [new.unit, ordered_unit] { products.check_unit(product, unit) }

  added = tx.execute_one<Added>("""
    insert into problem (product_id, day, kind, quantity, unit, ordered, ordered_unit, note)
    values (
      {product.id}, {new.day}, {new.kind}, {new.quantity}, {new.unit}, {new.ordered},
      {ordered_unit}, {new.note})
    on conflict do nothing returning id
    """)
    else fail error.conflict(
      "This product is already noted as {new.kind} that day.",
      code: "duplicate",
    )

  check_delivery(
    product,
    tx.all<Problem>("select * from problem where product_id = {product.id} and day = {new.day}"),
  )
  Created(added)
}

// One day's problems have to fit in the same order. By an estimate they may exceed it, since the
// pieces may have been light.
fn check_delivery(product: Product, problems: [Problem]) {
  sizes = product.sizes
  orders = Set.of(problems.map(problem => sizes.grains(problem.ordered, problem.ordered_unit)))
  if orders.size > 1 {
    fail error.conflict("Another note for that day has a different order.", code: "orders_differ")
  }

  short = problems.map(problem => (problem.quantity, problem.unit))
  error.check(
    not problems.any(each => sizes.surely_exceed(short, each.ordered, each.ordered_unit)),
    "More would be missing or refused than was ordered.",
    code: "more_than_ordered",
  )
}

fn delete_problem(_: Employee, edit tx: Tx, id: Int) {
  tx.must_change("delete from problem where id = {id}")
}
