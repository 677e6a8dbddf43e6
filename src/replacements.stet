// The routes for replacements, which are noted at the back door.
import error
import json { Json }
import time { Date }
import server/db { Tx }
import server/http { Created }
import server/verbs { Verbs }
import ./access { Employee }
import ./api { Added }
import ./books { Problem, Product, Replacement }
import ./calendar
import ./problems
import ./products
import ./units { PositiveQuantity, Unit }

pub fn add_routes(edit router: http.Router<Text>) {
  router.change("POST /problems/:id/replacements", add_replacement)
  router.change("DELETE /replacements/:id", delete_replacement)
}

data NewReplacement is Json { day: Date, quantity: PositiveQuantity, unit: Unit }

fn add_replacement(_: Employee, edit tx: Tx, id: Int, new: NewReplacement) -> Created<Added> {
  problem = problems.find(edit tx, id)
  product = products.find(edit tx, problem.product_id)
  products.check_unit(product, new.unit)
  calendar.check_is_past(new.day)
  error.check(new.day >= problem.day, "That day is before the problem.", code: "bad_day")

  added = tx.execute_one<Added>("""
    insert into replacement (problem_id, day, quantity, unit)
    values ({id}, {new.day}, {new.quantity}, {new.unit})
    on conflict do nothing returning id
    """)
    else fail error.conflict("A replacement is already noted for that day.", code: "duplicate")

  check_total(
    product,
    problem,
    tx.all<Replacement>("select * from replacement where problem_id = {id}"),
  )
  Created(added)
}

// A surplus most likely makes up for another problem, which would be claimed if it were noted here.
fn check_total(product: Product, problem: Problem, replacements: [Replacement]) {
  brought = replacements.map(each => (each.quantity, each.unit))
  error.check(
    not product.sizes.surely_exceed(brought, problem.quantity, problem.unit),
    "That's more than was missing or refused. Note the rest on the problem that it's for.",
    code: "more_than_short",
  )
}

fn delete_replacement(_: Employee, edit tx: Tx, id: Int) {
  tx.must_change("delete from replacement where id = {id}")
}
