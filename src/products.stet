// The routes for products and their sizes. A product has no price, so today's can't be used by
// mistake.
import error
import json { Json }
import sql
import server/db { Page, Tx }
import server/http { Created }
import server/verbs { Verbs }
import ./access { Employee }
import ./api { Added, BySupplier, Name, Paging }
import ./books { Product }
import ./suppliers
import ./units { Sizes, Unit }

pub fn add_routes(edit router: http.Router<Text>) {
  router.read("GET /products", list_products)
  router.change("POST /products", add_product)
  router.change("PUT /products/:id/sizes", set_sizes)
}

pub fn find(edit tx: Tx, id: Int) -> Product {
  tx.one<Product>("select * from product where id = {id}")
    else fail error.not_found("There's no product {id}.")
}

// One supplier's products.
pub type Catalog { by_id: Map<Int, Product> }

pub fn catalog(edit tx: Tx, supplier_id: Int) -> Catalog {
  all = tx.all<Product>("select * from product where supplier_id = {supplier_id}")
  Catalog { by_id: Map.of(all, product => (product.id, product)) }
}

pub fn Catalog.find(self, id: Int) -> Product {
  @by_id.get(id) else fail error.not_found("This supplier has no product {id}.")
}

pub fn check_unit(product: Product, unit: Unit) {
  error.check(
    product.accepts(unit),
    "Product {product.id} has no size that converts a {unit} to a {product.unit}. Add one first.",
    code: "unknown_size",
  )
}

pub fn check_pieces(product: Product) {
  error.check(
    product.sizes.converts(:piece, :kilo),
    "Product {product.id} has no size that converts a piece to a kilo. Add one first.",
    code: "unknown_size",
  )
}

fn list_products(_: Employee, filter: BySupplier, paging: Paging) -> Page<Product> {
  var rows: sql.Rows<Product> = "select * from product"
  if filter.supplier_id is some(id) { rows = rows.where("supplier_id = {id}") }
  db.page<Product>(rows, "id", paging.page())
}

data NewProduct is Json { supplier_id: Int, name: Name, unit: Unit, sizes: Sizes = Sizes {} }

fn add_product(_: Employee, edit tx: Tx, new: NewProduct) -> Created<Added> {
  supplier = suppliers.find(edit tx, new.supplier_id)
  added = tx.execute_one<Added>("""
    insert into product
      (supplier_id, name, name_key, unit, pieces_per_crate, kilos_per_crate, average_piece_kilos)
    values (
      {supplier.id}, {new.name}, {api.key_of(new.name)}, {new.unit},
      {new.sizes.pieces_per_crate}, {new.sizes.kilos_per_crate}, {new.sizes.average_piece_kilos})
    on conflict do nothing returning id
    """)
    else fail error.conflict("This supplier already has a product of that name.", code: "duplicate")
  Created(added)
}

data Intent is http.Query { is_correction: Bool = false }

// Sizes apply to past deliveries too, so a new crate mustn't be taken for a correction.
fn set_sizes(_: Employee, edit tx: Tx, id: Int, intent: Intent, sizes: Sizes) {
  product = find(edit tx, id)
  if Unit.all.any(unit => product.accepts(unit) and not sizes.converts(unit, product.unit)) {
    fail error.conflict("These sizes leave out a unit that may be in use.", code: "unit_dropped")
  }

  if changes_the_crate(product.sizes, sizes) and not intent.is_correction {
    fail error.conflict(
      "This would change past claims. Add a product for a new crate, or send ?is_correction=true.",
      code: "crate_changed",
    )
  }

  tx.must_change("""
    update product set
      pieces_per_crate = {sizes.pieces_per_crate},
      kilos_per_crate = {sizes.kilos_per_crate},
      average_piece_kilos = {sizes.average_piece_kilos}
    where id = {id}
    """)
}

fn changes_the_crate(before: Sizes, after: Sizes) -> Bool {
  (before.pieces_per_crate is not none and before.pieces_per_crate != after.pieces_per_crate)
    or (before.kilos_per_crate is not none and before.kilos_per_crate != after.kilos_per_crate)
}
