// The routes for suppliers.
import error
import json { Json }
import sql { Row }
import server/db { Page, Tx }
import server/http { Created }
import server/verbs { Verbs }
import ./access { Employee }
import ./api { Added, Name, Paging }

pub fn add_routes(edit router: http.Router<Text>) {
  router.read("GET /suppliers", list_suppliers)
  router.change("POST /suppliers", add_supplier)
}

pub data Supplier is Json, Row { id: Int, name: Text }

pub fn find(edit tx: Tx, id: Int) -> Supplier {
  tx.one<Supplier>("select id, name from supplier where id = {id}")
    else fail error.not_found("There's no supplier {id}.")
}

fn list_suppliers(_: Employee, paging: Paging) -> Page<Supplier> {
  rows: sql.Rows<Supplier> = "select id, name from supplier"
  db.page<Supplier>(rows, "id", paging.page())
}

data NewSupplier is Json { name: Name }

fn add_supplier(_: Employee, edit tx: Tx, new: NewSupplier) -> Created<Added> {
  added = tx.execute_one<Added>("""
    insert into supplier (name, name_key) values ({new.name}, {api.key_of(new.name)})
    on conflict do nothing returning id
    """)
    else fail error.conflict("There's already a supplier of that name.", code: "duplicate")
  Created(added)
}
