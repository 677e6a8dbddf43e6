// What invoices and credit notes have in common.
import error
import sql { Row }
import server/db { Tx }
import ./api

pub type Kind = invoice | credit_note

fn Kind.table(self) -> sql.Fragment<Kind> {
  match self {
    :invoice => "invoice"
    :credit_note => "credit_note"
  }
}

// A paper, with the key that keeps it from being entered again.
data Keyed is Row { id: Int, supplier_id: Int, number: Text, number_key: Text }

// Older books may have a paper twice, with another dash or apostrophe, and the migrations could
// only give their key to one of the two. If that one is deleted, the other takes the key over, or
// the paper could be entered a second time again.
pub fn delete(edit tx: Tx, kind: Kind, id: Int) {
  papers = kind.table()
  gone = error.found(tx.execute_one<Keyed>("delete from {papers} where id = {id} returning *"))
  others = tx.all<Keyed>("select * from {papers} where supplier_id = {gone.supplier_id}")
  twin = others.first_where(each => api.key_of(each.number) == gone.number_key) else return
  tx.must_change("update {papers} set number_key = {gone.number_key} where id = {twin.id}")
}
