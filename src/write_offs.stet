// The routes for giving up the rest of a claim.
import server/db { Tx }
import server/http
import server/verbs { Verbs }
import ./access { Bookkeeper }
import ./money { Euros }
import ./reports

pub fn add_routes(edit router: http.Router<Text>) {
  // Matching can take too long for a transaction, so it comes first. A credit note that's entered
  // in between counts as coming after the write-off.
  router.change_after("PUT /problems/:id/write-off", look_up, write_off)
  router.change("DELETE /problems/:id/write-off", undo_write_off)
}

data WriteOff { id: Int, expected: Euros?, credited: Euros }

fn look_up(_: Bookkeeper, take _key: http.CallKey, request: http.Request, id: Int) -> WriteOff {
  entry = reports.entry_of(request, id)
  WriteOff { id, expected: entry.expected, credited: entry.credited }
}

// A repeat keeps the first figures.
fn write_off(_: Bookkeeper, edit tx: Tx, new: WriteOff) {
  tx.must_change("""
    update problem set
      is_written_off = true,
      expected_at_write_off = case
        when credited_at_write_off is null then {new.expected} else expected_at_write_off end,
      credited_at_write_off = coalesce(credited_at_write_off, {new.credited})
    where id = {new.id}
    """)
}

fn undo_write_off(_: Bookkeeper, edit tx: Tx, id: Int) {
  tx.must_change("""
    update problem
    set is_written_off = false, expected_at_write_off = null, credited_at_write_off = null
    where id = {id}
    """)
}
