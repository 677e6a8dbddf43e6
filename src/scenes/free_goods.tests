// What the goods on a free line make up for.
import keys
import server/scenarios
import ../books { ProblemKind }
import ./bodies {
  bass, counted, credit_note, invoice, line, problem, refund, refused_bass, replacement,
}
import ./steps {
  add, add_billed, admin, entry, get_reminder, get_statement, standing, verdict, with_bass,
  with_products, with_tomatoes, write_off,
}

with scenarios
with Keys, keys.KeyChecks = steps.server_keys()

test "free crates that were the day's whole order replace nothing if they were refused" {
  (kind, quantity, ordered, noted, expected) = each<(ProblemKind, F64, F64, F64, Str)>(
    (:refused, 2, 2, 0, "owed 36.00 exact"),
    (:refused, 1, 2, 0, "owed 18.00 exact"),
    (:refused, 1, 2, 1, "owed 18.00 exact"),
    (:refused, 2, 2, 2, "settled 0.00 exact"),
    (:refused, 2, 5, 0, "settled 0.00 exact"),
    (:missing, 2, 2, 0, "settled 0.00 exact"),
  )

  with_products(() => {
    first = add_billed(problem(:refused, 2, of: 5))
    second = add(problem(kind, quantity, ordered, on: 3))
    if noted > 0 { _ = add(replacement(first, noted, on: 3)) }
    _ = add(invoice("F-3", on: 3, [line(2, price: 0)]))
    expect verdict(first) == expected and verdict(second) == "settled 0.00 exact"
  })
}

test "after free goods are refused, a later replacement only counts for the problem that it's on" {
  (is_on_the_first, expected) = each((false, "owed 36.00"), (true, "settled 0.00"))
  with_tomatoes(() => {
    first = add_billed(problem(:refused, 2, of: 5))
    second = add(problem(:refused, 2, of: 2, on: 3))
    _ = add(invoice("F-3", on: 3, [line(2, price: 0)]))
    _ = add(replacement(if is_on_the_first { first } else { second }, 2, on: 4))
    expect standing(first) == expected and standing(second) == "settled 0.00"
  })
}

// A crate is refused on the 2nd and billed, another on the 4th, and one comes free on the 5th.
fn with_a_free_crate(scene: fn(Int, Int)) {
  with_products(() => {
    (first, second) =
      (add_billed(problem(:refused, 1, of: 5)), add(problem(:refused, 1, of: 5, on: 4)))
    _ = add(invoice("F-5", on: 5, [line(1, price: 0)]))
    scene(first, second)
  })
}

fn bill_the_4th_and_5th(crates: F64, ordered: F64? = none) {
  _ = add(invoice("F-4", on: 4, [line(crates, price: 18, ordered)], until: 5))
}

test "a problem that lacks a paper leaves a free crate to one that would be owed" {
  status = each("awaiting_invoice", "needs_ordered_total", "settled", "billed_twice")
  with_a_free_crate((first, second) => {
    match status {
      "needs_ordered_total" => bill_the_4th_and_5th(9)
      "settled" => bill_the_4th_and_5th(9, ordered: 10)
      "billed_twice" => for crates in [5.0, 1.0] {
        _ = add(invoice("F-4/{crates}", on: 4, [line(crates, price: 18)]))
      }
      else => {}
    }

    expect standing(first) == "settled 0.00" and standing(second) == "{status} 0.00"
    expect entry(first).text_at("matches.0.document") == "F-5"
    expect get_reminder().status() == 404
  })
}

test "a free crate goes to the newest problem once that one stops waiting" {
  with_a_free_crate((first, second) => {
    bill_the_4th_and_5th(10, ordered: 10)
    expect standing(first) == "owed 18.00" and standing(second) == "settled 0.00"
  })
}

test "a problem that waits gets a free crate if the older one was credited or written off" {
  is_credited = each(true, false)
  with_products(() => {
    (first, second) =
      (add_billed(problem(:refused, 1, of: 5)), add(problem(:refused, 1, of: 5, on: 4)))
    bill_the_4th_and_5th(9)
    if is_credited { _ = add(credit_note("AV-1", on: 2, [refund(18)])) } else { write_off(first) }

    _ = add(invoice("F-5", on: 5, [line(1, price: 0)]))
    expect standing(first) == if is_credited { "settled 0.00" } else { "written_off 0.00" }
    expect standing(second) == "settled 0.00"
    expect get_statement().json_at("unmatched_credits") == "[]"
  })
}

test "against kilos, a free line counts for its own weight, whatever its pieces" {
  (kilos, noted, expected) = each<(F64, F64, Str)>(
    (2, 0, "settled 0.00 exact"),
    (2, 2, "settled 0.00 exact"),
    (1, 0, "owed 28.00 exact"),
  )

  with_bass(() => {
    id = add(refused_bass(2, unit: :kilo))
    _ = add(invoice("F-2", on: 2, [line(6, price: 28, unit: :kilo, product: bass)]))
    _ = add(invoice("F-3", on: 3, [counted(kilos, 1, price: 0)]))
    if noted > 0 { _ = add(replacement(id, noted, on: 3, :kilo)) }
    for sizes in [`{"average_piece_kilos":1.2}`, `{"average_piece_kilos":3}`] {
      expect admin().put("/products/{bass}/sizes", sizes).status() == 204
      expect verdict(id) == expected
    }
  })
}

test "against pieces, a free line counts for its pieces, whatever its weight" {
  with_bass(() => {
    id = add(refused_bass())
    _ = add(invoice("F-2", on: 2, [counted(6.6, 6)]))
    _ = add(invoice("F-3", on: 3, [counted(0.9, 1, price: 0)]))
    expect verdict(id) == "settled 0.00 exact"
  })
}
