// Whether a replacement that was noted at the door was really free.
import keys
import server/scenarios
import ./bodies { NewProduct, credit_note, invoice, line, melons, problem, refund, replacement }
import ./steps { add, delete, entry, get_reminder, listed_as, standing, with_products }

with scenarios
with Keys, keys.KeyChecks = steps.server_keys()

// Some of five crates are missing on the 2nd, and F-1 bills that day at 18 euros. The replacement
// comes on the 3rd. Returns the problem's id.
fn replace_tomatoes(missing: F64 = 2, replaced: F64 = 2, billed: F64 = 5) -> Int {
  id = add(problem(:missing, missing, of: 5))
  _ = add(invoice("F-1", on: 2, [line(billed, price: 18)]))
  _ = add(replacement(id, replaced, on: 3))
  id
}

fn to_check(id: Int) -> Text { entry(id).json_at("invoices_to_check") }

test "a replacement is unchecked until its day's line has an order" {
  with_products(() => {
    id = replace_tomatoes()
    expect standing(id) == "settled 0.00"

    unordered = add(invoice("F-2", on: 3, [line(7, price: 20)]))
    expect standing(id) == "replacement_unchecked 0.00" and to_check(id) == `["F-2"]`
    expect listed_as("replacement_unchecked").json_at("problems") == "[{entry(id).body}]"
    expect listed_as("settled").json_at("problems") == "[]"
    expect get_reminder().status() == 404

    delete("/invoices/{unordered}")
    ordered = add(invoice("F-2", on: 3, [line(7, price: 20, ordered: 5)]))
    expect standing(id) == "owed 36.00" and to_check(id) == "[]"

    delete("/invoices/{ordered}")
    _ = add(invoice("F-2", on: 3, [line(7, price: 20, ordered: 7)]))
    expect standing(id) == "settled 0.00" and to_check(id) == "[]"
  })
}

test "one line with no order leaves a replacement unchecked, even beside one that has it" {
  with_products(() => {
    id = replace_tomatoes()
    _ = add(invoice("F-2", on: 3, [line(5, price: 20, ordered: 5), line(2, price: 20)]))
    expect standing(id) == "replacement_unchecked 0.00" and to_check(id) == `["F-2"]`
  })
}

test "a replacement on a free line needs no checking" {
  with_products(() => {
    id = replace_tomatoes()
    _ = add(invoice("F-2", on: 3, [line(5, price: 20), line(2, price: 0)]))
    expect standing(id) == "settled 0.00" and to_check(id) == "[]"
  })
}

test "beside an unchecked replacement, the rest is still asked for and credited" {
  with_products(() => {
    id = replace_tomatoes(missing: 3)
    _ = add(invoice("F-2", on: 3, [line(7, price: 20)]))
    expect standing(id) == "owed 18.00" and to_check(id) == `["F-2"]`
    expect get_reminder().json_at("total") == "18.00"

    _ = add(credit_note("AV-1", on: 2, [refund(18)]))
    expect standing(id) == "replacement_unchecked 0.00"
    expect entry(id).json_at("expected") == "18.00" and entry(id).json_at("credited") == "18.00"
  })
}

test "a replacement for goods that were left off needs no checking" {
  with_products(() => {
    id = replace_tomatoes(billed: 3)
    _ = add(invoice("F-2", on: 3, [line(7, price: 20)]))
    expect standing(id) == "settled 0.00" and to_check(id) == "[]"
  })
}

test "each invoice to check is listed once, in the order that they were entered" {
  with_products(() => {
    id = replace_tomatoes(replaced: 1)
    _ = add(replacement(id, 1, on: 4))
    _ = add(invoice("F-9", on: 4, [line(5, price: 20), line(1, price: 20)]))
    _ = add(invoice("F-2", on: 3, [line(6, price: 20)]))
    _ = add(invoice("F-3", on: 3, [line(6, price: 4, unit: :kilo, product: melons)]))
    _ = add(invoice("F-4", on: 5, [line(5, price: 20)]))
    expect standing(id) == "replacement_unchecked 0.00" and to_check(id) == `["F-9","F-2"]`
  })
}

test "a line that isn't by the kilo is never overweight" {
  with_products(() => {
    id = replace_tomatoes(missing: 3, replaced: 3)
    _ = add(invoice("F-2", on: 3, [line(21, price: 20, ordered: 20)]))
    expect standing(id) == "owed 18.00"
  })
}

test "a little overweight isn't claimed as a billed replacement" {
  (refused, weighed, expected) = each<(F64, F64, Str)>(
    (2, 5.3, "settled 0.00"),
    (2, 5.5, "settled 0.00"),
    (2, 5.6, "owed 12.00"),
    (2, 7.2, "owed 40.00"),
    (0.4, 5.1, "settled 0.00"),
    (0.4, 5.2, "owed 4.00"),
    (0.4, 5.4, "owed 8.00"),
  )

  with_products(() => {
    product = add(NewProduct { name: "Bavette", unit: :kilo })
    id = add(problem(:refused, refused, of: 5, on: 2, :kilo, product))
    _ = add(invoice("F-1", on: 2, [line(5, price: 20, unit: :kilo, product: product)]))
    _ = add(replacement(id, refused, on: 3, :kilo))
    _ = add(invoice("F-2", on: 3, [line(weighed, price: 22, ordered: 5, :kilo, product)]))
    expect standing(id) == expected
  })
}
