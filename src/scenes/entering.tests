// What the server accepts, refuses and lists, as people enter the books.
import keys
import tasks
import server/scenarios { kill, start, wait }
import ../main { with_server }
import ./bodies {
  Line, NewInvoice, NewProblem, NewProduct, NewReplacement, NewSupplier, Period, Refund,
  cheap_refund, credit_note, eggs, full_line, in_january, in_november, invoice, january, line,
  melons, november, one_crate_on_tuesday, problem, refund, replacement, spoiled_tomatoes,
  weeks_credit_note, weeks_invoice,
}
import ./steps {
  add, admin, delete, entry, hire, post, post_as, standing, with_products, with_tomatoes,
}

with scenarios
with Keys, keys.KeyChecks = steps.server_keys()

// ## Suppliers and products

test "a supplier is added once, however its name is typed" {
  with_server(() => {
    _ = add(NewSupplier { name: "Primeurs Émile" })
    expect post(NewSupplier { name: "primeurs émile" }).status() == 409
    expect admin().get("/suppliers").json_at("items") == `[{"id":1,"name":"Primeurs Émile"}]`
  })
}

test "a product belongs to one supplier, and is added once" {
  with_products(() => {
    again = NewProduct { name: "Melons", unit: :piece }
    expect post(NewProduct { ..again, name: "MELONS" }).status() == 409
    expect post(NewProduct { ..again, supplier_id: 9 }).status() == 404
    _ = add(NewProduct { ..again, supplier_id: 2 })
    listed = admin().get("/products?supplier_id=2")
    expect listed.int_at("items.size") == 2
      and listed.int_at("items.0.sizes.pieces_per_crate") == 180
  })
}

test "sizes can be added, but a crate only changes as a correction" {
  with_products(() => {
    path = "/products/1/sizes"
    expect admin().put(path, `{"kilos_per_crate":6,"average_piece_kilos":0.1}`).status() == 204
    expect admin().put(path, `{"kilos_per_crate":6}`).contains("unit_dropped")
    expect admin()
        .put(path, `{"kilos_per_crate":6,"average_piece_kilos":0.1,"pieces_per_crate":9}`)
        .status()
      == 400

    smaller = `{"kilos_per_crate":5,"average_piece_kilos":0.1}`
    expect admin().put(path, smaller).contains("crate_changed")
    expect admin().put("{path}?is_correction=true", smaller).status() == 204
    expect admin().get("/products").json_at("items.0.sizes.kilos_per_crate") == "5.000"
  })
}

// ## Problems and replacements

test "a problem is noted, listed and deleted" {
  with_products(() => {
    chef = hire("ann", "kitchen")
    id = post_as(chef, spoiled_tomatoes).int_at("id")
    expect chef.get("/problems?supplier_id=1").text_at("items.0.ordered_unit") == "crate"
    expect chef.get("/problems?supplier_id=2").int_at("items.size") == 0
    expect chef.delete("/problems/{id}").status() == 204
    expect chef.get("/problems").int_at("items.size") == 0
  })
}

test "problems are listed by pages of up to 100, with the latest day first" {
  with_tomatoes(() => {
    for on in [4, 2, 6] { _ = add(problem(:refused, 1, of: 5, on)) }
    first = admin().get("/problems?limit=2")
    expect first.int_at("items.size") == 2
    expect [0, 1].map(at => first.text_at("items.{at}.day")) == [november(6), november(4)]

    rest = admin().get("/problems?limit=2&after={first.text_at("next").percent_encode()}")
    expect rest.int_at("items.size") == 1 and rest.text_at("items.0.day") == november(2)
    expect not rest.body.contains(`"next"`)

    expect [100, 0, 101].map(n => admin().get("/problems?limit={n}").status()) == [200, 400, 400]
  })
}

test "a problem that can't be right is refused, and isn't saved" {
  with_products(() => {
    for (wrong, reason) in [
      (NewProblem { ..spoiled_tomatoes, quantity: 0 }, "quantity"),
      (NewProblem { ..spoiled_tomatoes, quantity: 5.001 }, "more_than_ordered"),
      (NewProblem { ..spoiled_tomatoes, ordered: 11, ordered_unit: :kilo }, "more_than_ordered"),
      (NewProblem { ..spoiled_tomatoes, unit: :piece }, "unknown_size"),
      (NewProblem { ..spoiled_tomatoes, day: "2027-03-02" }, "bad_day"),
      (NewProblem { ..spoiled_tomatoes, day: "0027-01-04" }, "bad_day"),
    ] {
      reply = post(wrong)
      expect reply.status() == 400 and reply.contains(reason)
    }

    expect admin().get("/problems").int_at("items.size") == 0
  })
}

test "a shortage and a refusal on one day share an order" {
  with_products(() => {
    _ = add(spoiled_tomatoes)
    missing = NewProblem { ..spoiled_tomatoes, kind: :missing }
    expect post(NewProblem { ..missing, ordered: 6 }).contains("orders_differ")
    expect post(NewProblem { ..missing, quantity: 4 }).contains("more_than_ordered")
    _ = add(NewProblem { ..missing, ordered: 30, ordered_unit: :kilo })
  })
}

test "the day changes at midnight in Paris" {
  with_products(() => {
    kill()
    wait(14h + 10m)  // It's now 23:10 in UTC.
    start([])
    _ = add(NewProblem { ..spoiled_tomatoes, day: "2027-03-02" })
  })
}

test "when two cooks note the same problem at once, it counts once" {
  with_products(() => {
    cooks = [hire("ann", "kitchen"), hire("bo", "kitchen")]
    statuses = tasks.map_index(2, i => post_as(cooks[i], spoiled_tomatoes).status())
    expect statuses.sorted() == [201, 409]
  })
}

test "a retry gets the first answer, even if a reply is lost" {
  with_products(() => {
    chef = hire("ann", "kitchen").with_header("idempotency-key", "k")
    _ = simulate(only: [:lost_reply], () => post_as(chef, spoiled_tomatoes))
    expect post_as(chef, spoiled_tomatoes).status() == 201
    expect chef.get("/problems").int_at("items.size") == 1
  })
}

test "a replacement comes after its problem, counts once, and doesn't exceed it" {
  with_products(() => {
    first = one_crate_on_tuesday(add(spoiled_tomatoes))
    expect post(NewReplacement { ..first, day: january(3) }).contains("bad_day")
    id = add(first)
    expect post(first).contains("duplicate")

    rest = NewReplacement { ..first, day: january(6), quantity: 1.5, unit: :crate }
    expect post(rest).contains("more_than_short")
    delete("/replacements/{id}")
    _ = add(rest)
  })
}

test "a note in pieces doesn't let in kilos that can't be right" {
  with_products(() => {
    missing = NewProblem {
      ..problem(:missing, 2, of: 10, unit: :piece, product: melons),
      ordered_unit: :kilo,
    }

    id = add(missing)
    mistyped = NewProblem { ..missing, kind: :refused, quantity: 50, unit: :kilo }
    expect post(mistyped).contains("more_than_ordered")

    _ = add(replacement(id, 1, on: 3, :kilo))
    expect post(replacement(id, 10, on: 4, :piece)).contains("more_than_short")
  })
}

test "notes that only fit one at a time aren't both saved when they come at once" {
  with_products(() => {
    problems = [problem(:refused, 3, of: 5), problem(:missing, 3, of: 5)]
    expect tasks.map_index(2, i => post(problems[i]).status()).sorted() == [201, 400]

    id = admin().get("/problems").int_at("items.0.id")
    replacements = [3, 4].map(on => replacement(id, 12, on, :kilo))
    expect tasks.map_index(2, i => post(replacements[i]).status()).sorted() == [201, 400]
  })
}

// ## Invoices and credit notes

test "a bookkeeper enters and deletes an invoice, and the kitchen can only read it" {
  with_products(() => {
    (chef, bookkeeper) = (hire("ann", "kitchen"), hire("bo", "bookkeeper"))
    expect post_as(chef, weeks_invoice()).status() == 403
    path = "/invoices/{post_as(bookkeeper, weeks_invoice()).int_at("id")}"
    expect chef.get(path).json_at("lines.0.unit_price") == "3.5000"
    expect chef.get("/invoices?supplier_id=1").text_at("items.0.number") == "F-101"
    expect chef.delete(path).status() == 403
    expect bookkeeper.delete(path).status() == 204
    expect chef.get(path).status() == 404
  })
}

test "an invoice with a mistake isn't saved" {
  with_products(() => {
    for (wrong, status) in [
      (Line { ..full_line, product_id: eggs }, 404),
      (Line { ..full_line, unit: :piece }, 400),
      (Line { ..full_line, ordered: 9, ordered_unit: :piece }, 400),
      (Line { ..full_line, unit_price: -3.5 }, 400),
      (Line { ..full_line, days: in_january(4, 9) }, 400),
    ] {
      expect post(weeks_invoice(wrong)).status() == status
    }

    for days in [in_january(4, 3), Period { first: january(4), last: "2027-04-01" }] {
      expect post(NewInvoice { ..weeks_invoice(), days }).status() == 400
    }

    expect admin().get("/invoices").int_at("items.size") == 0
  })
}

test "an invoice that's entered twice at once counts once" {
  with_products(() => {
    numbers = ["F-101", "f-101"]
    statuses = tasks.map_index(2, i => post(weeks_invoice(number: numbers[i])).status())
    expect statuses.sorted() == [201, 409]
  })
}

test "a bookkeeper enters and deletes a credit note, and the kitchen can only read it" {
  with_products(() => {
    (chef, bookkeeper) = (hire("ann", "kitchen"), hire("bo", "bookkeeper"))
    expect post_as(chef, weeks_credit_note()).status() == 403
    path = "/credit-notes/{post_as(bookkeeper, weeks_credit_note()).int_at("id")}"
    expect chef.get(path).text_at("lines.0.days.last") == "2027-01-08"
    expect chef.get("/credit-notes?supplier_id=1").text_at("items.0.number") == "AV-7"
    expect chef.delete(path).status() == 403
    expect bookkeeper.delete(path).status() == 204
    expect chef.get(path).status() == 404
  })
}

test "a credit note with a mistake isn't saved" {
  with_products(() => {
    for (wrong, status) in [
      (Refund { ..cheap_refund, product_id: eggs }, 404),
      (Refund { ..cheap_refund, product_id: none }, 400),
      (Refund { ..cheap_refund, unit: none }, 400),
      (Refund { ..cheap_refund, unit: :piece }, 400),
      (Refund { ..cheap_refund, amount: -36 }, 400),
      (Refund { ..cheap_refund, amount: 36.001 }, 400),
      (Refund { ..cheap_refund, days: in_january(3, 4) }, 400),
    ] {
      expect post(weeks_credit_note(wrong)).status() == status
    }

    expect admin().get("/credit-notes").int_at("items.size") == 0
  })
}

test "a credit note that's entered twice at once counts once" {
  with_products(() => {
    statuses = tasks.map_index(2, _ => post(weeks_credit_note()).status())
    expect statuses.sorted() == [201, 409]
  })
}

test "a credit note doesn't count again because its number was pasted" {
  with_products(() => {
    _ = add(weeks_credit_note(number: "AV 2027-7"))
    for pasted in ["AV\u{a0}2027-7", "AV  2027-7", "AV 2027\u{2011}7", "AV 2027-7\u{200b}"] {
      expect post(weeks_credit_note(number: pasted)).status() == 400
    }
  })
}

test "an invoice may have no lines, but a credit note needs one, and may have an invoice's number" {
  with_tomatoes(() => {
    id = add(problem(:refused, 2, of: 5))
    _ = add(invoice("F-1", on: 2, []))
    expect standing(id) == "settled 0.00" and entry(id).text_at("matches.0.by") == "smaller_invoice"

    expect post(credit_note("AV-1", on: 2, [])).status() == 400
    _ = add(credit_note("F-1", on: 2, [refund(18)]))
  })
}

test "a paper has at most 500 lines" {
  (count, status) = each((500, 201), (501, 400))
  with_tomatoes(() => {
    expect post(invoice("F-1", on: 2, List.filled(count, line(5, price: 18)))).status() == status
    expect post(credit_note("AV-1", on: 2, List.filled(count, refund(18)))).status() == status
  })
}

test "an invoice's line is checked for its product first, and a credit note's for its days" {
  with_products(() => {
    days = in_november(3, 3)
    billed = Line { ..line(5, price: 18, product: eggs), days }
    expect post(invoice("F-1", on: 2, [billed])).status() == 404

    reply = post(credit_note("AV-1", on: 2, [Refund { ..refund(18, eggs), days }]))
    expect reply.status() == 400 and reply.contains("bad_day")
  })
}
