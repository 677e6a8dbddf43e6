// What becomes of a claim as its papers come, up to its write-off or its reminder.
import keys
import tasks
import server/scenarios
import ./bodies {
  Line, NewCreditNote, NewInvoice, NewProblem, NewProduct, NewReplacement, Refund, cheap_refund,
  credit_note, eggs, full_line, in_january, invoice, january, line, melons, november,
  one_crate_on_tuesday, problem, refund, replacement, spoiled_tomatoes, weeks_credit_note,
  weeks_invoice,
}
import ./steps {
  add, add_billed, admin, delete, entry, get_reminder, get_statement, hire, listed_as, post_as,
  standing, with_products, with_tomatoes, write_off,
}

with scenarios
with Keys, keys.KeyChecks = steps.server_keys()

// ## Statements

test "a promise is followed from the back door until it's been credited in full" {
  with_products(() => {
    id = add(spoiled_tomatoes)
    expect standing(id) == "awaiting_invoice 0.00"

    _ = add(weeks_invoice())
    cheaper = Line { ..full_line, days: in_january(14, 14), unit_price: 3 }
    _ = add(NewInvoice { number: "F-102", days: in_january(14, 18), lines: [cheaper] })
    expect standing(id) == "owed 42.00"
    expect entry(id).json_at("charged")
      == `{"invoice":"F-101","unit_price":3.5000,"unit":"kilo","open_quantity":12.000}`

    first_credit = add(weeks_credit_note())
    expect standing(id) == "owed 6.00"
    expect entry(id).json_at("matches")
      == `[{"by":"credit","document":"AV-7","amount":36.00,"is_estimate":false}]`

    _ = add(weeks_credit_note(Refund { ..cheap_refund, amount: 10 }, "AV-8"))
    expect standing(id) == "settled 0.00"
    expect get_statement().json_at("unmatched_credits.0.amount") == "4.00"

    delete("/credit-notes/{first_credit}")
    expect standing(id) == "owed 32.00"
  })
}

test "a promise may be met by a smaller invoice and a replacement together" {
  with_products(() => {
    id = add(spoiled_tomatoes)
    _ = add(one_crate_on_tuesday(id))
    _ = add(weeks_invoice(Line { ..full_line, quantity: 24 }))
    expect standing(id) == "settled 0.00"
    expect entry(id).json_at("matches.0")
      == `{"by":"smaller_invoice","document":"F-101","quantity":1.000,"is_estimate":false}`
    expect entry(id).json_at("matches.1")
      == `{"by":"free_replacement","replacement_id":1,"quantity":1.000,"is_estimate":false}`
  })
}

test "a line on a day with no problem can show a free or a billed replacement" {
  with_products(() => {
    id = add(spoiled_tomatoes)
    _ = add(weeks_invoice())
    friday = NewInvoice { number: "F-102", days: in_january(8, 8), lines: [line(1, price: 0)] }
    free = add(friday)
    expect standing(id) == "owed 21.00"
    expect entry(id).text_at("matches.0.document") == "F-102"

    delete("/invoices/{free}")
    _ = add(NewReplacement { ..one_crate_on_tuesday(id), day: january(8) })
    _ = add(NewInvoice { ..friday, lines: [line(1, price: 25, ordered: 0)] })
    expect standing(id) == "owed 42.00"
  })
}

test "a line that lumps days waits for its ordered total" {
  with_products(() => {
    id = add(spoiled_tomatoes)
    lumped = Line { ..full_line, days: in_january(4, 8), quantity: 54 }
    first_try = add(weeks_invoice(lumped))
    expect standing(id) == "needs_ordered_total 0.00"

    second = add(weeks_invoice(number: "F-100"))
    expect standing(id) == "billed_twice 0.00"

    for invoice in [first_try, second] { delete("/invoices/{invoice}") }
    _ = add(weeks_invoice(Line { ..lumped, ordered: 10, ordered_unit: :crate }))
    expect standing(id) == "owed 21.00"
  })
}

test "a replacement that's billed on a second line doesn't settle its problem" {
  with_products(() => {
    id = add(spoiled_tomatoes)
    _ = add(NewReplacement { problem_id: id, day: january(4), quantity: 2, unit: :crate })
    _ = add(weeks_invoice())
    expect standing(id) == "settled 0.00"

    _ = add(weeks_invoice(Line { ..full_line, quantity: 12 }, "F-102"))
    expect standing(id) == "billed_twice 0.00"
  })
}

// Three of ten melons are missing on Monday, and billed by weight at 4 euros a kilo. Returns the
// problem's id.
fn miss_three_melons() -> Int {
  _ = add(
    weeks_invoice(Line { ..full_line, product_id: melons, quantity: 12, unit_price: 4 }, "F-200")
  )
  add(NewProblem {
    ..bodies.problem(:missing, 3, of: 10, unit: :piece, product: melons),
    day: january(4),
  })
}

fn lump_sum(amount: F64, number: Str = "AV-7") -> NewCreditNote {
  weeks_credit_note(refund(amount, product: none), number)
}

test "a statement marks estimates, and keeps suppliers apart" {
  with_products(() => {
    id = miss_three_melons()
    _ = add(NewProblem { ..spoiled_tomatoes, day: january(20) })
    for supplier_id in [1, 2] { _ = add(NewCreditNote { ..lump_sum(4), supplier_id }) }
    expect standing(id) == "owed 10.40"
    expect entry(id).json_at("matches.0.is_estimate") == "true"

    whole = get_statement()
    expect whole.json_at("owed") == "10.40" and whole.json_at("is_estimate") == "true"
    expect whole.int_at("problems.size") == 2 and whole.int_at("unmatched_credits.size") == 0
    expect listed_as("owed").int_at("problems.size") == 1
    expect admin().get("/suppliers/2/statement").json_at("unmatched_credits.0.amount") == "4.00"
    expect admin().get("/suppliers/3/statement").status() == 404
  })
}

test "a statement for one status lists only those problems, but still has all that's owed" {
  with_tomatoes(() => {
    _ = add_billed(problem(:refused, 2, of: 5))
    _ = add(problem(:refused, 1, of: 5, on: 4))
    _ = add(invoice("F-4", on: 4, [line(4, price: 18)]))

    settled = listed_as("settled")
    expect settled.int_at("problems.size") == 1 and settled.text_at("problems.0.day") == november(4)
    expect settled.json_at("owed") == "36.00"
    expect listed_as("paid").status() == 400
  })
}

test "a whole order that's refused is claimed as it was noted, even if it was billed heavier" {
  with_tomatoes(() => {
    product = add(NewProduct { name: "Bavette", unit: :kilo })
    id = add(problem(:refused, 5, of: 5, on: 2, :kilo, product))
    _ = add(invoice("F-1", on: 2, [line(5.4, price: 30, unit: :kilo, product: product)]))
    expect standing(id) == "owed 150.00"

    _ = add(credit_note("AV-1", on: 2, [refund(162, product)]))
    expect standing(id) == "settled 0.00"
    expect get_statement().int_at("unmatched_credits.size") == 1
    expect get_statement().json_at("unmatched_credits.0.amount") == "12.00"
  })
}

// ## Write-offs

test "a bookkeeper writes off the rest of a claim, which keeps its credit" {
  with_products(() => {
    id = add(spoiled_tomatoes)
    _ = add(weeks_invoice())
    _ = add(weeks_credit_note())
    (path, bookkeeper) = ("/problems/{id}/write-off", hire("bo", "bookkeeper"))
    expect hire("ann", "kitchen").put(path, "").status() == 403
    expect bookkeeper.put(path, "").status() == 204
    expect standing(id) == "written_off 0.00" and entry(id).json_at("credited") == "36.00"
    expect bookkeeper.delete(path).status() == 204
    expect standing(id) == "owed 6.00"
  })
}

test "a write-off keeps its credit through a repeat, a race and a corrected credit note" {
  with_products(() => {
    (given_up, other) = (add(spoiled_tomatoes), miss_three_melons())
    _ = add(weeks_invoice())
    note = add(lump_sum(36))
    path = "/problems/{given_up}/write-off"
    expect tasks.map_index(2, _ => admin().put(path, "").status()) == [204, 204]

    delete("/credit-notes/{note}")
    write_off(given_up)
    _ = add(lump_sum(37))
    expect standing(other) == "owed 13.40"

    delete(path)
    expect standing(given_up) == "owed 5.00" and standing(other) == "owed 14.40"
    expect admin().put("/problems/99/write-off", "").status() == 404
  })
}

test "the credit that answers a reminder isn't taken by a problem that was written off" {
  with_products(() => {
    (given_up, other) = (add(spoiled_tomatoes), miss_three_melons())
    _ = add(weeks_invoice())
    _ = add(lump_sum(36))
    write_off(given_up)
    expect get_reminder().json_at("total") == "14.40"

    _ = add(lump_sum(12, "AV-8"))
    expect standing(other) == "owed 2.40"
    expect entry(given_up).json_at("credited") == "36.00"

    // It still gets what nothing else can use.
    _ = add(lump_sum(3, "AV-9"))
    expect standing(other) == "settled 0.00"
    expect entry(given_up).json_at("credited") == "36.60"
  })
}

test "the kitchen can delete a problem, which takes its replacement and its write-off with it" {
  with_tomatoes(() => {
    refusal = problem(:refused, 2, of: 5)
    id = add_billed(refusal)
    brought = add(replacement(id, 1, on: 3))
    write_off(id)
    expect standing(id) == "written_off 0.00"

    chef = hire("ann", "kitchen")
    expect chef.delete("/problems/{id}").status() == 204
    expect chef.delete("/replacements/{brought}").status() == 404
    expect standing(post_as(chef, refusal).int_at("id")) == "owed 36.00"
  })
}

// ## Reminders

test "a reminder asks for what's still owed, and marks its estimates" {
  with_products(() => {
    id = add(NewProblem { ..spoiled_tomatoes, note: "Livreur désagréable" })
    _ = add(one_crate_on_tuesday(id))
    _ = add(weeks_invoice())
    _ = add(weeks_credit_note(Refund { ..cheap_refund, quantity: 6, amount: 18 }))
    _ = miss_three_melons()
    _ = add(NewProblem { ..spoiled_tomatoes, day: january(5) })   // It wasn't billed.
    _ = add(NewProblem { ..spoiled_tomatoes, day: january(20) })  // It has no invoice yet.

    reply = get_reminder()
    expect reply.json_at("total") == "17.40" and reply.json_at("problem_ids") == "[1,2]"
    expect reply.text_at("subject") == "Avoirs en attente : 17,40 € HT (estimation)"
    expect reply.text_at("text").split_text("\n\n").list()[2..].join("\n\n") == """
      - Livraison du 04/01/2027, Tomates : refus de 2 caisses
        Facture F-101 : 1 caisse (6 kg) à 3,50 € le kg, soit 21,00 €
        Le reste a été remplacé ou n'a pas été facturé
        Avoir AV-7 déjà reçu : 18,00 €
        Reste dû : 3,00 €

      - Livraison du 04/01/2027, Melons : manque de 3 pièces
        Facture F-200 : 3 pièces (3,6 kg) à 4,00 € le kg, soit 14,40 €
        Reste dû : 14,40 € (estimation)

      Merci de nous adresser un avoir de 17,40 € HT (estimation).

      Les estimations reposent sur un poids moyen par pièce.

      Cordialement,
      """
  })
}

test "each supplier that owes something gets its own reminder" {
  with_products(() => {
    id = add(spoiled_tomatoes)
    _ = add(NewProblem { ..spoiled_tomatoes, product_id: eggs })
    expect admin().get("/reminders").json_at("items") == "[]"

    _ = add(weeks_invoice())
    all_eggs = Line {
      ..full_line,
      product_id: eggs,
      quantity: 900,
      unit: :piece,
      unit_price: 0.235,
    }

    _ = add(NewInvoice { ..weeks_invoice(all_eggs), supplier_id: 2 })
    all = admin().get("/reminders")
    expect all.json_at("items.0.total") == "42.00" and all.json_at("items.1.total") == "84.60"
    expect not all.contains("estimation")

    write_off(id)
    expect admin().get("/reminders").text_at("items.0.supplier.name") == "Ferme du Vexin"
    expect get_reminder().contains("nothing_owed")
  })
}
