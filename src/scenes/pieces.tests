// Pieces that are billed by weight.
import keys
import server/scenarios
import ./bodies {
  Line, NewInvoice, NewProduct, Refund, bass, counted, credit_note, invoice, line, problem, refund,
  refused_bass, replacement, weighed,
}
import ./steps {
  add, admin, delete, entry, get_reminder, get_statement, post, standing, verdict, with_bass,
}

with scenarios
with Keys, keys.KeyChecks = steps.server_keys()

fn shown(only: Line, number: Str) -> scenarios.Reply {
  admin().get("/invoices/{add(invoice(number, on: 2, [only]))}")
}

test "a line shows its pieces, and its order is then in pieces unless it says otherwise" {
  with_bass(() => {
    with_pieces = shown(counted(6.6, 5), "F-1")
    expect with_pieces.int_at("lines.0.pieces") == 5
    expect with_pieces.text_at("lines.0.ordered_unit") == "piece"

    in_kilos = Line { ..counted(6.6, 10_000), ordered_unit: :kilo }
    expect shown(in_kilos, "F-2").text_at("lines.0.ordered_unit") == "kilo"
    expect not shown(line(6.6, price: 28, unit: :kilo, product: bass), "F-3").contains("piece")

    note = add(credit_note("AV-1", on: 2, [weighed(0.95, 26.60)]))
    expect admin().get("/credit-notes/{note}").int_at("lines.0.pieces") == 1
  })
}

test "pieces are refused unless they're a whole number for a weight that converts" {
  with_bass(() => {
    for wrong in [
      counted(6, 0),
      counted(6, 2.5),
      counted(6, 10_001),
      Line { ..counted(6, 6), unit: :piece },
      counted(0, 6),
    ] {
      expect post(invoice("F-1", on: 2, [wrong])).status() == 400
      Line { quantity, unit, pieces, .. } = wrong
      credited = Refund { ..refund(28, bass), quantity, unit, pieces }
      expect post(credit_note("AV-1", on: 2, [credited])).status() == 400
    }

    with_no_weight = Refund { ..refund(28, bass), pieces: 1 }
    expect post(credit_note("AV-1", on: 2, [with_no_weight])).status() == 400

    product_id = add(NewProduct { name: "Bavette", unit: :kilo })
    for reply in [
      post(invoice("1", on: 2, [Line { ..counted(6, 4), product_id }])),
      post(invoice("1", on: 2, [Line { ..counted(6, 4), product_id, ordered_unit: :kilo }])),
      post(credit_note("1", on: 2, [Refund { ..weighed(1, 28), product_id }])),
    ] {
      expect reply.status() == 400 and reply.contains("unknown_size")
    }

    for path in ["/invoices", "/credit-notes"] {
      expect admin().get(path).int_at("items.size") == 0
    }
  })
}

// Enters an invoice for the length of the scene.
fn with_invoice(body: NewInvoice, scene: fn()) {
  id = add(body)
  scene()
  delete("/invoices/{id}")
}

test "a piece that a counted line left off isn't claimed" {
  with_bass(() => {
    id = add(refused_bass())
    with_invoice(invoice("F-1", on: 2, [counted(6.6, 5)]), () => {
      expect verdict(id) == "settled 0.00 exact"
      expect entry(id).json_at("matches")
        == `[{"by":"smaller_invoice","document":"F-1","quantity":1.000,"is_estimate":false}]`
    })

    _ = add(invoice("F-1", on: 2, [line(6.6, price: 28, unit: :kilo, product: bass)]))
    expect verdict(id) == "owed 16.80 estimate"
  })
}

test "a line with pieces is judged by its weight if the kitchen noted kilos" {
  with_bass(() => {
    id = add(refused_bass(2, unit: :kilo))
    _ = add(invoice("F-1", on: 2, [counted(6, 4)]))
    expect verdict(id) == "owed 56.00 exact"
  })
}

test "an open piece is claimed at its line's average weight, and only the claim is rounded" {
  with_bass(() => {
    id = add(refused_bass())
    with_invoice(invoice("F-1", on: 2, [counted(6.6, 6)]), () => {
      for sizes in [`{"average_piece_kilos":1.2}`, `{"average_piece_kilos":2}`] {
        expect admin().put("/products/{bass}/sizes", sizes).status() == 204
        expect verdict(id) == "owed 30.80 estimate"
        expect entry(id).json_at("charged.open_quantity") == "1.100"
        expect get_reminder()
          .text_at("text")
          .contains("1 pièce (1,1 kg) à 28,00 € le kg, soit 30,80 €")
      }
    })

    _ = add(invoice("F-1", on: 2, [counted(7, 6)]))
    expect verdict(id) == "owed 32.66 estimate"
    expect entry(id).json_at("charged.open_quantity") == "1.167"
  })
}

test "a counted line billed a replacement only if it has more pieces than were ordered" {
  with_bass(() => {
    id = add(refused_bass())
    _ = add(invoice("F-1", on: 2, [counted(6.6, 6)]))
    _ = add(replacement(id, 1, on: 3, :piece))
    with_invoice(invoice("F-2", on: 3, [counted(6, 4, price: 30, ordered: 4)]), () => {
      expect verdict(id) == "settled 0.00 exact"
    })

    _ = add(invoice("F-2", on: 3, [counted(4.9, 5, price: 30, ordered: 4)]))
    expect verdict(id) == "owed 30.80 estimate"
  })
}

test "a counted line may lump days, and a credit for several problems weighs none of them" {
  with_bass(() => {
    ids = [add(refused_bass()), add(refused_bass(on: 4))]
    with_invoice(invoice("F-1", on: 2, [counted(39, 28, ordered: 30)], until: 6), () => {
      for id in ids { expect verdict(id) == "settled 0.00 exact" }
    })

    _ = add(invoice("F-1", on: 2, [counted(39, 30, ordered: 30)], until: 6))
    for id in ids { expect verdict(id) == "owed 36.40 estimate" }

    _ = add(credit_note("AV-1", on: 2, [weighed(2.4, 67.20, pieces: 2)], until: 6))
    whole = get_statement()
    expect whole.json_at("owed") == "5.60" and whole.json_at("is_estimate") == "true"
  })
}

test "a credit line gives its piece's weight, unless that's under half of the line's average" {
  with_bass(() => {
    id = add(refused_bass())
    _ = add(invoice("F-1", on: 2, [counted(6.6, 6)]))
    for (kilos, amount, expected, outcome) in [
      (0.95, 26.60, "26.60", "settled 0.00 exact"),
      (1.3, 36.40, "36.40", "settled 0.00 exact"),
      (0.95, 23.75, "26.60", "owed 2.85 exact"),
      (0.55, 15.40, "15.40", "settled 0.00 exact"),
      (0.549, 15.37, "30.80", "owed 15.43 estimate"),
      (0.5, 14.00, "30.80", "owed 16.80 estimate"),
    ] {
      note = add(credit_note("AV-1", on: 2, [weighed(kilos, amount)]))
      expect verdict(id) == outcome and entry(id).json_at("expected") == expected
      expect get_statement().json_at("unmatched_credits") == "[]"

      delete("/credit-notes/{note}")
      expect verdict(id) == "owed 30.80 estimate"
    }
  })
}

test "a credit that copies a reminder's rounded weight leaves a cent owed, if it has pieces" {
  (pieces, expected) = each<(F64?, Str)>((1, "owed 0.01 exact"), (none, "settled 0.00 estimate"))
  with_bass(() => {
    id = add(refused_bass())
    _ = add(invoice("F-1", on: 2, [counted(7, 6)]))
    _ = add(credit_note("AV-1", on: 2, [Refund { ..weighed(1.167, 32.66), pieces }]))
    expect verdict(id) == expected
  })
}

test "credit lines' weight is an average until they count all the open pieces" {
  with_bass(() => {
    id = add(refused_bass(2))
    _ = add(invoice("F-1", on: 2, [counted(6.6, 6)]))
    expect verdict(id) == "owed 61.60 estimate"

    _ = add(credit_note("AV-1", on: 2, [weighed(1, 28)]))
    expect verdict(id) == "owed 28.00 estimate" and entry(id).json_at("expected") == "56.00"
    expect get_reminder().text_at("text").contains("2 pièces (2 kg) à 28,00 € le kg, soit 56,00 €")

    _ = add(credit_note("AV-2", on: 2, [weighed(1.25, 35)]))
    expect verdict(id) == "settled 0.00 exact" and entry(id).json_at("expected") == "63.00"
  })
}

test "all of a line's pieces weigh what it says, whatever a credit note does" {
  with_bass(() => {
    id = add(refused_bass(of: 1))
    _ = add(invoice("F-1", on: 2, [counted(1.5, 1)]))
    expect verdict(id) == "owed 42.00 exact"

    _ = add(credit_note("AV-1", on: 2, [weighed(1.2, 33.60)]))
    expect verdict(id) == "owed 8.40 exact"
  })
}

test "a credit line weighs a problem that's entered after it, until its days have another" {
  with_bass(() => {
    _ = add(credit_note("AV-1", on: 2, [weighed(0.95, 26.60)], until: 6))
    _ = add(invoice("F-1", on: 2, [counted(6.6, 6)]))
    id = add(refused_bass())
    expect verdict(id) == "settled 0.00 exact"

    _ = add(problem(:refused, 2, of: 5, on: 4))
    expect verdict(id) == "settled 0.00 exact"

    _ = add(refused_bass(on: 4))
    expect verdict(id) == "owed 4.20 estimate"
  })
}

fn credit_a_fish(on: Int, kilos: F64, amount: F64) {
  _ = add(credit_note("AV-{on}", on, [weighed(kilos, amount)]))
}

test "after a heavy fish is credited, only what's left of its line is claimed" {
  with_bass(() => {
    (first, second) = (add(refused_bass(of: 1)), add(refused_bass(of: 1, on: 4)))
    _ = add(invoice("F-1", on: 2, [counted(2.4, 2, ordered: 2)], until: 6))
    credit_a_fish(on: 2, 1.5, 42)
    expect standing(first) == "settled 0.00" and verdict(second) == "owed 25.20 estimate"
    expect get_reminder().text_at("text").contains("1 pièce (0,9 kg) à 28,00 € le kg, soit 25,20 €")

    credit_a_fish(on: 4, 1.5, 42)
    expect verdict(second) == "settled 0.00 estimate"
    expect [first, second].map(id => entry(id).json_at("expected")) == ["42.00", "25.20"]
    unmatched = get_statement()
    expect unmatched.int_at("unmatched_credits.size") == 1
    expect unmatched.json_at("unmatched_credits.0.amount") == "16.80"
  })
}

test "the fish that no credit weighs share what's left of their line, even an older one" {
  with_bass(() => {
    ids = [2, 4, 6].map(on => add(refused_bass(of: 1, on: on)))
    _ = add(invoice("F-1", on: 2, [counted(3.6, 3, ordered: 3)], until: 6))
    credit_a_fish(on: 4, 1.6, 44.80)
    expect standing(ids[1]) == "settled 0.00"
    for id in [ids[0], ids[2]] { expect verdict(id) == "owed 28.00 estimate" }
  })
}

test "a heavy fish changes no other's weight while their line holds both" {
  with_bass(() => {
    (_, second) = (add(refused_bass(of: 3)), add(refused_bass(of: 3, on: 4)))
    _ = add(invoice("F-1", on: 2, [counted(7.2, 6, ordered: 6)], until: 6))
    credit_a_fish(on: 2, 1.5, 42)
    expect verdict(second) == "owed 33.60 estimate"
  })
}
