// A reminder's short text.
import keys
import server/scenarios
import ./bodies { NewProduct, counted, credit_note, invoice, problem, refund, refused_bass }
import ./steps { add, add_billed, admin, get_reminder, with_bass, with_supplier, write_off }

with scenarios
with Keys, keys.KeyChecks = steps.server_keys()

fn add_product(name: Str) -> Int { add(NewProduct { name }) }

// One crate is owed.
fn owe(product: Int, price: F64, on: Int = 2) {
  _ = add_billed(problem(:missing, 1, of: 5, on, :crate, product), price)
}

// Both routes have to give the same one.
fn short_text() -> Text {
  text = get_reminder().text_at("short_text")
  expect admin().get("/reminders").text_at("items.0.short_text") == text
  text
}

test "a reminder has a short text beside its long one" {
  with_supplier(() => {
    owe(add_product("Tomates"), 18)
    expect short_text()
      == "Bonjour, avoirs en attente : Tomates 18,00 €. Total : 18,00 € HT. Merci."
    expect get_reminder().text_at("subject") == "Avoirs en attente : 18,00 € HT"
    expect get_reminder()
      .text_at("text")
      .ends_with(
        "Reste dû : 18,00 €\n\nMerci de nous adresser un avoir de 18,00 € HT.\n\nCordialement,"
      )
  })
}

test "a short text adds up what's still owed on each product, and puts the largest first" {
  with_supplier(() => {
    (ceps, tomatoes) = (add_product("Cèpes"), add_product("Tomates"))
    owe(ceps, 30)
    owe(tomatoes, 18)
    owe(tomatoes, 20, on: 4)
    expect short_text()
      == "Bonjour, avoirs en attente : Tomates 38,00 €, Cèpes 30,00 €. Total : 68,00 € HT. Merci."

    _ = add(credit_note("AV-1", on: 2, [refund(10, tomatoes)]))
    expect short_text()
      == "Bonjour, avoirs en attente : Cèpes 30,00 €, Tomates 28,00 €. Total : 58,00 € HT. Merci."

    _ = add(credit_note("AV-2", on: 2, [refund(30, ceps)]))
    expect short_text()
      == "Bonjour, avoirs en attente : Tomates 28,00 €. Total : 28,00 € HT. Merci."
  })
}

test "on a tie, the product that was entered first comes first, whenever its problem was" {
  with_supplier(() => {
    (tomatoes, ceps) = (add_product("Tomates"), add_product("Cèpes"))
    owe(ceps, 18)
    owe(tomatoes, 18, on: each(2, 4))
    expect short_text()
      == "Bonjour, avoirs en attente : Tomates 18,00 €, Cèpes 18,00 €. Total : 36,00 € HT. Merci."
  })
}

test "a short text leaves out what's written off or has no invoice yet" {
  with_supplier(() => {
    tomatoes = add_product("Tomates")
    owe(tomatoes, 18)
    owe(add_product("Cèpes"), 30)
    write_off(2)
    _ = add(problem(:missing, 1, of: 5, on: 9, :crate, tomatoes))
    expect short_text()
      == "Bonjour, avoirs en attente : Tomates 18,00 €. Total : 18,00 € HT. Merci."
  })
}

fn short_text_of_four(last: Str) -> Text {
  owe(add_product("Tomates cœur de bœuf"), 40)
  owe(add_product("Pommes de terre grenaille"), 30)
  owe(add_product("Échalotes"), 20)
  owe(add_product(last), 10)
  short_text()
}

test "a short text may have just 160 characters" {
  with_supplier(() => {
    text = short_text_of_four(last: "Courgettes")
    expect text.char_count() == 160
    expect text
      == "Bonjour, avoirs en attente : Tomates cœur de bœuf 40,00 €, Pommes de terre grenaille"
        + " 30,00 €, Échalotes 20,00 €, Courgettes 10,00 €. Total : 100,00 € HT. Merci."
  })
}

test "a short text that would have 161 characters gathers its last items" {
  with_supplier(() => {
    expect short_text_of_four(last: "Topinambour")
      == "Bonjour, avoirs en attente : Tomates cœur de bœuf 40,00 €, Pommes de terre grenaille"
        + " 30,00 €, 2 autres produits 30,00 €. Total : 100,00 € HT. Merci."
  })
}

test "a name that doesn't fit isn't cut, and no smaller item is kept in its place" {
  (garlic, rest) = each<(F64?, Str)>(
    (none, "1 produit 40,00 €. Total : 40,00 € HT. Merci."),
    (5, "2 produits 45,00 €. Total : 45,00 € HT. Merci."),
    (50, "Ail 50,00 €, 1 autre produit 40,00 €. Total : 90,00 € HT. Merci."),
  )
  with_supplier(() => {
    owe(add_product("a".repeat(100)), 40)
    if garlic is some(price) { owe(add_product("Ail"), price) }
    expect short_text() == "Bonjour, avoirs en attente : {rest}"
  })
}

test "a short text marks a product and its total while part of what they ask for is an estimate" {
  with_bass(() => {
    owe(bodies.tomatoes, 18)
    _ = add(refused_bass(of: 1, on: 4))
    _ = add(invoice("F-4", on: 4, [counted(1.5, 1)]))
    estimated = add(refused_bass())
    _ = add(invoice("F-2", on: 2, [counted(6.6, 6)]))
    expect short_text()
      == "Bonjour, avoirs en attente : Bar 72,80 € (estimation), Tomates 18,00 €."
        + " Total : 90,80 € HT (estimation). Merci."

    write_off(estimated)
    expect short_text()
      == "Bonjour, avoirs en attente : Bar 42,00 €, Tomates 18,00 €. Total : 60,00 € HT. Merci."
  })
}
