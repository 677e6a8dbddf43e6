// These read the reminder's text, as the supplier would.
import random { Rng }
import ./books { Books, CreditLine, CreditNote, InvoiceLine, Problem, Product }
import ./calendar { Days }
import ./random_books { Draw }
import ./matching
import ./money { Credit }
import ./samples
import ./settlement { Settlement }
import ./units { Sizes }

const supplier = Supplier { id: 1, name: "Primeurs Émile" }

// Reads the sum of euros that follows these words.
fn amount_after(words: Str, text: Str) -> Euros {
  (_, rest) = text.cut_text(words)
  (number, _) = (rest else panic("the words are there")).cut_text(" €")
  Euros.read(number.replace(",", ".")) else panic("it's a number")
}

test "a reminder's text asks for just what's still owed, and marks each estimate" (draw: Draw) {
  books = random_books.of_supplier(draw.books(), 1)
  owed = matching.match_up(books).findings.filter(each => {
    (each.unpaid() else 0) > 0 and not each.settlement.problem.is_written_off
  })

  prepared = prepare(supplier, statement.of(books))
  expect (prepared is none) == owed.is_empty()
  Reminder { subject, text, .. } = prepared else return

  paragraphs = text.split_text("\n\n").list()
  items = paragraphs.filter(each => each.starts_with("- "))
  expect items.size == owed.size
  for at, finding in owed {
    Settlement { problem, sizes, line: its_line, .. } = finding.settlement
    line = its_line else panic("what's owed has a line")
    product = books.products.first_where(each => each.id == problem.product_id) else never
    fault = if problem.kind == :missing { "manque" } else { "refus" }
    lines = items[at].lines()
    expect lines[0].starts_with(
      "- Livraison du {Int(problem.day.day).zero_pad(2)}/01/2027, {product.name} : {fault} de "
    )
    open = measure(sizes.quantity(finding.settlement.open(), problem.unit), problem.unit)
    expect lines[1].starts_with("  Facture F-{line.invoice_id} : {open}")
    expect lines[1].contains(
      measure(sizes.quantity(finding.settlement.open(), line.unit), line.unit)
    )
    expect lines[1].contains(" à {unit_price(line.unit_price)} {per(line.unit)}, ")

    // The supplier can check the sum from the item alone.
    received =
      lines.filter(each => each.starts_with("  Avoir ")).sum(each => amount_after("reçu : ", each))
    asked = amount_after("Reste dû : ", items[at])
    expect asked == finding.unpaid() and asked == amount_after("soit ", lines[1]) - received
    expect items[at].ends_with(if finding.is_estimate { " € (estimation)" } else { " €" })
  }

  total = items.sum(each => amount_after("Reste dû : ", each))
  request = paragraphs[2 + items.size]
  expect amount_after("un avoir de ", request) == total and amount_after(" : ", subject) == total

  has_estimate = owed.any(each => each.is_estimate)
  expect subject.ends_with("(estimation)") == has_estimate
  expect request.ends_with("(estimation).") == has_estimate
  expect text.contains("poids moyen") == has_estimate
}

// ## The short text

test "a short text's items add up to the reminder's total, and mark each estimate" (draw: Draw) {
  account = statement.of(random_books.of_supplier(draw.any_books(), 1))
  reminder = prepare(supplier, account) else return
  (list, ending) =
    reminder.short_text.trim_prefix("Bonjour, avoirs en attente : ").cut_text(". Total")
  expect ending == "{reminder.subject.trim_prefix("Avoirs en attente")}. Merci."

  items = list.split_text(", ").list()
  var left = account.problems.filter(entry => entry.owed > 0), total: Euros = 0
  for words in items {
    name = words.cut_text(" €").0.cut_last(' ').0
    is_gathered = name.contains("produit")
    own = left.filter(entry => is_gathered or entry.product == name)
    left.retain(entry => not own.has(entry))

    asked = amount_after("{name} ", words)
    expect asked == own.sum(entry => entry.owed)
    expect words.ends_with("(estimation)") == own.any(entry => entry.is_estimate)
    total += asked
  }

  expect left.is_empty() and total == reminder.total
}

// One piece was missing and billed. It's an estimate if it was billed by the kilo.
data Shortage { cents: Int, is_estimate: Bool = false }
data Article { name: Text, shortages: List<Shortage> }

// The articles are entered in this order, and their problems happen in the opposite one.
fn short_text_of(articles: [Article]) -> Text? {
  var books = Books { products: [], invoices: [samples.invoice(1, 365)] }
  for at, article in articles {
    product_id = at + 1
    sizes = Sizes { average_piece_kilos: 1 }
    books.products.push(samples.product(:piece, sizes, id: product_id, name: article.name))

    for shortage in article.shortages {
      on = 365 - books.problems.size
      unit: Unit = if shortage.is_estimate { :kilo } else { :piece }
      line = samples.billed(on, on, (5, unit), UnitPrice.units(100 * shortage.cents))
      books.problems.push(Problem { ..samples.short(on, (1, :piece), of: (5, :piece)), product_id })
      books.invoice_lines.push(InvoiceLine { ..line, product_id })
    }
  }

  prepare(supplier, statement.of(books))?.short_text
}

test "a mark counts toward the 160 characters, and follows its estimate into the gathered item" {
  name = "é".repeat(each(57, 58))
  last = if name.char_count() == 57 { name } else { "1 autre produit" }
  expect short_text_of([
    Article { name: "Ail", shortages: [Shortage { cents: 5000 }] },
    Article { name, shortages: [Shortage { cents: 450, is_estimate: true }] },
  ])
    == "Bonjour, avoirs en attente : Ail 50,00 €, {last} 4,50 € (estimation)."
      + " Total : 54,50 € HT (estimation). Merci."
}

// The rules for a short text, written slowly and apart from the code.
fn plain_short_text(articles: [Article]) -> Text? {
  var left = articles.filter(each => not each.shortages.is_empty()), named = List<Text>()
  if left.is_empty() { return none }

  total = plain_sum(left, "€ HT")
  var texts = List<Text>()
  loop {
    words = match (named.size, left.size) {
      (0, 1) => "produit"
      (0, _) => "produits"
      (_, 1) => "autre produit"
      else => "autres produits"
    }

    var items = copy named
    if not left.is_empty() { items.push("{left.size} {words} {plain_sum(left, "€")}") }
    texts.push("Bonjour, avoirs en attente : {items.join(", ")}. Total : {total}. Merci.")

    most = left.map(cents_of).max() else break
    next = left.remove(left.find_where(each => cents_of(each) == most) else never)
    named.push("{next.name} {plain_sum([next], "€")}")
  }

  texts.last_where(text => text.char_list().size <= 160) else panic("one of them fits")
}

fn cents_of(article: Article) -> Int { article.shortages.sum(each => each.cents) }

fn plain_sum(articles: [Article], unit: Str) -> Text {
  cents = articles.sum(cents_of)
  is_estimate = articles.any(article => article.shortages.any(each => each.is_estimate))
  "{cents / 100},{(cents % 100).zero_pad(2)} {unit}{if is_estimate { " (estimation)" } else { "" }}"
}

// Most names are short and many sums tie.
fn draw_article(edit rng: Rng, initial: Char) -> Article {
  letter = rng.choice(["a", "é", "€", "🍅"]) else never
  longest = rng.choice([3, 10, 20, 99]) else never
  name = "{initial}{letter.repeat(rng.between(0, longest))}"
  shortages = List.filled_by(rng.between(0, 3), _ => Shortage {
    cents: rng.choice([1, 500, 1000, rng.between(1, 1_000_000)]) else never,
    is_estimate: rng.chance(0.1),
  })

  Article { name, shortages }
}

test "a short text is just what a slow version of its rules gives" (seed: u64) {
  var rng = random.new(seed), articles = List<Article>()
  for initial in "ABCDEFGHIJKLMNOP".chars {
    articles.push(draw_article(edit rng, initial))
    expect short_text_of(articles) == plain_short_text(articles)
  }
}

// ## Paying a reminder

// How a supplier writes its credit note. Only the first says which day each sum is for.
type Answer = day_by_day | by_item | by_product | lump_sum

fn pay(edit books: Books, owed: [Entry], answer: Answer) {
  note = CreditNote { ..samples.credit_note(), id: 100 }
  books.credit_notes.push(note)
  groups = owed.group_by(entry => match answer {
    :day_by_day | :by_item => entry.problem.value.id
    :by_product => entry.problem.value.product_id
    :lump_sum => 0
  })

  for _, entries in groups {
    Problem { product_id, day, .. } = entries[0].problem.value
    books.credit_lines.push(CreditLine {
      credit_note_id: note.id,
      product_id: if answer == :lump_sum { none } else { product_id },
      days: if answer == :day_by_day { Days { first: day, last: day } } else { note.days },
      quantity: none,
      unit: none,
      amount: Credit(entries.sum(entry => entry.owed)),
    })
  }
}

// Writes off these problems in turn, if they're owed. That mustn't change what any other owes.
fn write_off(edit books: Books, chosen: [u8?]) {
  for at in chosen {
    before = statement.of(books).problems
    owed = before.filter(each => each.owed > 0)
    if owed.is_empty() { return }
    entry = owed[Int(at else continue) % owed.size]
    id = entry.problem.value.id
    edit problem = books.problems.first_where(each => each.id == id) else never
    problem.is_written_off = true
    problem.expected_at_write_off = entry.expected
    problem.credited_at_write_off = entry.credited
    expect statement.of(books).problems.map(each => each.owed)
      == before.map(each => if each.problem.value.id == id { 0 } else { each.owed })
  }
}

test "paying a first reminder settles it to the cent, and moves no goods" (
  draw: Draw,
  given_up: [u8?; 3],
  answer: Answer,
) {
  var books = Books { ..random_books.of_supplier(draw.any_books(), 1), credit_lines: [] }
  write_off(edit books, given_up)
  before = statement.of(books)
  pay(edit books, before.problems.filter(each => each.owed > 0), answer)
  after = statement.of(books)
  expect after.owed == 0 and after.unmatched_credits.is_empty()
  expect after.problems.map(each => each.expected) == before.problems.map(each => each.expected)
}

// An earlier credit may have moved a free line to another price. LIMITS.md has that limit,
// so these books have no free lines.
fn pay_a_later_reminder(all: Books, given_up: [u8?], answer: Answer) {
  var books = random_books.of_supplier(all, 1)
  books.invoice_lines.retain(line => line.unit_price > 0)
  write_off(edit books, given_up)
  pay(edit books, statement.of(books).problems.filter(each => each.owed > 0), answer)

  // If an earlier credit split what a line left off, it may be split anew and be rounded otherwise.
  after = matching.match_up(books).findings
  splits = after.count(each => each.settlement.movable.any(part => part.goods > 0))
  expect statement.of(books).owed.units <= splits
}

test "a supplier that pays a later reminder isn't asked again" (
  draw: Draw,
  given_up: [u8?; 3],
  answer: Answer,
) {
  pay_a_later_reminder(draw.books(), given_up, answer)
}

// A credit line that weighs a problem gives its pieces a price of their own, so that limit holds
// for those too, unless each sum names its day.
test "a supplier whose lines are counted isn't asked again once it pays a later reminder" (
  draw: Draw,
  given_up: [u8?; 3],
  answer: Answer,
) {
  var books = draw.books_with_pieces()
  pay_a_later_reminder(books, given_up, :day_by_day)

  for edit line in books.credit_lines { line.pieces = none }
  pay_a_later_reminder(books, [], answer)
}

test "paying doesn't trade goods with a problem that was written off" {
  pay_a_later_reminder(Draw { seed: 28, day_count: 28 }.books(), [], :lump_sum)
  pay_a_later_reminder(Draw { seed: 360610102773891763, day_count: 28 }.books(), [], :by_item)
  pay_a_later_reminder(Draw { seed: 201, day_count: 27 }.books(), [], :by_item)
}

test "writing off a problem that a credit has split takes no cent off another" {
  pay_a_later_reminder(Draw { seed: 1000, day_count: 21 }.books_with_pieces(), [3], :day_by_day)
}
