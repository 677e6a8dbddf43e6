// Prepares a reminder for a supplier, in French. A person reads it and sends it.
import json { Json }
import time { Date }
import ./books { ProblemKind }
import ./money { Euros, UnitPrice }
import ./rules
import ./statement { Entry, Statement, UnmatchedCredit }
import ./suppliers { Supplier }
import ./units { Thousandths, Unit }

part proofs/reminder

// `unmatched_credits` isn't in the text. It's for the bookkeeper to look at before sending, since a
// credit with the wrong product or days may have been meant for one of these problems.
pub data Reminder is Json {
  supplier: Supplier,
  total: Euros,
  is_estimate: Bool,
  problem_ids: List<Int>,
  unmatched_credits: List<UnmatchedCredit>,
  subject: Text,
  text: Text,
  short_text: Text,
}

// Returns none if nothing is owed.
pub fn prepare(supplier: Supplier, account: Statement) -> Reminder? {
  proved require rules.adds_up(account)
  spec asked = account.problems.filter(entry => entry.owed > 0)
  claim (result is none) == asked.is_empty()
  claim if result is some(reminder) {
    reminder.problem_ids == asked.map(entry => entry.problem.value.id)
      and reminder.total.units == asked.sum(entry => entry.owed.units)
      and reminder.is_estimate == asked.any(entry => entry.is_estimate)
  }

  claim if result is some(reminder) {
    reminder.subject.ends_with("(estimation)") == reminder.is_estimate
  }

  claim if result is some(reminder) {
    every entry in asked {
      if item(entry) returns words { reminder.text.contains(words) }
    }
  }

  claim if result is some(reminder) { reminder.short_text.char_count() <= 160 }
  claim if result is some(reminder) {
    rules.ends_in_total(reminder.short_text, euros(reminder.total), reminder.is_estimate)
  }

  owed = account.problems.filter(entry => entry.status == :owed)
  if owed.is_empty() { return none }

  total = before_tax(account.owed, account.is_estimate)
  var paragraphs: List<Text> = [
    "Bonjour,",
    "Sauf erreur de notre part, ces marchandises nous ont été facturées alors qu'elles manquaient"
      + " ou ont été refusées à la livraison. Les montants sont hors taxes.",
  ]
  paragraphs.append(owed.map(item))
  paragraphs.push("Merci de nous adresser un avoir de {total}.")
  if account.is_estimate {
    paragraphs.push("Les estimations reposent sur un poids moyen par pièce.")
  }

  paragraphs.push("Cordialement,")
  prove every at, each in paragraphs { paragraphs.join("\n\n").contains(each) } by {
    joining_keeps(paragraphs, "\n\n", at)
  }

  Reminder {
    supplier,
    total: account.owed,
    is_estimate: account.is_estimate,
    problem_ids: owed.map(entry => entry.problem.value.id),
    unmatched_credits: account.unmatched_credits,
    subject: "Avoirs en attente : {total}",
    text: paragraphs.join("\n\n"),
    short_text: short_text(by_product(owed), account.owed, account.is_estimate),
  }
}

// The kitchen's own note is left out, since it wasn't written for the supplier.
fn item(entry: Entry) -> Text {
  claim result.ends_with(
    "Reste dû : " + euros(entry.owed) + if entry.is_estimate { " (estimation)" } else { "" }
  )

  problem = entry.problem.value
  (some(charge), some(quantity), some(expected)) =
    (entry.charged, entry.claimed_quantity, entry.expected) else panic("what's owed has a price")

  var goods = measure(quantity, problem.unit)
  if charge.unit != problem.unit { goods.add(" ({measure(charge.open_quantity, charge.unit)})") }
  price = "{unit_price(charge.unit_price)} {per(charge.unit)}"
  var lines: List<Text> = [
    "Livraison du {date(problem.day)}, {entry.product} : {kind(problem.kind)} de "
      + measure(problem.quantity, problem.unit),
    "Facture {charge.invoice} : {goods} à {price}, soit {euros(expected)}",
  ]
  if quantity != problem.quantity { lines.push("Le reste a été remplacé ou n'a pas été facturé") }
  for each in entry.matches {
    if (each.document, each.amount) is (some(number), some(amount)) {
      lines.push("Avoir {number} déjà reçu : {euros(amount)}")
    }
  }

  "- " + lines.join("\n  ") + "\n  Reste dû : " + marked(euros(entry.owed), entry.is_estimate)
}

// ## The short text

const max_short_chars = 160

// What's owed for one product, or for several. `is_estimate` says that part of it is one.
data Debt { name: Text, owed: Euros, is_estimate: Bool }

// The largest comes first, and on a tie the product that was entered first.
fn by_product(owed: [Entry]) -> List<Debt> {
  claim cents_in(result) == owed.sum(entry => entry.owed.units)
  claim has_an_estimate(result) == owed.any(entry => entry.is_estimate)

  groups = owed.group_by(entry => entry.problem.value.product_id)
  debts = groups.map((id, entries) => (id, debt_of(entries)))
  proof sum_by_groups(
    owed,
    entry => entry.problem.value.product_id,
    groups,
    entry => entry.owed.units,
  )
  prove debts.sum(each => each.1.owed.units)
    == groups.entry_list().sum(group => group.value.sum(entry => entry.owed.units))
  prove debts.any(each => each.1.is_estimate) == owed.any(entry => entry.is_estimate)
  debts.sorted_by(((id, debt)) => (-debt.owed, id)).map(((_, debt)) => debt)
}

fn debt_of(entries: [Entry]) -> Debt {
  Debt {
    name: entries[0].product,
    owed: entries.sum(entry => entry.owed),
    is_estimate: entries.any(entry => entry.is_estimate),
  }
}

// All the items may fit though one fewer wouldn't, since a name can be shorter than the words that
// replace it. So this counts down. It starts low, as no text has more items than characters.
fn short_text(debts: [Debt], total: Euros, is_estimate: Bool) -> Text {
  proved require cents_in(debts) == total.units, has_an_estimate(debts) == is_estimate
  claim result.char_count() <= max_short_chars
  claim rules.ends_in_total(result, euros(total), is_estimate)

  for kept in reverse 1..=min(debts.size, max_short_chars) {
    text = one_line(keeping(kept, debts), total, is_estimate)
    if text.char_count() <= max_short_chars { return text }
  }

  one_line(keeping(0, debts), total, is_estimate)
}

// Keeps that many of the first debts, and gathers any others in a last one.
fn keeping(kept: Int, debts: [Debt]) -> List<Debt> {
  claim cents_in(result) == cents_in(debts), has_an_estimate(result) == has_an_estimate(debts)
  claim if kept == 0 { surely_fit(result) }

  rest = debts[kept..]
  if rest.is_empty() { return debts }

  plural = if rest.size > 1 { "s" } else { "" }
  other = if kept > 0 { "autre{plural} " } else { "" }
  gathered = Debt {
    name: "{rest.size} {other}produit{plural}",
    owed: rest.sum(debt => debt.owed),
    is_estimate: rest.any(debt => debt.is_estimate),
  }

  debts[..kept] + [gathered]
}

// It's sent without the long text, so it has to mark its own estimates.
fn one_line(debts: [Debt], total: Euros, is_estimate: Bool) -> Text {
  proved require cents_in(debts) == total.units, has_an_estimate(debts) == is_estimate
  claim rules.ends_in_total(result, euros(total), is_estimate)
  claim if surely_fit(debts) { result.size <= max_short_chars }

  items = debts.map(short_item).join(", ")
  "Bonjour, avoirs en attente : {items}. Total : {before_tax(total, is_estimate)}. Merci."
}

fn short_item(debt: Debt) -> Text {
  claim result.ends_with(euros(debt.owed) + if debt.is_estimate { " (estimation)" } else { "" })
  claim result.size <= debt.name.size + 41

  "{debt.name} {marked(euros(debt.owed), debt.is_estimate)}"
}

// ## Words and numbers

fn before_tax(total: Euros, is_estimate: Bool) -> Text { marked("{euros(total)} HT", is_estimate) }

fn marked(amount: Str, is_estimate: Bool) -> Text {
  if is_estimate { "{amount} (estimation)" } else { amount }
}

table kind(of: ProblemKind) -> Str {
  :missing => "manque"
  :refused => "refus"
}

table per(unit: Unit) -> Str {
  :crate => "la caisse"
  :piece => "la pièce"
  :kilo  => "le kg"
}

fn measure(quantity: Thousandths, unit: Unit) -> Text {
  plural = if quantity >= 2 { "s" } else { "" }
  name = match unit {
    :crate => "caisse{plural}"
    :piece => "pièce{plural}"
    :kilo => "kg"
  }

  "{with_comma(quantity.text().without_trailing_zeros())} {name}"
}

fn euros(amount: Euros) -> Text {
  claim result.size <= 27 by { number_reads_back(max(amount.units, -amount.units) / 100, 0) }

  "{with_comma(amount.text())} €"
}

// It has two places, or more if it needs them.
fn unit_price(price: UnitPrice) -> Text {
  "{with_comma(price.text().trim_suffix("0").trim_suffix("0"))} €"
}

fn with_comma(number: Str) -> Text { number.replace(".", ",") }

fn date(day: Date) -> Text {
  "{Int(day.day).zero_pad(2)}/{Int(day.month).zero_pad(2)}/{day.year}"
}

test unit_price {
  10     => "10,00 €"
  0.235  => "0,235 €"
  0.2305 => "0,2305 €"
}

test measure {
  1.5, :crate => "1,5 caisse"
  20, :piece  => "20 pièces"
}
