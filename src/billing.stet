// Finds what a delivery was charged, and prices goods by that.
import ./books { Invoice, InvoiceLine, Problem }
import ./money { Euros }
import ./rules { is_its_line }
import ./units { Grains, Quantity, Sizes, Unit }

pub type Billing =
  | awaited
  | not_charged(invoice_id: Int)
  | charged(line: Size)
  | charged_twice  // There's no telling which line's price the goods had.

pub fn charges_for(line: InvoiceLine, problem: Problem) -> Bool {
  line.product_id == problem.product_id and line.days.has(problem.day) and line.unit_price > 0
}

pub fn billing_of(problem: Problem, invoices: [Invoice], lines: [InvoiceLine]) -> Billing {
  // The price comes from the one line that charged for that product on that day.
  claim if result is :charged(at) { at < lines.size }
  claim every at in 0..lines.size {
    (result == :charged(at))
      == (is_its_line(lines[at], problem)
        and every other in 0..lines.size { other == at or not is_its_line(lines[other], problem) })
  }

  claim (result is :awaited | :not_charged(_)) == not lines.any(line => is_its_line(line, problem))
  claim (result is :charged(_)) == (lines.count(line => is_its_line(line, problem)) == 1)
  claim if result is :awaited | :not_charged(_) {
    (result is :awaited) == not invoices.any(each => rules.is_during(problem.day, each.days))
  }

  first = lines.find_where(line => charges_for(line, problem)) else {
    invoice = invoices.first_where(each => each.days.has(problem.day)) else return :awaited
    return :not_charged(invoice.id)
  }

  if lines[first + 1..].any(line => charges_for(line, problem)) {
    :charged_twice
  } else {
    :charged(first)
  }
}

// What the line charged for these goods. It's rounded down, so that a credit which adds up several
// days before rounding never seems a cent short.
pub fn euros_for(goods: Grains, sizes: Sizes, line: InvoiceLine) -> Euros {
  spec per_unit = sizes.grains(1, line.unit)
  claim result.units * 100 * per_unit <= goods * line.unit_price.units
  claim goods * line.unit_price.units < (result.units + 1) * 100 * per_unit

  cents = goods.mul_div(line.unit_price.units, sizes.scale(line.unit) * money.cent, :floor)
  Euros.units(cents else panic("the limits on goods and prices keep this in range"))
}

// How much costs this amount at the line's price. The amount is at most a problem's value.
pub fn quantity_for(
  amount: Euros,
  unit: Unit,
  sizes: Sizes,
  line: InvoiceLine,
  rounding: Round,
) -> Quantity {
  thousandths = (amount.units * money.cent).mul_div(
    sizes.scale(line.unit),
    line.unit_price.units * sizes.scale(unit),
    rounding,
  )
  Quantity.units(thousandths else panic("it's at most the problem's quantity"))
}
