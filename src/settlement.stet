// What became of one problem's goods, and what the rest of them are worth.
import ./billing
import ./books { CreditLine, InvoiceLine, Problem }
import ./counts { Grams, Weighing }
import ./money { Euros }
import ./rules
import ./units { Grains, Sizes, Thousandths }

part proofs/settlement

pub type Source = left_off(invoice_id: Int) | replacement(id: Int) | free_line(invoice_id: Int)

pub data MadeGood { source: Source, goods: Grains }

// Why a problem waits. Until that's mended, it can't be told how much was left off, or at what
// price.
pub type Wait = awaiting_invoice | needs_ordered_total | billed_twice

// The part of a credit line that its quantity says is for a problem. `line` is its position.
pub data Earmark { line: Size, amount: Euros }

// A problem's part of goods that could be for other problems too, even if that part is nothing.
// `offer` tells them from the product's other such goods.
pub data Movable { offer: Size, goods: Grains }

// It has a `weighing` if its line is counted, and a `cut` if that weight is all that the line has
// left for its open pieces. `invoices_to_check` has the ids of those that may have billed its
// replacements unseen.
pub data Settlement {
  problem: Problem,
  sizes: Sizes,
  line: InvoiceLine?,
  weighing: Weighing?,
  wait: Wait?,
  cut: Grams? = none,
  made_good: List<MadeGood> = [],
  movable: List<Movable> = [],
  earmarks: List<Earmark> = [],
  invoices_to_check: List<Int> = [],
  is_estimate: Bool = false,
}

pub fn Settlement.waits(self) -> Bool { @wait is not none }

// ## Its goods

// The goods that were neither left off nor replaced.
pub fn Settlement.open(self) -> Grains {
  claim result == rules.open(self)

  @sizes.grains(@problem.quantity, @problem.unit) - @made_good.sum(each => each.goods)
}

// The goods that are open, or would be if all the movable ones went elsewhere.
pub fn Settlement.most_open(self) -> Grains { @open() + @movable.sum(each => each.goods) }

// In the unit that the problem was noted in.
pub fn Settlement.quantity(self, goods: Grains) -> Thousandths {
  @sizes.quantity(goods, @problem.unit)
}

// What the open goods weigh, if its line is counted. Both its claim and what's shown go by this.
fn Settlement.open_weight(self) -> Grams? {
  weighing = try @weighing
  @cut else weighing.weight_of(@open(), @sizes)
}

// The open goods, in the unit that its line has a price for.
pub fn Settlement.open_quantity(self, line: InvoiceLine) -> Thousandths {
  @open_weight()?.kilos() else @sizes.quantity(@open(), line.unit)
}

// How much of it the credit lines that weigh it count. While it waits, so do they.
pub fn Settlement.weighed(self) -> Grains {
  (some(weighing), none) = (@weighing, @wait) else return 0
  Grains(min(weighing.credited(@sizes), @sizes.grains(@problem.quantity, @problem.unit)))
}

pub fn Settlement.is_weighed_by(self, line: CreditLine) -> Bool {
  @weighing is some(weighing) and weighing.credits.has(line)
}

pub fn Settlement.is_weighed_by_average(self) -> Bool {
  @weighing is some(weighing) and weighing.needs_average(@open(), @sizes)
}

// ## What they're worth
// `euros_for` and `goods_for` only convert, each way, at the price of its line. `expected` is the
// claim as it stands, and `due_if_open` is for trying out others.

pub fn Settlement.euros_for(self, goods: Grains, line: InvoiceLine) -> Euros {
  weighing = @weighing else return billing.euros_for(goods, @sizes, line)
  weighing.euros_for(goods, @sizes, line.unit_price)
}

pub fn Settlement.goods_for(self, euros: Euros, line: InvoiceLine, rounding: Round) -> Grains {
  if @weighing is some(weighing) {
    return weighing.goods_for(euros, @sizes, line.unit_price, rounding)
  }

  unit = @problem.unit
  @sizes.grains(billing.quantity_for(euros, unit, @sizes, line, rounding), unit)
}

// The credit that's due for the open goods, or none if that isn't known yet.
pub fn Settlement.expected(self) -> Euros? {
  claim (result?.units else 0) == rules.due(self)
  claim (result is none) == rules.has_no_figure_yet(self)

  // One of the lines may be for the replacement.
  if @wait == :billed_twice { return none }
  if @open() == 0 { return 0 }
  if @waits() { return none }
  line = @line else panic("goods that weren't charged are all left off")
  @open_weight()?.euros_at(line.unit_price) else billing.euros_for(@open(), @sizes, line)
}

// What would be due, before any cut, if these were its open goods. It's nothing while it waits. No
// more pieces can come open than a counted line billed, and pricing the rest could overflow.
pub fn Settlement.due_if_open(self, goods: Grains) -> Euros {
  (some(line), none) = (@line, @wait) else return 0
  weighing = @weighing else return @euros_for(goods, line)
  @euros_for(min(goods, @sizes.grains_in(weighing.pieces)), line)
}

// Whether a credit is due, or might be with another average or with the movable goods elsewhere.
pub fn Settlement.may_be_credited(self) -> Bool {
  not @waits() and @line is not none and (@open() > 0 or @is_estimate or not @movable.is_empty())
}
