// A supplier of three products, for which each missing crate has a fate of its own. Each test
// decides what became of every crate, writes the papers that the supplier would, and expects the
// statement to tell the same story.
import json
import ./books { Books, CreditLine, InvoiceLine, Problem, Product, Replacement }
import ./money { Credit, Euros, UnitPrice }
import ./samples {
  Few, Measure, billed, crates, credit, credit_note, invoice, product, replaced, short,
}
import ./statement { Entry, Way }
import ./units { Quantity, Sizes, Thousandths, Unit }
import ./matching

// Five crates of each are ordered every day. A crate holds `noted` as the kitchen may count it, and
// `billed` as the supplier does. So melons that are noted by the piece are estimates.
table Article | sizes: Sizes                   | noted: (Int, Unit)                  | billed: (Int, Unit) {
  tomatoes    | Sizes { kilos_per_crate: 6 }   | (6, :kilo)                          | (6, :kilo)
  eggs        | Sizes { pieces_per_crate: 30 } | (30, :piece)                        | (30, :piece)
  melons      | Sizes { kilos_per_crate: 6, average_piece_kilos: 1.2 } | (5, :piece) | (6, :kilo)
}

const daily_crates = 5

fn Article.id(self) -> Int { Int(self) + 1 }

// A replacement comes the next day. The kitchen notes it, unless it's `unnoted`.
type Comeback = nothing | free | unnoted | charged

// A `lump` is a sum that names no product.
type Refund = nothing | full | half | lump

// What became of one crate that was missing.
table Fate                  | is_billed: Bool | comeback: Comeback | refund: Refund {
  left_off                  | false           | :nothing           | :nothing
  replaced                  | true            | :free              | :nothing
  replaced_unnoted          | true            | :unnoted           | :nothing
  billed_later              | false           | :charged           | :nothing
  billed_twice              | true            | :charged           | :nothing
  billed_twice_and_credited | true            | :charged           | :full
  credited                  | true            | :nothing           | :full
  underpaid                 | true            | :nothing           | :half
  in_a_lump_sum             | true            | :nothing           | :lump
  forgotten                 | true            | :nothing           | :nothing
}

fn Fate.is_free(self) -> Bool { @comeback is :free | :unnoted }

fn Fate.is_due(self) -> Bool { @is_billed and not @is_free() }

// Up to three crates of it are missing.
data Delivery { crates: [Fate?; 3], is_noted_in_crates: Bool }

fn Delivery.count(self, is_counted: fn(Fate) -> Bool) -> Int {
  @crates.count(crate => crate is some(fate) and is_counted(fate))
}

// One article's deliveries. `prices` are taken in turn by its invoice lines. If free goods aren't
// listed on invoices, the kitchen notes them all, since nothing else would show them.
data Story {
  deliveries: [Delivery; 6],
  prices: [Few; 5],
  lists_free_goods: Bool,
  credits_have_quantities: Bool,
}

// How far apart the deliveries with problems are, and how many days each kind of line lumps.
data Layout { days_apart: Int, days_per_line: Int, days_per_credit: Int }

fn Layout.last_day(self) -> Int { 6 * @days_apart }

fn Story.on(self, day: Int, layout: Layout) -> Delivery {
  nothing_missing = Delivery { crates: [none; 3], is_noted_in_crates: true }
  if day % layout.days_apart != 0 { return nothing_missing }
  @deliveries.get(day / layout.days_apart) else nothing_missing
}

fn Story.crate_price(self, day: Int, layout: Layout) -> Euros {
  Euros(6 * @prices[day / layout.days_per_line % 5])
}

// What the supplier credits in this way for that day's crates.
fn Story.refunded(self, refund: Refund, day: Int, layout: Layout) -> Euros {
  whole = @crate_price(day, layout) * @on(day, layout).count(fate => fate.refund == refund)
  if refund == :half { whole.div(2, :floor) } else { whole }
}

// The crates that the kitchen notes as that day's replacement.
fn Story.noted_on(self, day: Int, layout: Layout) -> Int {
  @on(day - 1, layout).count(fate => match fate.comeback {
    :nothing => false
    :unnoted => not @lists_free_goods
    :free | :charged => true
  })
}

fn problem_id(article: Article, day: Int) -> Int { 1000 * article.id() + day }

fn note_at_the_door(edit books: Books, article: Article, story: Story, layout: Layout) {
  for day in 0..layout.last_day() {
    delivery = story.on(day, layout)
    missing = delivery.count(_ => true)
    if missing == 0 { continue }
    id = problem_id(article, day)
    size = if delivery.is_noted_in_crates { (1, Unit.crate) } else { article.noted }
    problem = short(day, crates(missing, size), of: crates(daily_crates))
    books.problems.push(Problem { ..problem, id, product_id: article.id() })

    brought = story.noted_on(day + 1, layout)
    if brought > 0 {
      books.replacements.push(Replacement { ..replaced(id, on: day + 1, crates(brought)), id })
    }
  }
}

fn write_invoice(edit books: Books, article: Article, story: Story, layout: Layout) {
  for first in 0..=layout.last_day() by layout.days_per_line {
    last = first + layout.days_per_line - 1
    ordered = daily_crates * layout.days_per_line
    var charged = ordered, free = 0
    for day in first..=last {
      day_before = story.on(day - 1, layout)
      charged -= story.on(day, layout).count(fate => not fate.is_billed)
      charged += day_before.count(fate => fate.comeback == :charged)
      free += day_before.count(fate => fate.is_free())
    }

    // By the kilo, a replacement that's billed in small part would pass for overweight.
    above = charged - ordered
    noted = List.filled_by(layout.days_per_line, at => story.noted_on(first + at, layout))
    is_slight = 0 < 10 * above <= ordered and noted.all(count => count == 0 or 2 * above < count)
    size = if is_slight and article.billed.1 == :kilo { (1, Unit.crate) } else { article.billed }

    price = UnitPrice.units(story.crate_price(first, layout).units * 100 / size.0)
    line = billed(first, last, crates(charged, size), price, crates(ordered))
    books.invoice_lines.push(InvoiceLine { ..line, product_id: article.id() })
    if story.lists_free_goods and free > 0 {
      gift = billed(first, last, crates(free, article.billed), 0)
      books.invoice_lines.push(InvoiceLine { ..gift, product_id: article.id() })
    }
  }
}

fn write_credit_note(edit books: Books, stories: [Story], layout: Layout) {
  for first in 0..layout.last_day() by layout.days_per_credit {
    last = first + layout.days_per_credit - 1
    var lump: Euros = 0
    for article in Article.all {
      story = stories[Int(article)]
      var amount: Euros = 0, count = 0
      for day in first..=last {
        amount += story.refunded(:full, day, layout) + story.refunded(:half, day, layout)
        count += story.on(day, layout).count(fate => fate.refund is :full | :half)
        lump += story.refunded(:lump, day, layout)
      }

      if count == 0 { continue }
      goods: Measure? = if story.credits_have_quantities {
        crates(count, article.billed)
      } else {
        none
      }

      books.credit_lines.push(credit(first, last, Credit(amount), article.id(), goods))
    }

    if lump > 0 {
      books.credit_lines.push(credit(first, last, Credit(lump), product_id: none))
    }
  }
}

// There's a story for each article.
fn papers(stories: [Story], layout: Layout) -> Books {
  var books = Books { products: [], invoices: [invoice(0, 365)], credit_notes: [credit_note()] }
  for article in Article.all {
    books.products.push(product(:crate, article.sizes, id: article.id()))

    note_at_the_door(edit books, article, stories[Int(article)], layout)
    write_invoice(edit books, article, stories[Int(article)], layout)
  }

  write_credit_note(edit books, stories, layout)
  books
}

// What the supplier never made good of that day's crates.
fn Story.owed(self, day: Int, layout: Layout) -> Euros {
  @crate_price(day, layout) * @on(day, layout).count(fate => fate.is_due())
    - Refund.all.filter(refund => refund != :nothing).sum(refund => @refunded(refund, day, layout))
}

fn Entry.met_by(self, way: Way) -> Thousandths {
  @matches.filter(each => each.by == way).sum(each => each.quantity else 0)
}

// Free goods can't reach back to the last problem, and each line is for one day. So the papers fit
// no other story, except that a lump sum may be for any product of its day.
test "papers that go day by day tell what became of every crate" (stories: [Story; 3]) {
  layout = Layout { days_apart: 14, days_per_line: 1, days_per_credit: 1 }
  found = statement.of(papers(stories, layout))
  expect found.unmatched_credits.is_empty()

  for day in 0..layout.last_day() by layout.days_apart {
    has_lump_sum = stories.any(story => story.refunded(:lump, day, layout) > 0)
    var owed_that_day: Euros = 0
    for article in Article.all {
      story = stories[Int(article)]
      delivery = story.on(day, layout)
      if delivery.count(_ => true) == 0 { continue }
      entry = found.problems.first_where(each => each.problem.value.id == problem_id(article, day))
        else panic("every problem has an entry")

      size = if delivery.is_noted_in_crates { (1, Unit.crate) } else { article.noted }
      due = delivery.count(fate => fate.is_due())
      expect entry.met_by(:smaller_invoice)
        == crates(delivery.count(fate => not fate.is_billed), size).0
      expect entry.met_by(:free_replacement)
        == crates(delivery.count(fate => fate.is_free()), size).0
      expect entry.claimed_quantity == crates(due, size).0
      expect entry.expected == story.crate_price(day, layout) * due
      expect entry.status == if entry.owed > 0 { :owed } else { :settled }

      is_estimate = article == :melons and not delivery.is_noted_in_crates
      if has_lump_sum {
        expect entry.owed <= story.owed(day, layout) + story.refunded(:lump, day, layout)
        expect entry.is_estimate or not is_estimate
      } else {
        expect entry.owed == story.owed(day, layout) and entry.is_estimate == is_estimate
      }

      owed_that_day += entry.owed
    }

    expect owed_that_day == stories.sum(story => story.owed(day, layout))
  }
}

// ## Lumped papers
// These may fit several stories, which put the same goods on different days.

data Lumping { days_apart: Few, days_per_line: Few, days_per_credit: Few }

fn Lumping.layout(self) -> Layout {
  Layout {
    days_apart: @days_apart,
    days_per_line: @days_per_line,
    days_per_credit: @days_per_credit,
  }
}

fn Story.count(self, is_counted: fn(Fate) -> Bool) -> Int {
  @deliveries.sum(delivery => delivery.count(is_counted))
}

fn Story.owed_in_all(self, layout: Layout) -> Euros {
  List.filled_by(layout.last_day(), day => @owed(day, layout)).sum()
}

// The same story, with some crates' fates changed.
fn Story.retold(self, change: fn(Fate) -> Fate) -> Story {
  var story = self
  for edit delivery in story.deliveries {
    for edit crate in delivery.crates { crate = crate.map(change) }
  }

  story
}

fn Story.at_one_price(self) -> Story { Story { ..self, prices: [@prices[0]; 5] } }

fn Story.with_no_billed_replacement(self) -> Story {
  @retold(fate => if fate.comeback == :charged { :left_off } else { fate })
}

// What's still asked for, and the credit that no problem accounts for. `splits` counts the problems
// that were split within a crate.
data Outcome { unpaid: Euros, unmatched: Euros, splits: Int }

// Whichever story is found, it has to claim just as many crates of each article.
fn outcome(stories: [Story], layout: Layout) -> Outcome {
  matches = matching.match_up(papers(stories, layout))
  var splits = 0
  for article in Article.all {
    crate = article.sizes.grains(1, :crate)
    own = matches.findings.filter(each => each.settlement.problem.product_id == article.id())
    expect own.sum(each => each.settlement.open())
      == crate * stories[Int(article)].count(fate => fate.is_due())
    splits += own.count(each => each.settlement.open() % crate != 0)
  }

  Outcome {
    unpaid: matches.findings.sum(each => each.unpaid() else panic("nothing waits")),
    unmatched: matches.unmatched.sum(each => each.amount),
    splits,
  }
}

// A split is to a thousandth of a crate, which is worth under 3 cents here.
fn Outcome.matches_every_credit(self) -> Bool { @unmatched.units <= 3 * @splits }

// Only a claim for a split crate is rounded, and it loses less than a cent.
fn Outcome.comes_to(self, owed: Euros) -> Bool {
  0 <= (owed - (@unpaid - @unmatched)).units <= @splits
}

test "lumped papers tell how much is owed, unless free lines cross prices" (
  drawn: [Story; 3],
  lumping: Lumping,
) {
  stories = drawn.map(story => {
    (if story.lists_free_goods { story.at_one_price() } else { story }).with_no_billed_replacement()
  })

  found = outcome(stories, lumping.layout())
  expect found.matches_every_credit()
  expect found.comes_to(stories.sum(story => story.owed_in_all(lumping.layout())))
}

test "a credit for one product and one day is matched, even if free lines cross prices" (
  drawn: [Story; 3],
  lumping: Lumping,
) {
  stories = drawn.map(story => {
    story.with_no_billed_replacement()
      .retold(fate => if fate == :in_a_lump_sum { :credited } else { fate })
  })

  expect outcome(stories, Layout { ..lumping.layout(), days_per_credit: 1 }).matches_every_credit()
}

// The totals don't show which replacement was billed, so a credit may end up unmatched beside a
// claim of the same size. LIMITS.md has that limit.
test "lumped papers tell how many crates are due, even if replacements were billed" (
  drawn: [Story; 3],
  lumping: Lumping,
  prices_change: Bool,
) {
  // A free line is taken for a noted replacement of its days, so here the kitchen notes them all.
  stories = drawn.map(story => {
    noted = story.retold(fate => if fate == :replaced_unnoted { :replaced } else { fate })
    if prices_change { noted } else { noted.at_one_price() }
  })

  found = outcome(stories, lumping.layout())
  expect prices_change or found.comes_to(stories.sum(story => story.owed_in_all(lumping.layout())))
}

// Only melons have an average, so a mark on the others has to come by a lump sum.
test "in lumped papers, what isn't marked as an estimate is the same whatever melons weigh" (
  stories: [Story; 3],
  lumping: Lumping,
  is_lighter: Bool,
) {
  books = papers(stories, lumping.layout())
  var reweighed = copy books
  reweighed.products[Int(Article.melons)].sizes = Sizes {
    kilos_per_crate: 6,
    average_piece_kilos: if is_lighter { 0.5 } else { 2 },
  }

  (one, other) = (statement.of(books), statement.of(reweighed))
  for at, entry in one.problems {
    expect entry.is_estimate or json.encode(entry) == json.encode(other.problems[at])
  }
}
