// Lines that are billed by weight, and say how many pieces that is.
import ./books { InvoiceLine, Problem }
import ./units { Pieces, Sizes, Unit }

// Returns the line's pieces if it's counted, and none if it's judged by its quantity. The problems
// are its product's.
pub fn pieces_of(line: InvoiceLine, problems: [Problem], sizes: Sizes) -> Pieces? {
  pieces = try line.pieces
  is_counted = (line.ordered is none or is_a_count(line.ordered_unit, sizes))
    and problems.all(each => {
      not line.days.has(each.day)
        or (is_a_count(each.unit, sizes) and is_a_count(each.ordered_unit, sizes))
    })

  if is_counted { pieces } else { none }
}

fn is_a_count(unit: Unit, sizes: Sizes) -> Bool {
  unit == :piece or (unit == :crate and sizes.pieces_per_crate is not none)
}
