import ./samples { Some, any_product, replaced, short }

test "replacements that exceed their problem aren't let in by one more" (
  missing: Some,
  brought: [Some; 3],
) {
  (product, problem) = (any_product(), short(4, missing.measure(), of: missing.measure()))
  replacements = brought.map(each => replaced(4, on: 5, each.measure()))
  check_total(product, problem, replacements[..each(1, 2)]) catch _ {
    expect check_total(product, problem, replacements) fails _
  }
}
