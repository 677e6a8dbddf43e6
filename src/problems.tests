import ./samples { Some, any_product, short }

test "notes that exceed their order aren't let in by one more" (order: Some, notes: [Some; 2]) {
  product = any_product()
  problems = notes.map(note => short(4, note.measure(), of: order.measure()))
  check_delivery(product, problems[..1]) catch _ {
    expect check_delivery(product, problems) fails _
  }
}
