// The terms and lemmas of settlement.stet.
part of settlement

pub spec fn have_same_prices(a: [Settlement], b: [Settlement]) -> Bool {
  a.size == b.size and every at, each in a {
    each.problem == b[at].problem
      and each.sizes == b[at].sizes
      and each.line == b[at].line
      and each.weighing == b[at].weighing
      and each.wait == b[at].wait
      and each.cut == b[at].cut
  }
}

pub spec fn have_same_goods(a: [Settlement], b: [Settlement]) -> Bool {
  have_same_prices(a, b) and every at, each in a { each.made_good == b[at].made_good }
}
