test "no character can hide in a name, or pass for a space or a hyphen" {
  for code in 0..=0x10_ffff {
    c = Char.of(u32(code)) else continue
    if c is ' ' | '-' or Name.of("F{c}1") is none { continue }
    expect unicode.category(c).label != "Zs" and not unicode.is_default_ignorable(c)
    expect unicode.nfkc("{c}") is not "-" | "\u{2010}"
  }
}

expect Name.of(each("N° 12/2027", "Œufs d’Île-de-France", "Primeurs – Rungis")) is not none
