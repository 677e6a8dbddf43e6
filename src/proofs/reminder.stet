// Joining paragraphs keeps each of them.
part of reminder

spec fn start_of(parts: [Text], separator: [u8], at: Int) -> Int {
  require 0 <= at < parts.size
  decreases parts.size
  claim appears_at(parts.join(separator), parts[at], result)

  last = parts.size - 1
  if last == 0 {
    0
  } else if at < last {
    start_of(parts[..last], separator, at)
  } else {
    parts[..last].join(separator).size + separator.size
  }
}

proof fn joining_keeps(parts: [Text], separator: [u8], at: Int) {
  require 0 <= at < parts.size
  claim parts.join(separator).contains(parts[at])

  prove appears_at(parts.join(separator), parts[at], start_of(parts, separator, at))
}
