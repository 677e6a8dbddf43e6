// Joining paragraphs keeps each of them.
part of reminder

proof fn joining_keeps(parts: [Text], separator: [u8], at: Int) {
  require 0 <= at < parts.size
  claim parts.join(separator).contains(parts[at])
}
