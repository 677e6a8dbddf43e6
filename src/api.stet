// What the routes have in common.
import json { Json }
import sql { Row }
import unicode
import server/http
import server/owned

// A name or a document's number. It has to be unique and is printed in reminders, so it has no
// stray spaces or line breaks, and nothing invisible.
pub type Name = Text
  where is_name(it), "must be one line of 1 to 100 characters, with no space around it",
    is_plain(it), "must have only plain hyphens, single plain spaces and visible characters"

fn is_name(text: Str) -> Bool {
  1 <= text.char_count() <= 100
    and unicode.trim(text) == text
    and not text.char_list().any(c => c.is_unsafe_to_print())
}

fn is_plain(text: Str) -> Bool {
  not text.contains("  ") and not text.char_list().any(c => {
    (c.is_space() and c != ' ') or is_invisible(c) or other_hyphens.has(c)
  })
}

// U+2800 is Braille's blank.
fn is_invisible(c: Char) -> Bool { unicode.is_default_ignorable(c) or c == '\u{2800}' }

const other_hyphens = ['\u{2010}', '\u{2011}', '\u{2012}', '\u{2212}', '\u{fe63}', '\u{ff0d}']

// Two names or numbers are the same if they have the same key.
pub fn key_of(name: Str) -> Text {
  unicode.name_key(name).replace("–", "-").replace("—", "-").replace("’", "'").replace("‘", "'")
}

// The reply to a request that adds a row.
pub data Added is Json, Row { id: Int }

// Reads a list's `after` and `limit` from the query string.
pub type Paging = owned.Wanted<100>

pub data BySupplier is http.Query { supplier_id: Int? = none }

expect is_name("Crèmerie d'Aligre")
expect not is_name(each("", " F-1", "F-1\u{a0}", "F\n1"))
