# Reviews

## 7 January 2027, at 1792e70
Two small bugs were found, and neither is in the short text. These were tried on the built program:
- About 40 sets of books by hand, on the edges of the rules and on the gaps that the notes name.
- 9,000 generated sets whose story is known. Each was entered in two orders and under two averages. Any
  reminder was then paid in four ways, and written off problem by problem.
- 4,000 random runs of entries, deletions, write-offs and new sizes, many with the largest and smallest
  numbers. None panicked, and every short text fitted and added up.
- Strangers, each role, odd text, repeats, twelve callers at once, paging and a restart. All held.
- 1,464 problems under 1,000 credit lines and 496 free lines that each span a year. That took 0.5 s.

Days below are in November 2026.

### Bugs
**1. A supplier that credits just what a first reminder asks for gets another reminder.**
- *Input:* Bar is by the piece, with an average of 1.2 kg. One of six is refused on the 2nd. That day's
  invoice bills 7 kilos at 28 €, with `pieces` 6. The reminder asks for "1 pièce (1,167 kg) à 28,00 € le
  kg, soit 32,66 €". Enter a credit for Bar on the 2nd that copies it: 1.167 kilos, `pieces` 1, 32.66 €.
- *Right answer:* `settled`, and no reminder. The count, the weight and the sum are those that we asked
  for, and README.md says that a first reminder has to be settled to the cent. The supplier left off no
  last cent here.
- *What it did:* `expected` rose to 32.67, no longer as an estimate, and the next reminder read "Bonjour,
  avoirs en attente : Bar 0,01 €. Total : 0,01 € HT. Merci." The same credit without `pieces` settles it.
- It can be more than a cent. One of three truffles, billed as 0.11 kilos at 1,200 €, is asked for as
  "1 pièce (0,037 kg) à 1200,00 € le kg, soit 44,00 €". Crediting just that leaves 0.40 owed.

**2. A credit note counts twice if its number is entered again with an en dash.**
- *Input:* two of five crates are refused on the 2nd, and five are billed at 18 €. Enter `AV-1`, for 18 €.
  Enter it again as `AV–1` (U+2013), as it might be pasted from a document.
- *Right answer:* the second is refused, and 18.00 stays owed. NOTES.md says that a number with a
  look-alike for a hyphen or a space is refused, and its rule 6 that nothing counts twice.
- *What it did:* 201. The problem became `settled`, with 36.00 credited and nothing unmatched. A blank
  (U+2800) in place of the space in `AV 1` is taken as a new number too.
- A test allows the dash in the name "Primeurs – Rungis" on purpose.

### For the owner to decide
README.md or NOTES.md names each of these, so none is counted as a bug. Each was seen, and can cost money
or a supplier's goodwill.

**We ask for too much**

| Case | What the program says |
|-|-|
| 2 of 6 kg of bass are refused and billed at 28 €. A free line of 2 kg comes the next day, with `pieces` 1. The average is 1.2 kg | 22.40 is owed, as an estimate, though all was replaced for free (rule 2). Without `pieces` it's settled |
| Two of six bass are refused, and 6.6 kg are billed at 28 €. Both are credited in full, on two lines with `pieces` 1, of 0.5 kg and 1.7 kg | The first is under half the average, so both count as 1.7 kg, and 33.60 is still asked for |
| The same, but 0.9 kg and 1.3 kg, and only the second line has `pieces` | 11.20 is still asked for |
| Of those six, one is missing and one refused. One line credits both in full, at 1.9 kg | 8.40 is still asked for |
| Two of three bass are refused, and 3 kg are billed at 28 €. One is credited, at 1.5 kg | The whole line is claimed, though we kept a fish |
| The known fault: a line bills two fish of two days for 60 €. Both were refused, and one is credited at 1.4 of the 2 kg | 30.00 is asked for, and only 18.00 is left of the line |
| A refused crate is billed at 18 €. Its replacement is billed at 20 €, and then credited for its own day | 18.00 is asked for. The 20.00 is listed as unmatched, but neither text mentions it |
| Crates at 10 €, 20 € and 20 € are refused on the 2nd, 3rd and 4th. A free line brings one on the 5th, and the 4th is credited. The reminder for 10.00 is paid in one sum for the three days | 5.00 is asked for, with nothing unmatched |
| 2 of 10 kg at 30 € are refused and left off. The rest weighs 8.3 kg | 9.00 is asked for, as exact |
| 2 kg at 30 € are replaced for free, in a week whose line weighs 51 kg for 50 ordered | 30.00 is asked for, as exact |
| A line bills a replacement and leaves another crate off. The first problem is credited | 20.00 is asked for the crate that was left off, and the credit is unmatched |

**We ask for too little, with no warning**

| Case | What's lost |
|-|-|
| All of a 5 kg order is refused, and billed at its real 5.4 kg, at 30 € | Only 150.00 of the 162.00 is expected |
| Two crates are refused on two days. One replacement is noted on the 4th, and its free line is dated the 5th | One crate settles both, so 18.00 is never asked for |
| Another invoice covers the day, and the one that bills the product hasn't been entered | The whole claim, which shows as left off until that invoice is entered |
| A fish of a line whose average is 1.1 kg is credited as 0.55 kg | Half of its 30.80, and it's no estimate |
| 0.9 kg of a 2 kg replacement is billed, on a 10 kg order at 30 € | 27.00 passes for overweight |

**In a short text,** a name that ends in a number runs into its sum, as the ticket's format requires.
"Huîtres n° 3" at 120 € gives "Huîtres n° 3 120,00 €", which a French reader may take for 3 120 €.

## 7 January 2027, again, at 74a45f8
Three more bugs were found, and each involves free goods. The code hasn't changed since the review above,
so this one looked elsewhere. These were tried on the running program:
- About 50 sets of books by hand: replacements that are refused in turn, gifts, parts of a crate, and
  write-offs that come before an invoice or a correction.
- 3,000 generated stories, each read with one invoice missing, then without its `ordered`, then complete.
  Four showed bug 2. The other differences were two limits that NOTES.md gives: a replacement whose day
  has no invoice yet, and a free line on the day of another problem's replacement.
- Upgrading a database that has 400 suppliers' books, by starting two copies at once. Every statement
  was the same as at dfd1528, before `pieces`. Of the 200 that the first version (67286a5) had entered,
  four have changed since then, in which problem gets a free line.
- 900 invoices of 500 lines, sent to two copies with retries, while one copy was killed and the database's
  connections were cut nine times. Each was saved once, and whole.
- Odd numbers, dates and JSON, misspelled fields, a key that's reused for another request or by another
  caller, and an ended token on the other copy. All held.
- Ten years of daily free lines and overlapping credits, on one product and on 300. Each took 2 s at most.

Days below are in November 2026, and crates are billed at 18 € unless another price is given.

### Bugs
**1. A free replacement that the kitchen refused still settles the claim.**
- *Input:* two of five crates are refused on the 2nd, and five are billed. Two come on the 3rd to replace
  them, and are spoiled too. The kitchen notes two of two as refused on the 3rd, and notes no replacement.
  The invoice for the 3rd has just one line, of two crates at 0 €.
- *Right answer:* 36.00 is owed. We paid for five crates and kept three, and the books show that both free
  ones went back.
- *What it did:* 36.00 was owed until that invoice was entered. Then both problems became `settled`, with
  no reminder and no warning. The 2nd was settled by a free replacement of two crates, and the 3rd by a
  smaller invoice.
- With the free line left out, 36.00 stays owed. But README.md says that such a line is for "free goods
  that came", and only says to leave out one that lists what's missing.

**2. A problem whose line has no `ordered` takes another's free crate, and we claim the replaced goods.**
- *Input:* one of five crates is refused on the 2nd, and five are billed. One of five is refused on the
  4th, and left off. The invoice for the 4th and 5th bills nine crates, and is entered without `ordered`.
  It also has a free line of one crate on the 5th, which replaces that of the 2nd.
- *Right answer:* nothing is owed (rule 2), as the program says once the line has `ordered` 10. Until
  then it should at least ask for that order, by `needs_ordered_total`, as it does with no free line.
- *What it did:* the 4th was `settled` by the free crate, and a reminder asked for 18.00 for the 2nd, as
  exact. `?status=needs_ordered_total` and both `invoices_to_check` were empty. So every paper is in, and
  nothing tells the bookkeeper that the reminder rests on a missing figure.
- If the line bills ten crates and the 4th is credited in full, 18.00 is asked for too, and the credit is
  unmatched. With `ordered` 10, both are settled.

**3. A problem that was written off before its invoice came takes free goods from one that's owed.**
- *Input:* one of five crates is refused on the 2nd, and one of five on the 4th. Five are billed for the
  2nd. Write off the 4th while it's `awaiting_invoice`. Then enter its invoice, for five crates, and a
  free line of one crate on the 5th.
- *Right answer:* the 2nd is `settled`, the 4th stays `written_off`, and there's no reminder. NOTES.md
  says that a written-off problem only gets lumped goods if no other problem can use them. Its exception
  doesn't apply, since this one shows a `credited_at_write_off`, of 0.00. The program gives that answer
  if the write-off comes just after the 4th's invoice.
- *What it did:* the 4th went from `written_off` to `settled` by the free crate, and a reminder asked for
  18.00 for the 2nd. A written-off problem that's still waiting takes the crate too, whether for its
  invoice, for `ordered`, or because it was billed twice.

### For the owner to decide
Each of these was seen, and isn't in the lists above. Each follows a rule in the notes, or could fairly be
wanted.

**We ask for too little, with no warning**

| Case | What's lost |
|-|-|
| An order of five crates is billed as four, and one as a gift at 0 €. Two are refused | The gift counts both as left off and as a replacement, so it's `settled`. We paid for four and kept three |
| The 2nd's crate is left off, and replaced on the 3rd for free all the same. One of five is refused on the 3rd, and five are billed at 20 € | 20.00. The replacement is taken to be billed, so the 3rd's crate shows as left off |
| "Huile d'olive" is entered again with a curly apostrophe, and accepted. The problem is on one product, and the invoice line on the other | The whole claim, which shows as left off |
| A price is mistyped as 0.18 €, and the 0.36 claim is written off. The invoice is then corrected to 18 € | All 36.00 stays written off |
| A replacement is noted, and the invoice that bills it hasn't been entered | The problem is `settled`, with nothing to check, until it is |

**We ask for too much**

| Case | What the program says |
|-|-|
| A crate that was refused and billed on the 2nd is taken off the next bill, which has four crates for `ordered` 5 | 18.00 is still asked for. A negative invoice line is refused, so it has to be entered as a credit note |
| A free crate for the 2nd comes on the 17th, and isn't noted at the door | 18.00 is asked for, and the statement doesn't show the unused free line |
| Four pieces of a crate of 12 are refused and left off, so 4.667 of five crates are billed, at 36 € | A reminder for "0,004 pièce (0 caisse) à 36,00 € la caisse, soit 0,01 €" |

**The kitchen can undo a write-off.** It gets 403 on that route, but it may delete the written-off problem
and note it again, which puts the claim back in the reminder.

**One estimate can mark a whole year.** One problem was noted in pieces, and then one a week in crates,
each with a noted replacement on a free line. All 52 in crates were marked as estimates too.
