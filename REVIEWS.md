# Reviews

## 7 January 2027, at 1792e70
Two small bugs were found, and neither is in the short text. These were tried on the built program:
- About 40 sets of books by hand, on the edges of the rules and on the gaps that the notes name.
- 9,000 generated sets whose story is known. Each was entered in two orders and under two averages. Any
  reminder was then paid in four ways, and written off problem by problem.
- 4,000 random runs of entries, deletions, write-offs and new sizes, many with the largest and smallest
  numbers. None panicked, and every short text fitted and added up.
- Strangers, each role, odd text, repeats, twelve callers at once, paging and a restart. All held.
- 1,464 problems under 1,000 credit lines and 496 free lines that each span a year. That took 0.5 s.

Days below are in November 2026.

### Bugs
**1. A supplier that credits just what a first reminder asks for gets another reminder.**
- *Input:* Bar is by the piece, with an average of 1.2 kg. One of six is refused on the 2nd. That day's
  invoice bills 7 kilos at 28 €, with `pieces` 6. The reminder asks for "1 pièce (1,167 kg) à 28,00 € le
  kg, soit 32,66 €". Enter a credit for Bar on the 2nd that copies it: 1.167 kilos, `pieces` 1, 32.66 €.
- *Right answer:* `settled`, and no reminder. The count, the weight and the sum are those that we asked
  for, and README.md says that a first reminder has to be settled to the cent. The supplier left off no
  last cent here.
- *What it did:* `expected` rose to 32.67, no longer as an estimate, and the next reminder read "Bonjour,
  avoirs en attente : Bar 0,01 €. Total : 0,01 € HT. Merci." The same credit without `pieces` settles it.
- It can be more than a cent. One of three truffles, billed as 0.11 kilos at 1,200 €, is asked for as
  "1 pièce (0,037 kg) à 1200,00 € le kg, soit 44,00 €". Crediting just that leaves 0.40 owed.

**2. A credit note counts twice if its number is entered again with an en dash.**
- *Input:* two of five crates are refused on the 2nd, and five are billed at 18 €. Enter `AV-1`, for 18 €.
  Enter it again as `AV–1` (U+2013), as it might be pasted from a document.
- *Right answer:* the second is refused, and 18.00 stays owed. NOTES.md says that a number with a
  look-alike for a hyphen or a space is refused, and its rule 6 that nothing counts twice.
- *What it did:* 201. The problem became `settled`, with 36.00 credited and nothing unmatched. A blank
  (U+2800) in place of the space in `AV 1` is taken as a new number too.
- A test allows the dash in the name "Primeurs – Rungis" on purpose.

### For the owner to decide
README.md or NOTES.md names each of these, so none is counted as a bug. Each was seen, and can cost money
or a supplier's goodwill.

**We ask for too much**

| Case | What the program says |
|-|-|
| 2 of 6 kg of bass are refused and billed at 28 €. A free line of 2 kg comes the next day, with `pieces` 1. The average is 1.2 kg | 22.40 is owed, as an estimate, though all was replaced for free (rule 2). Without `pieces` it's settled |
| Two of six bass are refused, and 6.6 kg are billed at 28 €. Both are credited in full, on two lines with `pieces` 1, of 0.5 kg and 1.7 kg | The first is under half the average, so both count as 1.7 kg, and 33.60 is still asked for |
| The same, but 0.9 kg and 1.3 kg, and only the second line has `pieces` | 11.20 is still asked for |
| Of those six, one is missing and one refused. One line credits both in full, at 1.9 kg | 8.40 is still asked for |
| Two of three bass are refused, and 3 kg are billed at 28 €. One is credited, at 1.5 kg | The whole line is claimed, though we kept a fish |
| The known fault: a line bills two fish of two days for 60 €. Both were refused, and one is credited at 1.4 of the 2 kg | 30.00 is asked for, and only 18.00 is left of the line |
| A refused crate is billed at 18 €. Its replacement is billed at 20 €, and then credited for its own day | 18.00 is asked for. The 20.00 is listed as unmatched, but neither text mentions it |
| Crates at 10 €, 20 € and 20 € are refused on the 2nd, 3rd and 4th. A free line brings one on the 5th, and the 4th is credited. The reminder for 10.00 is paid in one sum for the three days | 5.00 is asked for, with nothing unmatched |
| 2 of 10 kg at 30 € are refused and left off. The rest weighs 8.3 kg | 9.00 is asked for, as exact |
| 2 kg at 30 € are replaced for free, in a week whose line weighs 51 kg for 50 ordered | 30.00 is asked for, as exact |
| A line bills a replacement and leaves another crate off. The first problem is credited | 20.00 is asked for the crate that was left off, and the credit is unmatched |

**We ask for too little, with no warning**

| Case | What's lost |
|-|-|
| All of a 5 kg order is refused, and billed at its real 5.4 kg, at 30 € | Only 150.00 of the 162.00 is expected |
| Two crates are refused on two days. One replacement is noted on the 4th, and its free line is dated the 5th | One crate settles both, so 18.00 is never asked for |
| Another invoice covers the day, and the one that bills the product hasn't been entered | The whole claim, which shows as left off until that invoice is entered |
| A fish of a line whose average is 1.1 kg is credited as 0.55 kg | Half of its 30.80, and it's no estimate |
| 0.9 kg of a 2 kg replacement is billed, on a 10 kg order at 30 € | 27.00 passes for overweight |

**In a short text,** a name that ends in a number runs into its sum, as the ticket's format requires.
"Huîtres n° 3" at 120 € gives "Huîtres n° 3 120,00 €", which a French reader may take for 3 120 €.
