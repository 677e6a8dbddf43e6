# Known limits
The papers don't always say what happened, and the service then has to guess. These are the cases in
which its answer is known to be wrong, or may surprise you. README.md explains the terms. Crates cost
18 € here, unless another price is given.

Three habits avoid most of them: note every replacement at the door, enter every paper before you send a
reminder, and enter each credit for its own product and day.

## It asks for too little, with no warning
| Case | What happens | The way round |
|-|-|-|
| A whole order of 5 kg is refused, and billed at its real 5.4 kg, at 30 € | Only 150.00 of the 162.00 is expected. If all of it is credited, 12.00 is unmatched | Note the problem and its order at the weight that was billed |
| An order of five crates is billed as four, and one as a gift at 0 €. Two are refused | The gift counts both as left off and as a replacement, so it's `settled`. We paid for four and kept three | Leave out a free line that's part of the order |
| A price is mistyped as 0.18 €, the 0.36 is written off, and the invoice is then corrected | The write-off outlasts the correction, so all 36.00 stays written off | Delete the write-off |
| A replacement is noted on the 4th, and its free line is dated the 5th | The goods count twice, and can settle another problem too | Give a free line the day that its goods came |
| One invoice covers the day, and the one that bills the product hasn't been entered | The goods show as left off | Enter the other invoice |
| A replacement is noted, and the invoice that bills it hasn't been entered | The problem is `settled`, with nothing to check | Enter that invoice |
| 0.9 kg of a 2 kg replacement is billed, on a 10 kg order at 30 € | The 27.00 passes for overweight | Check such lines by hand |
| A crate is left off, and replaced for free all the same. Another is refused and billed on the day that it comes | The replacement is taken to be what was billed, so the second crate shows as left off | Enter the replacement as a free line too |
| A supplier credits a heavy fish as a light one | We take its word for the weight, down to half of the line's average | Enter a doubtful credit line without `pieces` |
| A paper or a product is entered again as `AV 1` for `AV-1`, or with `O` for `0` | It isn't caught. A credit note counts twice, and a problem shows as left off if its line is on the other product | Delete the second paper, and use just one of the products |
| Books from an older version hold a paper twice, with another dash or apostrophe | Both are kept, and both count | Delete one |

## It asks for too much
| Case | What happens | The way round |
|-|-|-|
| A crate that was refused and billed is taken off the next bill | It's still asked for | Enter it as a credit note for the problem's day |
| A replacement is billed, and then credited for its own day | The problem is still asked for. The credit is unmatched, and neither text mentions it | Enter the credit for the problem's day |
| Free goods come more than 14 days later, and aren't noted at the door | The problem is still asked for, and the statement doesn't show the unused free line | Note them as a replacement |
| A free line on a replacement's days was really for another problem | That one is still asked for | Note those goods as its replacement too |
| A problem is written off before its invoice comes | Once it stops waiting it can take another's free goods, and the other is then asked for | Only write off what's `owed`, or note the free goods as a replacement |
| 2 of 10 kg at 30 € are refused and left off, and the rest weighs 8.3 kg | 9.00 is asked for, and it's no estimate | Write it off |
| 2 kg at 30 € are replaced for free, in a week whose line weighs 51 kg for 50 ordered | That's too much to be overweight, so 30.00 is asked for | Enter the replacement as a free line too |
| Four pieces of a crate of 12 are left off, so 4.667 of five crates are billed, at 36 € | A reminder asks for 0.01 | Enter the line by the piece, or write it off |

### With pieces that are billed by weight
| Case | What happens | The way round |
|-|-|-|
| A counted free line replaces a crate that has a weight and no count | It goes by its pieces at the product's average, and not by its own weight. That can leave part of the crate owed | Enter the free line without `pieces` |
| A reminder asks 32.66 for a fish that it shows as 1.167 kg, and a credit line copies both, with `pieces` | The fish is then worth 32.67, so a cent stays owed. With dear goods it can be more | Enter the credit line without `pieces`, or write off the rest |
| Several fish are each credited to the nearest cent | A last cent can stay owed | Write it off |
| Two fish are credited on two lines, and the lighter has no `pieces` or is under half of the average | Both are taken to weigh as much as the heavier, and the difference is asked for | Enter them as one line, with `pieces` 2 |
| One credit line covers several problems, even a shortage and a refusal of one day | It weighs none of them, so light fish leave something owed | Enter a line for each day if the paper allows it, or write off the rest |
| Two of three fish that weigh 3 kg are refused, and one is credited at 1.5 kg | The whole line is claimed, though we kept a fish, until the other is credited | Check the estimate before you send it |

### With papers that lump days together
| Case | What happens | The way round |
|-|-|-|
| A line bills a replacement and leaves other goods off, which cancels out in its total | The replacement is taken to be free, unless its own problem was left off. If that's wrong, the wrong problem is asked for, and any credit for the right one is unmatched | Look at a reminder's `unmatched_credits` before you send it |
| Prices changed, a free line could be for several problems, and a credit lumps days or products | The difference in price may be asked for, even after a reminder was paid in full, and with nothing unmatched to show it | Note each replacement at the door |
| A counted line left pieces off, a credit weighs one of its problems, and a later credit lumps days | The difference in weight may stay owed | Enter each credit for its own day |
| A credit moved what a line left off, one of its problems is written off, and a lump sum follows | Part of a reminder that was paid may stay owed | Enter the lump sum day by day |
| The papers fit several stories, or an earlier credit split what a line left off | A few cents may be asked for, by rounding | Write them off |

## Free goods that are refused
The papers can't always say which goods went back. Free goods only count as sent back if no line charges
for the product on the refusal's day, and that day's free lines hold the whole order that the kitchen
noted. Enter the other stories like this:

| What happened | How to enter it |
|-|-|
| Free goods went back on a day that also had an ordinary order | Enter only those that were kept on the free line, and leave the others out of that day's refusal |
| An ordinary order was refused and left off, and as many free goods or more were kept that day | Note the free goods as a replacement, on the problem that they're for |
| A noted replacement went back after all | Delete it, note what was kept, and then note the refusal |
| Free goods went back, and more came later | Note those on the first problem. On the refusal they don't count for it, and it's still asked for |

## Other limits
- **A name that ends in a number runs into its sum in a short text.** "Huîtres n° 3" at 120 € gives
  "Huîtres n° 3 120,00 €", which a French reader may take for 3 120 €. End such a name in a word, as in
  "Huîtres n° 3 creuses", or send the long text.
- **The kitchen can undo a write-off.** It may not use that route, but it may delete the problem, which
  takes its replacements and its write-off with it. If it's noted again, all of it is asked for, even
  what had been replaced. Note the replacements again, and have the bookkeeper write it off again.
- **One estimate can mark many exact claims,** since the mark passes along the lines that they share.
  With a free line every week, one problem that's noted in pieces can mark a whole year of crates.
