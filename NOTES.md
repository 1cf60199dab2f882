# Notes

## Open questions
The spec is silent on these. Each says what the service does today.
- **What if an order is canceled after a later one got a discount from it?** The cancel is refused
  until the later order is canceled. The other choice, repricing the later order, would change a
  bill that its writer has already accepted.
- **How near is a near match, and what does it cost?** At most a quarter of the longer sentence's
  words differ, and it costs half of its words, rounded up.
- **Does a language that didn't fit wait for next month?** No. Articles change constantly, so a
  queue would spend next month's words on stale text. The writer submits again, which is free in
  the languages that were paid for.
- **When does work count as paid, and until when can it be canceled?** It's paid once it's ordered.
  It can be canceled until the manager marks it delivered.

## Rules that must always hold
1. Resubmitting text that was paid for, or reordering its sentences, costs nothing.
2. Nobody pays twice for a sentence in one language, even if an order repeats it.
3. Every discount names the earlier sentence that earned it, and canceled work never earns one.
4. An exact match is free, a near match costs less than full price, and a new sentence costs its
   words.
5. No order takes the month over its allowance, and the words used are just what its uncanceled
   orders cost.
6. When words run short, no language takes words ahead of one that the manager put first.
7. Only the manager changes the plan, and only an order's writer or the manager cancels it.
