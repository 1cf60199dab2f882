# Notes

## Rules that must always hold
README.md says what checks each of these, and its limits say where splitting a text falls short.
1. Resubmitting text that was paid for, or reordering its sentences, costs nothing.
2. Nobody pays twice for a sentence in one language, even if an order repeats it.
3. Every discount names the earlier sentence that earned it, and canceled work never earns one.
4. An exact match is free, a near match costs less than full price, and a new sentence costs its
   words. A near match gives its true distance. An order costs what its bill adds up to.
5. No order takes a month over its allowance, whatever the reserves, and no reserve stops work that
   costs nothing. A month's words used, in all and in each language, are just what its uncanceled
   orders cost in the languages that they still fund.
6. When words run short, no language takes words ahead of one that the manager put first, or spends
   those that are held for it.
7. Only the manager changes the plan, catches up or dismisses. Only an order's writer or the manager
   cancels it, or one of its languages. Nothing is ever ordered automatically.
8. Canceling a language gives back just what it cost, and no word is refunded twice. The order's other
   languages keep their charges, and no other order changes.
9. An article is in the backlog in a language just when it's waiting in it. No language counts as up
   to date on a text that differs from the current one in more than white space or how accents are
   encoded, unless an earlier release took one of the two.
10. A catch-up orders only current text that's waiting, even while others submit or cancel. It stays
    within `max_words`, retries included, and keeps every rule of other orders. With enough words and
    no other change, it empties the backlog for just what the summary said.
11. A new release changes no saved bill, and paid sentences keep earning their discounts. Only those
    that were wrongly joined may be charged once more, and the few others that the last section lists.

## Other rules
### Where a sentence ends
- Text is plain text or Markdown. A sentence ends at a line break, at a stop that's followed by a space
  or a table's "|", or at a Chinese or Japanese stop. So a heading needs a line of its own.
- The stops are "…" and those that Unicode lists for any script. A few abbreviations, such as "e.g."
  and "Dr.", don't end a sentence.
- Closing quotes, brackets, emphasis and tags, a link's address, title or reference, a footnote or an
  emoji may come between a stop and its space. A footnote is a sign such as "†" or "\*", a `<sup>`, or
  anything in square brackets. "![a]" is a picture unless it directly follows a word and has no address.
- `<br>`, `&nbsp;` and their other spellings count as a space, and not as a word, after a stop or before
  a sentence.
- A lone carriage return, a form feed and Unicode's other line breaks all count as line breaks.
- A straight quote or a `*` right after a Chinese or Japanese stop is shown with the sentence before
  it, even if it opens the next.

### Bullets and step numbers
- Bullets, step numbers and lone symbols at the start of a sentence aren't part of it. A step number
  looks like "3.", "b)", "(iv)", "[3]", "1.2", "Step 3:", "３．", "3、", "（3）" or "③".
- One that's in digits needs no space before a capitalized word, or before Chinese or Japanese, unless
  that starts like a particle, as in "②を押す" or "1.はじめに".
- A figure stays, even where it starts a sentence. That's a year, an area code, a number that ends its
  line or its table cell, a currency sign or one such as "<" before a digit, and a "1.2" before a word
  in lower case or a common unit, as in "1.2 hours" or "1.2 GB".
- In the middle of a line, "15." is a step number only if it's in a run of numbers with the one that
  starts the line. Otherwise it's a sentence of one word, as in "It ends Jan. 15."

### Words and matches
- A word is a run of letters and digits. "Can't", "3.50" and "example.com" are one each, and "e-mail"
  is two. A soft hyphen doesn't split one. In Chinese, Thai and other scripts that have no spaces, each
  character counts as a word.
- Words are compared without their case or the punctuation inside them. "ß" is "ss", and i, ı, I and İ
  are one letter. A figure keeps the place of its point, so "1,5" is "1.5" and "1,000" is "1000", but
  "1.5" isn't "15".
- An exact match ignores how much white space is between two words, how accents are encoded, and any
  marks before a sentence's first word or after its stop, such as quotes, emphasis, ">" or "✅". So does
  the count of a sentence's repeats. A sentence with no stop may also differ in a "|", a "\" or an
  invisible mark at its end.
- Stops, currency signs and `¿ ¡ @ / , ; :` aren't marks, but part of the sentence. So is whatever comes
  before a digit, as in ">50" or "✅5", apart from quotes, brackets, emphasis, "•", "|", "\" and
  invisible marks.
- Any other change of just case, spacing or punctuation is a near match at distance 0, unless it joins or
  parts words or sentences, as from "e-mail" to "email", or moves a figure's point. A sentence of one
  word is never a near match.
- Paid sentences earn discounts in any article, for any writer, and never expire. Sentences that are
  only near each other in one order earn none, as neither is earlier.
- A discount names the closest earlier sentence, in the order that paid for it. If several are as
  close, it may name any.
- Language tags ignore case, and are otherwise compared as they are, so "pt" and "pt-BR" share nothing.

### The allowance and reserves
- Months are calendar months in UTC, and unused words don't carry over. The allowance starts at 0.
- A change of allowance or reserves applies at once, even if it's below what's been used, and alters no
  saved order.
- Each language of an order is funded in full or not at all. One that isn't funded costs nothing and
  earns nothing. Those that the manager didn't rank go last, in the order that they were asked for.
- A plan may give each language in its `priority` one reserve, with the limits of `monthly_words`.
  Together they may be more than the allowance. A plan that's put without `reserves` has none.
- Each month starts with the whole reserve held. That falls by what the language costs in the month,
  even in orders from before the reserve was set, but never below 0.
- Each language of an order or a quote has to fit in the words left less those held for the languages
  ranked ahead of it, whether or not it asks for those. Both are counted after what the order has
  just charged. Every ranked language is ahead of an unranked one.
- A reserve is no cap on its own language, and holds nothing back from those ranked ahead of it. So
  more words may be held than are left. The words used and left take no account of reserves.
- A 402 may have the header `x-partly-done`. Stet's own `web.Client` then reports "may have been
  done", so read the status with its `send`.

### Canceling
- A refund goes to the month that was charged and to the language's reserve, and funds no other language.
- Even a free resubmission has discounts from an order, and so blocks its cancel. Once the resubmission
  is delivered, it does so for good.
- A language can be canceled even if it was free. It keeps its place and its `cost` in the order's
  `languages`, with `"funded":false` and `"canceled":true`, but leaves the costly edits. Canceling the
  whole order marks no more languages.
- A language's cancel is refused in this order: 400, 404, 403, and then 409 `delivered` or `canceled`,
  `not_funded`, `last_language` and `relied_on`. After `relied_on`, canceling just that language in the
  other orders is enough, unless it's their only one.
- For the backlog, the order never asked for a canceled language. The order is still a submission, so its
  text stays current, and waits in that language if another submission wants it there.

### The backlog
- A submission is a `POST /orders` that gets 201 or 402. Canceling its order withdraws it, so one
  that got 402 can't be withdrawn.
- Articles are told apart by their exact names. An article's current text is that of its latest
  submission that isn't withdrawn. It's wanted in each language that one of those has asked for since
  that language was last dismissed.
- It's waiting in a wanted language unless its latest uncanceled order that funded the language has
  the current text. So removing, moving or repeating a sentence, or changing a bullet or a step number,
  makes it wait, at a cost of 0.
- White space counts where it changes the sentences, as in "continuer ?" or when a paragraph is
  rewrapped. `<br>` and `&nbsp;` are text here, and not white space.
- Entries go by the manager's language order, then by the alphabet, and within a language by the
  oldest current submission. Resubmitting an article sends it to the back, even if it's unchanged.
- A `from` that the backlog didn't give gets the first page. An entry that moves between two pages,
  by a submission or a change of priority, may be on both or neither.
- `waiting`, in the reply to a catch-up or a dismissal, counts the whole backlog's entries.
- A dismissal with `"languages":[]` dismisses none, and one with `"languages":null` gets 400. An article
  whose submissions were all withdrawn can still be dismissed, which changes nothing.

### Catching up
- A catch-up with no limit has the body `{}`. One with no body, or with `"max_words":null`, gets 400.
- It tries each entry once, in the backlog's order as it was at the start. One that has been
  submitted again since is ordered in its new text, and one that no longer waits is passed over.
- An entry that doesn't fit the allowance, the reserves or `max_words` is skipped, and its language's
  other entries are still tried. Later languages, even unranked ones, then get only their free entries.
- Writers' orders go on while it runs, and may take words that it would have used. It's cut short
  after an hour.
- Its orders belong to the submission's writer, who may cancel them. They aren't submissions, so
  that undoes just the order. It doesn't give the catch-up more to spend.
- A retry with the same `Idempotency-Key` lists the orders of all its tries. After the catch-up has
  ended, a retry gets the same reply and orders nothing. A key lasts a day, as for any write.

### Members and reports
- One server is one help center, and every member sees every order.
- The manager chooses a writer's first password. A removed writer's orders stay.
- Costly edits include sentences that are wholly new, and leave out canceled orders.

### Data from earlier releases
- Their orders count against reserves, and count as submissions. Refusals from before there was a
  backlog are lost.
- A text that one of them took is compared and ordered as it would be split today. It has no saved
  wording, so it's the same as another text if their sentences are exact matches, in any order and
  however often. That goes for a catch-up's order of such a text too.
- A sentence that one saved with its step number is matched, and shown as a discount's source, without
  it. One that it saved with a `<br>` or `&nbsp;` that's now a space is matched without that, and shown
  with it.
- Sentences that one joined, as at a lone carriage return, a link or an Urdu stop, can't be parted, and
  are charged once more. So are those from which it dropped a figure, those that it cut short at a "Dr."
  right after `<br>`, and a step number that has only `<br>` after it.
