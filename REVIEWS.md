# Reviews

## 2027-01-08, at 270a185
Three bugs, all seen in the built server. None is in canceling a language, and no data was lost.

### Bugs, worst first
**1. Swapping two sentences is charged in full if the first ends in some kinds of link or footnote.**
Order the first text in fr, and then the second:

    [Read the guide.](/billing "Billing") Refunds take five business days.
    Refunds take five business days. [Read the guide.](/billing "Billing")

- Right: the second costs 0. SPEC.md says that reordering costs nothing, and NOTES.md that a link's
  address or a footnote may come between a stop and its space. It isn't one of the gaps that the owner
  settled, since a stop marks this sentence's end.
- Seen: each costs 10. The first bill has both sentences as one, and the second has both as `new`, so
  the untouched "Refunds take five business days." is paid for twice.
- Also charged in full in that place: `[Read the guide.][billing]`, `[Read the guide.](/find?tag[]=pay)`,
  and `Fees may apply.` followed by `†`, `\*`, `[a]`, `[1,2]` or `<sup>1</sup>`. So is swapping two
  sentences that have just `<br>` between them in a table cell. `[Read the guide.](/billing)`,
  `[Read the guide.][1]` and `Fees may apply.*` cost 0, as they should.

**2. After a large catch-up in Thai, a long article can't be quoted or ordered.**
With an allowance of 0, submit 150 articles in eight languages. Each has 20 paragraphs of about 430
Thai letters, one to a line. (Each paragraph was 120 words, drawn unevenly from 1,000 made-up ones of
2 to 5 letters.) Raise the allowance, and catch up. Then order a new article of 75 such paragraphs,
which is 95,657 bytes and within every limit.
- Right: 201 in a few seconds. If the same 150 articles are ordered with words to spare, the very same
  work is paid for, and this order takes 4.5 s.
- Seen: the quote gets 504 after 30 s. The order gets 503 after 30 s, again on a retry, and even in
  just one language. It doesn't reach the backlog either. A quote for 20 paragraphs takes 11 s, against
  1.2 s, and the catch-up itself took 6 minutes, against 90 s for the 150 orders.
- With 100 articles, the order just got through, in 28 s. English-like text was fine: after a catch-up
  of 300 articles of 100 sentences in eight languages, 1,300 new sentences took 1.6 s.

**3. Swapping two sentences costs half price if a Markdown mark touches one of them.**
Order the first text in fr, and then the second:

    >Refunds take five business days. Contact support for more help.
    >Contact support for more help. Refunds take five business days.

- Right: the second costs 0, as it does with a space after the ">". It's only a reordering, and
  README.md doesn't list it among the moves that cost words.
- Seen: it costs 6, as two near matches.
- It's the same in a table cell with no padding (`|Refunds … help.|`), after a bullet with no space
  (`✅Refunds`, `-Refunds`), and with a hard line break (`days.\` at the end of a line).

### For the owner to decide
These are gaps that README.md or NOTES.md names, or that follow from one. Each was tried.
- **A changed price in mid-sentence can go unnoticed.** "The fee is Rs. 99.50 (tax included)." is
  billed as "The fee is Rs." and "(tax included).". Changing it to 49.50 is a free exact match, and if
  that's ordered in fr, de doesn't enter the backlog, so German keeps the old price. So too for
  "max. 2.5 Mbit/s" and "tel. (030) 12 34 56". You accepted this for a sentence's start, but it also
  happens after any abbreviation that isn't listed, where README.md's "put a word before it" is already met.
- **So can "| ✅ | Export to PDF |" becoming "| ❌ | Export to PDF |",** as you accepted. Since then the
  backlog has come to rest on the same matching, so it misses such changes too.
- **A free resubmission blocks a language's cancel** (NOTES.md's open question). Order a text in two
  languages, resubmit it unchanged, and have that delivered. The first order is still open, but its
  unwanted language gets 409 `relied_on` for good. The ticket lists no such refusal.
- **A late retry of a 402 makes the old text current again,** as README.md warns.
- **Thousands of nearly identical sentences can hold up other writers.** Ordering 2,000 lines of "Error
  N means that the upload failed." in de took 14 s, with 20,000 paid for in fr. Of eight such orders
  sent at once, each in its own language, with 2,000 paid for, two got 503 after 30 s.

### Tried, with nothing found
- 6,750 random steps against a separate model: orders, 402s, reserves, both cancels, deliveries,
  dismissals, catch-ups and restarts. It checked the costs, the held words, the backlog and its summary,
  and the pages of orders and costly edits.
- Eight callers at once, with six kills, for 10,600 orders. Nothing acknowledged was lost, nothing was
  refunded or paid for twice, and no discount came from canceled work. A catch-up of 2,400 orders that
  was killed and retried cost just what the summary said.
- Strangers, writers on the manager's routes, a removed writer and a new one of the same name, repeated
  and reused keys, odd article names, and bad ids, cursors and months.
- Canceling languages on data from the first release and from the last.
- The largest texts, 50 languages, 100,000 orders, and a backlog of 300,000 entries.

Not tried: the turn of a month, and disk faults.
