# Reviews
Bugs 1 to 4 below have since been mended, and the backlog now notices the edits that it missed. Bugs 5
and 6 haven't been taken up.

## 2027-01-08, at 270a185
Three bugs, all seen in the built server. None is in canceling a language, and no data was lost.

### Bugs, worst first
**1. Swapping two sentences is charged in full if the first ends in some kinds of link or footnote.**
Order the first text in fr, and then the second:

    [Read the guide.](/billing "Billing") Refunds take five business days.
    Refunds take five business days. [Read the guide.](/billing "Billing")

- Right: the second costs 0. SPEC.md says that reordering costs nothing, and NOTES.md that a link's
  address or a footnote may come between a stop and its space. It isn't one of the gaps that the owner
  settled, since a stop marks this sentence's end.
- Seen: each costs 10. The first bill has both sentences as one, and the second has both as `new`, so
  the untouched "Refunds take five business days." is paid for twice.
- Also charged in full in that place: `[Read the guide.][billing]`, `[Read the guide.](/find?tag[]=pay)`,
  and `Fees may apply.` followed by `†`, `\*`, `[a]`, `[1,2]` or `<sup>1</sup>`. So is swapping two
  sentences that have just `<br>` between them in a table cell. `[Read the guide.](/billing)`,
  `[Read the guide.][1]` and `Fees may apply.*` cost 0, as they should.

**2. After a large catch-up in Thai, a long article can't be quoted or ordered.**
With an allowance of 0, submit 150 articles in eight languages. Each has 20 paragraphs of about 430
Thai letters, one to a line. (Each paragraph was 120 words, drawn unevenly from 1,000 made-up ones of
2 to 5 letters.) Raise the allowance, and catch up. Then order a new article of 75 such paragraphs,
which is 95,657 bytes and within every limit.
- Right: 201 in a few seconds. If the same 150 articles are ordered with words to spare, the very same
  work is paid for, and this order takes 4.5 s.
- Seen: the quote gets 504 after 30 s. The order gets 503 after 30 s, again on a retry, and even in
  just one language. It doesn't reach the backlog either. A quote for 20 paragraphs takes 11 s, against
  1.2 s, and the catch-up itself took 6 minutes, against 90 s for the 150 orders.
- With 100 articles, the order just got through, in 28 s. English-like text was fine: after a catch-up
  of 300 articles of 100 sentences in eight languages, 1,300 new sentences took 1.6 s.

**3. Swapping two sentences costs half price if a Markdown mark touches one of them.**
Order the first text in fr, and then the second:

    >Refunds take five business days. Contact support for more help.
    >Contact support for more help. Refunds take five business days.

- Right: the second costs 0, as it does with a space after the ">". It's only a reordering, and
  README.md doesn't list it among the moves that cost words.
- Seen: it costs 6, as two near matches.
- It's the same in a table cell with no padding (`|Refunds … help.|`), after a bullet with no space
  (`✅Refunds`, `-Refunds`), and with a hard line break (`days.\` at the end of a line).

### For the owner to decide
These are gaps that README.md or NOTES.md names, or that follow from one. Each was tried.
- **A changed price in mid-sentence can go unnoticed.** "The fee is Rs. 99.50 (tax included)." is
  billed as "The fee is Rs." and "(tax included).". Changing it to 49.50 is a free exact match, and if
  that's ordered in fr, de doesn't enter the backlog, so German keeps the old price. So too for
  "max. 2.5 Mbit/s" and "tel. (030) 12 34 56". You accepted this for a sentence's start, but it also
  happens after any abbreviation that isn't listed, where README.md's "put a word before it" is already met.
- **So can "| ✅ | Export to PDF |" becoming "| ❌ | Export to PDF |",** as you accepted. Since then the
  backlog has come to rest on the same matching, so it misses such changes too.
- **A free resubmission blocks a language's cancel** (NOTES.md's open question). Order a text in two
  languages, resubmit it unchanged, and have that delivered. The first order is still open, but its
  unwanted language gets 409 `relied_on` for good. The ticket lists no such refusal.
- **A late retry of a 402 makes the old text current again,** as README.md warns.
- **Thousands of nearly identical sentences can hold up other writers.** Ordering 2,000 lines of "Error
  N means that the upload failed." in de took 14 s, with 20,000 paid for in fr. Of eight such orders
  sent at once, each in its own language, with 2,000 paid for, two got 503 after 30 s.

### Tried, with nothing found
- 6,750 random steps against a separate model: orders, 402s, reserves, both cancels, deliveries,
  dismissals, catch-ups and restarts. It checked the costs, the held words, the backlog and its summary,
  and the pages of orders and costly edits.
- Eight callers at once, with six kills, for 10,600 orders. Nothing acknowledged was lost, nothing was
  refunded or paid for twice, and no discount came from canceled work. A catch-up of 2,400 orders that
  was killed and retried cost just what the summary said.
- Strangers, writers on the manager's routes, a removed writer and a new one of the same name, repeated
  and reused keys, odd article names, and bad ids, cursors and months.
- Canceling languages on data from the first release and from the last.
- The largest texts, 50 languages, 100,000 orders, and a backlog of 300,000 entries.

Not tried: the turn of a month, and disk faults.

## 2027-01-08, a second look, at 3d8ddd6
Three more bugs, all seen in the built server. None loses data. The three above still stand.

### Bugs, worst first
**4. Changing straight apostrophes to curly ones can cost full price.**
Word processors make this change unasked. Order the first text in fr, and then the second:

    If you can't sign in, don't retry.
    If you can’t sign in, don’t retry.

- Right: the second is `near` at distance 0, and costs 4. NOTES.md says so of any "change of just case
  or punctuation".
- Seen: it's `new`, and costs 7. With one apostrophe, as in "You can’t undo this.", the price is right
  but the distance is 1.
- Some changes of just case are `new` too: Turkish "Fatura iptal işlemi" to "Fatura İptal İşlemi" costs
  3 and not 2, and "Größe ändern" to "GRÖSSE ÄNDERN" costs 2 and not 1.
- So is putting an invisible soft hyphen (U+00AD) after the "Re" of "Refunds take five days.". That
  costs 5, for a sentence of four words.

**5. Resubmitting a Thai article during a catch-up holds up other writers, and can end the catch-up with 500.**
With an allowance of 0, submit 120 articles in eight ranked languages. Each has 20 lines of 430
characters of Thai. (They were real messages from programs, joined at random.) Submit "big" last, with 75
such lines, which is 94,988 bytes. Raise the allowance and catch up. Half a second later, submit "big"
again, unchanged, in fr. Until the catch-up ends, keep ordering "Hi there." as another article.
- Right: the catch-up ends with 200, and the small orders are quick. NOTES.md says that an entry that's
  been submitted again is ordered in its new text, and that writers' orders go on meanwhile. Without the
  resubmission that's what happens, and the slowest small order takes 0.05 s.
- Seen: small orders waited 4, 6, 8, 9 and 10 s. After 190 s the catch-up got 500 `unsure`, at "big" in
  the sixth language. 243 entries were left, with the last two languages untried. A retry finished it.
- With 70 articles, and "big" resubmitted in another language, it got through, but eight small orders
  waited 2 to 10 s. With 300 English articles, the longest wait was 0.4 s.

**6. A change of just spacing, or of the emphasis around a heading, isn't always free.**
Order the first text in fr and de, and then the second in fr:

| First | Second | Cost |
|-|-|-|
| `Voulez-vous continuer?` | `Voulez-vous continuer ?` | 2 of 3 |
| `iPhoneでSafariを開きます。` | `iPhone で Safari を開きます。` | 4 of 8 |
| `Change your billing address` | `**Change your billing address**` | 2 of 4 |
| `*Change your billing address*` | `_Change your billing address_` | 2 of 4 |
| `Billing` | `**Billing**` | 1 of 1 |

- Right: each costs 0, and de doesn't wait. NOTES.md says that an exact match ignores spacing, and
  README.md that it ignores "quotes, brackets or emphasis around it". (NOTES.md says "after its stop", so
  the two differ on a heading or a list item, which has none. With a stop, it's free.)
- Seen: the costs above, and de enters the backlog at the same cost.
- It's the same for padding `|Plan|Monthly price|` to `| Plan | Monthly price |`, as a Markdown
  formatter does, and for a zero-width space (U+200B) before a sentence.

**More inputs for bugs 1 and 3.** Swapping two sentences should cost 0, but costs:
- 9 of 9 in `Refunds take five days.&nbsp; Contact support for help.`
- 7 of 14 from `もう一度試してください。エラー!` to `エラー!もう一度試してください。`. With `失敗!` it's free.
- 4 of 7 in a line of Hebrew that starts with an invisible right-to-left mark (U+200F).

### For the owner to decide
These follow from rules in NOTES.md. Each was tried.
- **A changed answer can leave other languages saying the opposite.** In a FAQ that has "Yes." and "No."
  elsewhere, change "Can I get a refund? Yes." to "No.", and order it in fr. German doesn't enter the
  backlog, since the set of sentences is the same. Nor does it when the steps "Back up your data." and
  "Erase the phone." change places.
- **So can a symbol that carries the meaning at a sentence's start.** These are free exact matches that
  the backlog misses: "⌘ + C copies the text." to "⌥ + C …" (both are billed as "C copies the text."),
  `_id` to `id`, `~/bin` to `/bin`, "~50 users" to "50 users", and striking out `~~Refunds are free.~~`.
- **A catch-up buys a canceled language again if the order first got 402.** Order in fr and de, get 402,
  and retry with the same key once there are words. Cancel de. It's back in the backlog, and the next
  catch-up pays for it, unless the manager dismisses it.
- **An article that's larger than the whole allowance stops later languages every month.** With 15 words
  a month, 20 waiting in fr and 10 in de, three months' catch-ups ordered nothing. The reply doesn't say why.
- **A link's address is charged as words.** "See [the guide](…)." cost 17 with a help center's usual long
  address, and was `new` again when just the address changed.

### Tried, with nothing found
- The turn of a month, on a simulated clock: canceling last month's language, reserves, catching up on
  last month's backlog, both months' costly edits, an expired key, and a restart.
- Catch-ups that were cut short by failing disk writes, low memory, a logout and SIGTERM. Each went on
  when it was retried, for just what the summary said.
- Each data file cut short, changed, emptied and removed, after a kill and after a clean stop. The server
  had every bill or refused to start, but for a journal cut short after a kill. It took that for a torn
  write, logged it, and kept the orders before the cut. Also a linked data folder, and two servers on one.
- 18,600 charges on real English sentences, against a search of every paid one. Each named the closest
  match, and none that was `new` had one.
- Real text in 24 languages, refused, caught up, and then resubmitted for nothing with its lines shuffled.
- An article of 2,000 sentences caught up in 50 languages, and then resubmitted, edited and canceled.
- Up to 100 KB of stops, brackets or combining marks, misspelled fields, a caller who hangs up before a
  402, 32 summaries at once in 512 MB, 260 writers, the manager removing herself, and restarts with an
  old password or a writer's name in the manager's settings.

Not tried: a month that turns in the middle of a catch-up, and restoring a backup.
