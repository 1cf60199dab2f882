# Translation Word Allowance

This is an HTTP service for a help center whose writers share a monthly allowance of translated words.
Writers edit the same articles all the time, so the service charges only for what has changed. A writer
submits an article's text and its target languages. The service splits the text into sentences, and
compares each with the work that has already been paid for in each language.

| Match | When | Cost in each language |
|-|-|-|
| `exact` | The same sentence was paid for, apart from marks around it such as quotes or a bullet | Nothing |
| `near` | The word-level edit distance is at most a quarter of the longer sentence | Half its words, rounded up |
| `new` | Otherwise | Its words |

A localization manager sets the allowance, and says which languages go first when words run short.

## Running it
Build the server, and name the manager the first time that you start it:

    stet build
    MANAGER_NAME=maria MANAGER_PASSWORD='a long password' tmp/main

It listens on 127.0.0.1:8080 and keeps its data in data/. HOST, PORT and DATA change those. In another
terminal, log in, set the plan, order an article and ask what an edit to it would cost:

    token=$(curl -s 127.0.0.1:8080/login --json '{"name":"maria","password":"a long password"}' | sed 's/.*"token":"\([^"]*\)".*/\1/')
    api() { curl -s -H "Authorization: Bearer $token" "127.0.0.1:8080$@"; echo; }
    api /plan -X PUT --json '{"monthly_words":10000,"priority":["fr","de"]}'
    api /orders --json '{"article":"billing","text":"Open the billing page.","languages":["fr","de"]}'
    api /quotes --json '{"article":"billing","text":"Open the new billing page.","languages":["fr","de"]}'

The order costs 8, which is four words in each of two languages. The quote answers this, on one line:

    {"cost":6,
     "languages":[{"language":"fr","cost":3,"funded":true},{"language":"de","cost":3,"funded":true}],
     "sentences":[{"sentence":1,"text":"Open the new billing page.","words":5,"occurrences":1,"cost":6,
       "charges":[{"languages":["fr","de"],"match":"near","cost":3,
         "earlier":{"order":1,"sentence":1,"text":"Open the billing page.","distance":1}}]}]}

The edit adds one word, so it's a near match, and the charge names the sentence that earned the discount.
A charge's `cost` is for each of its languages. If there are several sentences, the costliest comes first.

## Orders, reserves and the backlog
Work is paid for when it's ordered. Until the manager marks an order delivered, its writer can cancel it,
or just one of its languages, and get the words back.

When words run short, an order's languages are funded in the manager's order. The manager can also
give a ranked language a *reserve* for each month. What it hasn't spent of that is *held*, and the
languages ranked after it can't spend those words. So an order can get 402 while words are left, and
`GET /allowance` shows why.

What isn't funded isn't lost. An article waits in the *backlog*, in each language that it's wanted in,
until that language has its current text. So an edit that's ordered in one language makes the article
wait in its others, even if the edit is free. The manager can see what the backlog would cost, *catch up*
on it when there are words, or dismiss an article from it. Nothing is ordered automatically.

NOTES.md has the finer rules.

## Routes
| Route | Who | What it does |
|-|-|-|
| `POST /orders` | Writers | Charges `{article, text, languages}`. A language that doesn't fit has `"funded":false`, and if none fits, it answers 402. What isn't funded waits in the backlog |
| `POST /quotes` | Writers | Prices the same body, and saves nothing |
| `GET /orders`, `GET /orders/:id` | Writers | Lists orders, newest first, or shows one's bill. `?article=` lists just one article's |
| `POST /orders/:id/cancel` | Its writer | Refunds it. If other orders have discounts from it, a 409 lists them |
| `POST /orders/:id/cancel-language` | Its writer | Refunds just `{language}`. A 409 says `delivered`, `canceled`, `not_funded` or `last_language`, or `relied_on` with the orders that have discounts from it in that language |
| `GET /backlog` | Writers | Lists each waiting article and language, or just those in `?language=`, with what a quote would give |
| `GET /backlog/summary` | Writers | Says what catching up on all of it would cost, in each language |
| `GET /costly-edits` | Writers | Ranks the sentences that were paid for this month, or in `?month=2027-03` |
| `GET /allowance`, `GET /plan` | Writers | Shows this month's words used, left and held for each reserve, or the plan |
| `PUT /plan` | Manager | Sets `{monthly_words, priority, reserves}`. `reserves` is an optional list of `{language, words}` |
| `POST /backlog/catch-up` | Manager | Orders the waiting entries that fit, for at most the optional `{max_words}` |
| `POST /backlog/dismiss` | Manager | Stops wanting `{article, languages}`, or the article in all languages if they're left out |
| `POST /orders/:id/deliver` | Manager | Marks it translated, so that it can't be canceled |
| `POST /members`, `GET /members`, `DELETE /members/:id` | Manager | Adds a writer as `{name, password}`, lists members, or removes a writer |
| `POST /password`, `POST /logout` | Writers | Takes `{old_password, new_password}`, or ends the session |
| `POST /login`, `GET /healthz` | Anyone | Gives a token for `{name, password}`, or says that it's up |

The manager may do all that a writer may, and cancel anyone's order or one of its languages.
Orders, edits and the backlog are listed in pages: pass `limit`, and the last page's `next` as `from`.
A write that's retried with the same `Idempotency-Key` header is done once. If its bill was very large,
the retry gets 409 `already_done` in place of it. A retry of a catch-up that was cut short goes on from
where it stopped.

## What's proved, and what's only tested
The proofs start once an article has been split into sentences and words, and end at what's saved.
The splitting is only tested. Where it goes wrong, a moved sentence can be charged again, or a changed
figure can pass as an exact match. The known cases are under Limits. The proofs also trust the store
to keep its rows, and say nothing of a request that panics or runs out of time.

**Proved for every route, and also checked on every write** (src/state/rules.stet):
- No order takes a month over its allowance, and a month's words used are the total cost of its
  uncanceled orders.
- An order costs what its bill adds up to, and each charge is the price of its match: exact, near or
  new. A near match is never free or full price.
- Every discount names a sentence that's been paid for in that language, and an exact match has the
  same text, apart from the marks around it.
- Nobody pays twice for a sentence in one language, even if an order repeats it. Only a cancel makes
  it cost words again.
- Within one order, languages are taken in the manager's order. Each is funded if it fits in the
  month's words left, less those held for languages ranked ahead of it. Once one doesn't fit, no later
  one takes words, but a free one always goes ahead.
- Only the manager changes the plan or marks an order delivered, and a writer cancels only their own.
- An order is canceled or delivered at most once. Its bill is never added to, and only ever loses the
  charges of a language that's canceled.
- A language is canceled only while it's funded, in an open order that funds another, and is never
  funded there again. The order's cost and its month's words fall by just what that language cost.
  All of its charges leave the bill, the other languages keep theirs, and no other order changes.
- An order isn't canceled while an uncanceled one has a discount from it. A cancel removes all of the
  order's sentences from those that can be matched, and a language's cancel does so in just that
  language. Nothing else removes any.
- Only the manager catches up or dismisses. That a dismissal doesn't reach later orders is only tested.
- The orders of one catch-up cost no more than its `max_words` together, and that limit never changes.
  Each keeps the rules above. It's only tested that a catch-up takes its languages in the manager's
  order, and that a retry finds the same catch-up.

**Checked on every write, and not proved** (src/state/rules.stet):
- A catch-up's order is for one language that the article is waiting in, with its current text and
  that text's writer. The check uses the same code as the backlog to say what's waiting.

**Proved for every route, with no check at run time** (src/promises.stet):
- A near match's distance is the fewest words to add, remove or replace to get the sentence that it
  names.
- A new bill has one charge for each sentence in each funded language, and none in any other. Those in
  a language add up to that language's cost.
- After an order, the words left cover all that's still held ahead of each language that it paid for.
- No uncanceled order has a discount from a canceled order or language, and every sentence on its bill
  still counts as paid for. This is proved only for a server that started with no data on this
  release. Older data rests on the checks of the release that saved it.

**Proved, of placing and canceling an order** (src/ledger.stet):
- A language in which all of the sentences have been paid for is accepted and costs nothing, in
  whatever order they come, and even with no words left.
- An order isn't refused for lack of words if one language would fit at full price, beside the words
  held ahead of it. It has just the languages that were asked for, and its bill has every sentence.
- An open order can be canceled by its writer or the manager, unless an uncanceled order is recorded
  as having a discount from it. That only real discounts are recorded is only tested.
- They can also cancel one of its funded languages, unless it's the only one, or another order has a
  discount from it in that language. That the language's charges add up to its cost is checked on
  every call.

**Only tested:**
- Splitting text into sentences and words, and so finding the same sentences after a reordering. That
  includes which words count as the same, whatever their case or punctuation.
- Which marks around a sentence are ignored when two are compared.
- That a sentence billed as new had no near match, that a near match is the closest, and how long the
  search takes.
- Working out the words left and the words held, which the rules on funding take as given. A language's
  held words are its reserve less what it cost in the month's uncanceled orders, from any release.
- That a canceled language's discounts no longer stop an earlier order from being canceled.
- Which articles are waiting, the order of the backlog, and its costs. That includes that no language
  counts as up to date on a different text, and that a catch-up with enough words empties the backlog
  for what the summary said.
- That a catch-up tries every entry, and gives later languages only free ones after a skip.
- Which month it is, and that languages which the manager didn't rank keep the order that they were
  asked for in.
- Reading requests, signing in, and the replies, including quotes and the list of costly edits.
- Upgrading sentences that an earlier release split differently, and that its bills read as they did.
  The proof that paid work stays free doesn't cover such a change of release.
- Races, crashes and disk faults.

The tests write articles from known sentences, and reorder and renumber them. They also compare the
server with a plain model of the rules, on sentences that are near after several edits, and under
reserves that change between orders. The model checks the backlog and its summary after every step,
and each catch-up's bills. It cancels languages too, and ends by checking what each sentence costs on
every bill and in the costly edits. slow/thai.stet times a long Thai order after a large catch-up, and
is run by hand.

## Limits
### Edits that can cost words, though no word changed
- Adding or removing a space can, as in "continuer ?" or a table's padding. So can putting emphasis
  around a heading.
- Rewrapping a paragraph does, since a line break ends a sentence. Keep each paragraph on one line.
- Moving a sentence does if nothing marks where it starts. That's so after a label such as "Note:" or
  `<p>`, after a bare "3", after a sentence that ends in "Dr." or in Greek's ";", for ".NET" right
  after "。", and in Thai, where a whole line is one sentence. Give it a line of its own, with no label.
- So does moving a Chinese or Japanese sentence that follows a footnote in letters, as in "。[a]", which
  can't be told from a button's name. It's the same after a narrow "!" or "?" that follows a Latin
  letter or a digit, as in "OK!", which can't be told from "Yahoo!". Put a space after either.
- So does moving a sentence to or from a mark that then touches a digit, a step's letter or an
  abbreviation, as in ">5 tries" or ">a) Open". The mark hides an abbreviation, so ">Dr. Lee is in." is
  billed as two sentences. Put a space after the mark.
- So does renumbering a step whose number reads as an amount, as in "1.2 open it" or "| 1.2 | Open it |".

### Markup on the bill
- HTML tags and link addresses are charged as words.
- After a Chinese or Japanese stop, a `<sup>`, a footnote such as "[1,2]", or a link's title or reference
  is billed as a sentence of its own. Moving it is free.
- Anything in square brackets between a stop and a space is taken for a footnote, so "a?.[b] c" is two
  sentences.

### Changes that are free, though they may matter
The backlog notices all of these, so the article's other languages still wait for them.
- Whatever looks like a bullet or a step number at a sentence's start is left off the bill. That
  includes a "✅" that becomes "❌", the "J." of "J. Smith", the day in "3. März" or "15.01.27
  Maintenance", the "1.5" of "1.5 - 2 hours" or "1.5 倍", and the day in "1. Pay by Jan. 2. Then wait."
- A figure after an unlisted abbreviation, as in "Rs. 99.50 (tax included)", can be left off the bill too.
- Most symbols that touch a sentence's first word, or follow its stop, aren't compared. So changing
  "⌘C" to "⌥C" or "-v" to "+v" there is an exact match.

### The backlog
- Each retry of an order that got 402 is a new submission, even with the same `Idempotency-Key`. So a
  late retry makes its text current again, in place of any that was submitted since, and that's the
  text that a catch-up will order.
- A canceled language waits again if an earlier try of the order got 402.
- An article that's larger than the whole allowance holds up later languages in every catch-up, until
  it's dismissed.
- Earlier releases kept only a text's sentences. If one of them took the current text, or the one that a
  language has, a change of just order, repeats, bullets or step numbers isn't noticed there. To be
  sure of such an edit, order it in all of the article's languages, which costs nothing more.

### Size, time and memory
An order may have 100,000 bytes of text, 2,000 different sentences of up to 4,000 bytes each, and 50
languages.
- Allow about 250 MB for 100,000 paid sentences, and 500 MB for 240,000. A catch-up pays for each
  language apart, so it adds a paid sentence for each. With 240,000, a start takes 4 to 8 seconds.
- An article of 100 sentences is priced in about 0.1 seconds. It can take several seconds if thousands
  of paid sentences are nearly identical, or if they're long and in a script such as Thai.
- Give a catch-up a long timeout. For 300 articles of 100 sentences in eight languages it takes up to a
  minute, and the backlog's summary takes up to 13 seconds. For 150 Thai articles it can take over 10
  minutes.
- Resubmitting a long Thai article during a large catch-up can hold up other writers. A wait of 5 seconds
  has been measured.
- Canceling a language holds up other writes while it reads the bills that have discounts from its
  order. That takes 3 seconds for 25,000 of them.
