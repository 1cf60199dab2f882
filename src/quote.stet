// Prices a whole article, from what each of its sentences matches.
part proofs/quote

import ./audit
import ./funding { Budget, Share }
import ./language { Language }
import ./pricing { Match }
import ./sentences { Sentence }

pub data Charge { language: Language, found: Match, cost: Size }

// One of an article's different sentences, with a charge for each language.
pub data Line { text: Text, words: Size, occurrences: Int, charges: List<Charge> }

// Every line has one charge for each share, and each share is the total of its charges.
pub type Quote { pub readonly lines: List<Line>, pub readonly shares: List<Share> }
  claim @shares.all_distinct(share => share.language)
  claim every share in @shares { not share.is_canceled }
  claim every line in @lines { line.is_charged_in(@shares.map(share => share.language)) }
  claim every share in @shares {
    share.cost == @lines.sum(line => line.cost_in(share.language))
  }

// Whether it has one charge in each of the languages, and no others.
pub spec fn Line.is_charged_in(self, languages: [Language]) -> Bool {
  @charges.all_distinct(charge => charge.language)
    and (every charge in @charges { languages.has(charge.language) })
    and (every language in languages {
      any charge in @charges { charge.language == language }
    })
}

pub spec fn Line.cost_in(self, language: Language) -> Int {
  @charges.sum(charge => if charge.language == language { charge.cost } else { 0 })
}

// `matches[s][l]` is sentence s's match in language l.
pub fn of(
  sentences: [Sentence],
  languages: [Language],
  matches: [List<Match>],
  budget: Budget,
) -> Quote {
  proved require languages.all_distinct(language => language)
  claim result.shares.sum(share => share.charged()) <= budget.words_left
  claim result.lines.size == sentences.size
  claim every at, line in result.lines { line.is_for(sentences[at], languages, matches[at]) }
  claim every language: Language {
    result.shares.any(share => share.language == language) == languages.has(language)
  }

  claim audit.is_in_priority_order(result.shares, budget.priority)
  claim audit.funded_in_turn(result.shares, budget)

  lines = List.filled_by(sentences.size, at => line_of(sentences[at], languages, matches[at]))
  shares = List.filled_by(languages.size, at => {
    Share { language: languages[at], cost: lines.sum(line => line.charges[at].cost) }
  })

  prove every at, share in shares {
    share.cost == lines.sum(line => line.cost_in(share.language))
  } by {
    prove every line in lines { line.cost_in(languages[at]) == line.charges[at].cost } by {
      cost_of_only_charge(line, at)
    }
  }

  ranked = funding.in_priority_order(shares, budget.priority)
  funded = funding.fund(ranked, budget)
  prove ranked.all_distinct(share => share.language)

  proof permutation_has_same_items(ranked, shares)
  prove every language in languages {
    any share in funded { share.language == language }
  }

  prove every share in funded { languages.has(share.language) }
  Quote { lines, shares: funded }
}

fn line_of(sentence: Sentence, languages: [Language], matches: [Match]) -> Line {
  claim result.is_for(sentence, languages, matches)

  words = sentence.words.size
  charges = List.filled_by(languages.size, at => {
    Charge { language: languages[at], found: matches[at], cost: pricing.price(matches[at], words) }
  })

  Line { text: sentence.text, words, occurrences: sentence.occurrences, charges }
}

pub spec fn Line.is_for(self, sentence: Sentence, languages: [Language], matches: [Match]) -> Bool {
  @text == sentence.text
    and @words == sentence.words.size
    and @charges.size == languages.size
    and every at, charge in @charges {
      charge.language == languages[at]
        and matches.get(at) == charge.found
        and charge.cost == pricing.price(charge.found, @words)
    }
}

pub fn Line.cost(self) -> Size {
  claim result == @total()

  @charges.sum(charge => charge.cost)
}

// The cost, for claims, where it can't overflow.
pub spec fn Line.total(self) -> Int { @charges.sum(charge => charge.cost) }

pub fn Line.paid_languages(self) -> List<Language> {
  claim result == @languages_with_a_cost()

  @charges.filter(charge => charge.cost > 0).map(charge => charge.language)
}

pub spec fn Line.languages_with_a_cost(self) -> List<Language> {
  claim if @charges.all_distinct(it => it.language) { result.all_distinct(language => language) }
  claim every charge in @charges { charge.cost == 0 or result.has(charge.language) }
  claim every language in result {
    any charge in @charges { charge.language == language and charge.cost > 0 }
  }

  @charges.filter(charge => charge.cost > 0).map(charge => charge.language)
}

pub fn Quote.cost(self) -> Size {
  claim result == @shares.sum(share => if share.is_funded { share.cost } else { 0 })

  @shares.sum(share => share.charged())
}

// The orders that earned these lines' discounts.
pub fn earlier_orders(lines: [Line]) -> List<Int> {
  claim every line in lines {
    every charge in line.charges {
      if charge.found.earlier() is some(id) { result.has(id.0) }
    }
  }

  // An order that's listed for no reason couldn't be canceled.
  claim every number in result {
    any line in lines {
      any charge in line.charges { charge.found.earlier()?.0 == number }
    }
  }

  Set.of(lines.flat_map(line => line.charges.filter_map(charge => charge.found.earlier()?.0)))
    .keys()
}

// The lines as they're billed, without the languages that didn't fit.
pub fn Quote.funded_lines(self) -> List<Line> {
  claim result.size == @lines.size
  claim every at, line in result {
    line.text == @lines[at].text
      and line.words == @lines[at].words
      and every charge in line.charges { @lines[at].charges.has(charge) }
  }

  claim every line in result { line.is_charged_in(funded_languages(@shares)) }
  claim every share in @shares {
    share.charged() == result.sum(line => line.cost_in(share.language))
  }

  claim result.sum(line => line.total()) == @shares.sum(share => share.charged())

  funded = @shares.filter(share => share.is_funded).map(share => share.language)
  billed = @lines.map(line => line.only_in(funded))
  prove every share in @shares { funded.has(share.language) == share.is_funded }
  prove every share in @shares {
    share.charged() == billed.sum(line => line.cost_in(share.language))
  } by {
    prove billed.map(line => line.cost_in(share.language))
      == @lines.map(line => if share.is_funded { line.cost_in(share.language) } else { 0 })
  }

  prove every line in billed {
    line.total() == @shares.sum(share => line.cost_in(share.language))
  } by {
    total_by_language(line, @shares)
  }

  proof sum_by_rows_or_columns(
    billed,
    @shares,
    (line, share) => line.cost_in(share.language),
    line => line.total(),
    share => share.charged(),
  )

  billed
}

pub spec fn funded_languages(shares: [Share]) -> List<Language> {
  shares.filter(share => share.is_funded).map(share => share.language)
}

fn Line.only_in(self, languages: [Language]) -> Line {
  claim result.text == @text and result.words == @words
  claim every charge in result.charges { @charges.has(charge) and languages.has(charge.language) }
  claim every charge in @charges {
    result.charges.has(charge) or not languages.has(charge.language)
  }

  claim if @charges.all_distinct(it => it.language) {
    result.charges.all_distinct(it => it.language)
  }

  claim every language: Language {
    result.cost_in(language) == if languages.has(language) { @cost_in(language) } else { 0 }
  }

  Line { ..self, charges: @charges.filter(it => languages.has(it.language)) }
}

pub fn Line.without(self, language: Language) -> Line {
  claim result.is_without(self, language)

  Line { ..self, charges: @charges.filter(charge => charge.language != language) }
}

// Whether it's the earlier line with all of its charges but those in the language.
pub spec fn Line.is_without(self, earlier: Line, language: Language) -> Bool {
  @text == earlier.text
    and @words == earlier.words
    and @occurrences == earlier.occurrences
    and @charges == earlier.charges.filter(charge => charge.language != language)
}

pub fn Line.relies_on(self, number: Int, language: Language) -> Bool {
  @charges.any(charge => charge.language == language and charge.found.earlier()?.0 == number)
}
