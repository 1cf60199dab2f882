// Prices a whole article, from what each of its sentences matches.
import ./audit
import ./funding { Share }
import ./language { Language }
import ./pricing { Match }
import ./sentences { Sentence }

pub data Charge { language: Language, found: Match, cost: Size }

// One of an article's different sentences, with a charge for each language.
pub data Line { text: Text, words: Size, occurrences: Int, charges: List<Charge> }

pub data Quote { lines: List<Line>, shares: List<Share> }

// `matches[s][l]` is sentence s's match in language l.
pub fn of(
  sentences: [Sentence],
  languages: [Language],
  matches: [List<Match>],
  priority: [Language],
  words_left: Size,
) -> Quote {
  claim result.shares.sum(share => share.charged()) <= words_left
  claim result.lines.size == sentences.size
  claim every at, line in result.lines { line.is_for(sentences[at], languages, matches[at]) }
  claim audit.is_in_priority_order(result.shares, priority)
  claim audit.funded_in_turn(result.shares, words_left)

  lines = List.filled_by(sentences.size, at => line_of(sentences[at], languages, matches[at]))
  shares = List.filled_by(languages.size, at => {
    Share { language: languages[at], cost: lines.sum(line => line.charges[at].cost) }
  })

  ranked = funding.in_priority_order(shares, priority)
  funded = funding.fund(ranked, words_left)
  prove every at in 0..funded.size {
    funded[..at + 1].sum(each => each.cost) == ranked[..at + 1].sum(each => each.cost)
  } by {
    prove funded[..at + 1].map(each => each.cost) == ranked[..at + 1].map(each => each.cost)
  }

  Quote { lines, shares: funded }
}

fn line_of(sentence: Sentence, languages: [Language], matches: [Match]) -> Line {
  claim result.is_for(sentence, languages, matches)

  words = sentence.words.size
  charges = List.filled_by(languages.size, at => {
    Charge { language: languages[at], found: matches[at], cost: pricing.price(matches[at], words) }
  })

  Line { text: sentence.text, words, occurrences: sentence.occurrences, charges }
}

pub spec fn Line.is_for(self, sentence: Sentence, languages: [Language], matches: [Match]) -> Bool {
  @text == sentence.text
    and @words == sentence.words.size
    and @charges.size == languages.size
    and every at, charge in @charges {
      charge.language == languages[at]
        and matches.get(at) == charge.found
        and charge.cost == pricing.price(charge.found, @words)
    }
}

pub fn Line.cost(self) -> Size {
  claim result == @total()

  @charges.sum(charge => charge.cost)
}

// The cost, for claims, where it can't overflow.
pub spec fn Line.total(self) -> Int { @charges.sum(charge => charge.cost) }

pub fn Line.paid_languages(self) -> List<Language> {
  claim result == @languages_with_a_cost()

  @charges.filter(charge => charge.cost > 0).map(charge => charge.language)
}

pub spec fn Line.languages_with_a_cost(self) -> List<Language> {
  claim if @charges.all_distinct(it => it.language) { result.all_distinct(language => language) }
  claim every language in result {
    any charge in @charges { charge.language == language and charge.cost > 0 }
  }

  @charges.filter(charge => charge.cost > 0).map(charge => charge.language)
}

pub fn Quote.cost(self) -> Size { @shares.sum(share => share.charged()) }

// The orders that earned these lines' discounts.
pub fn earlier_orders(lines: [Line]) -> List<Int> {
  claim every line in lines {
    every charge in line.charges {
      if charge.found.earlier() is some(id) { result.has(id.0) }
    }
  }

  Set.of(lines.flat_map(line => line.charges.filter_map(charge => charge.found.earlier()?.0)))
    .keys()
}

// The lines as they're billed, without the languages that didn't fit.
pub fn Quote.funded_lines(self) -> List<Line> {
  claim result.size == @lines.size
  claim every at, line in result {
    line.text == @lines[at].text
      and line.words == @lines[at].words
      and every charge in line.charges { @lines[at].charges.has(charge) }
  }

  claim every at, line in result {
    if @lines[at].charges.all_distinct(it => it.language) {
      line.charges.all_distinct(it => it.language)
    }
  }

  funded = @shares.filter(share => share.is_funded).map(share => share.language)
  @lines.map(line => Line { ..line, charges: line.charges.filter(it => funded.has(it.language)) })
}
