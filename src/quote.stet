// Prices a whole article, from what each of its sentences matches.
import ./audit
import ./funding { Share }
import ./language { Language }
import ./pricing { Match }
import ./sentences { Sentence }

pub data Charge { language: Language, found: Match, cost: Size }

// One of an article's different sentences, with a charge for each language.
pub data Line { text: Text, words: Size, occurrences: Int, charges: List<Charge> }

pub data Quote { lines: List<Line>, shares: List<Share> }

// `matches[s][l]` is sentence s's match in language l.
pub fn of(
  sentences: [Sentence],
  languages: [Language],
  matches: [List<Match>],
  priority: [Language],
  words_left: Size,
) -> Quote {
  claim result.shares.sum(share => share.charged()) <= words_left
  claim audit.is_in_priority_order(result.shares, priority)
  claim audit.funded_in_turn(result.shares, words_left)

  lines = List.filled_by(sentences.size, at => line_of(sentences[at], languages, matches[at]))
  shares = List.filled_by(languages.size, at => {
    Share { language: languages[at], cost: lines.sum(line => line.charges[at].cost) }
  })

  ranked = funding.in_priority_order(shares, priority)
  funded = funding.fund(ranked, words_left)
  prove every at in 0..funded.size {
    funded[..at + 1].sum(each => each.cost) == ranked[..at + 1].sum(each => each.cost)
  } by {
    prove funded[..at + 1].map(each => each.cost) == ranked[..at + 1].map(each => each.cost)
  }

  Quote { lines, shares: funded }
}

fn line_of(sentence: Sentence, languages: [Language], matches: [Match]) -> Line {
  claim result.charges.size == languages.size
  claim every at, charge in result.charges {
    charge.language == languages[at]
      and charge.found == matches[at]
      and charge.cost == pricing.price(charge.found, sentence.words.size)
  }

  words = sentence.words.size
  charges = List.filled_by(languages.size, at => {
    Charge { language: languages[at], found: matches[at], cost: pricing.price(matches[at], words) }
  })

  Line { text: sentence.text, words, occurrences: sentence.occurrences, charges }
}

pub fn Line.cost(self) -> Size { @charges.sum(charge => charge.cost) }

pub fn Line.paid_languages(self) -> List<Language> {
  @charges.filter(charge => charge.cost > 0).map(charge => charge.language)
}

pub fn Quote.cost(self) -> Size { @shares.sum(share => share.charged()) }

// The orders that earned these lines' discounts.
pub fn earlier_orders(lines: [Line]) -> List<Int> {
  Set.of(lines.flat_map(line => line.charges.filter_map(charge => charge.found.earlier()?.0)))
    .keys()
}

// The lines as they're billed, without the languages that didn't fit.
pub fn Quote.funded_lines(self) -> List<Line> {
  funded = @shares.filter(share => share.is_funded).map(share => share.language)
  @lines.map(line => Line { ..line, charges: line.charges.filter(it => funded.has(it.language)) })
}
