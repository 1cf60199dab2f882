part of ledger

// A language costs at most the article's words, and nothing if they've all been paid for.
proof fn cost_of_language(lines: [Line], sentences: [Sentence], paid: Memory, language: Language) {
  require lines.size == sentences.size,
    every at, line in lines { is_right(line, sentences[at], paid) }
  decreases lines.size
  claim lines.sum(line => line.cost_in(language)) <= sentences.sum(it => it.words.size)
  claim if is_paid_for(sentences, language, paid) { lines.sum(line => line.cost_in(language)) == 0 }

  line = lines.last() else return
  last = lines.size - 1
  cost_of_language(lines[..last], sentences[..last], paid, language)
  if line.charges.find_where(charge => charge.language == language) is some(at) {
    quote.cost_of_only_charge(line, at)
  }
}
