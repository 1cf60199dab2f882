// The translation memory: the sentences that have been paid for, and the search for a match.
import server/store
import ./language { Language }
import ./pricing { Match, SentenceId }
import ./sentences { Sentence }

// `languages` are those that this order paid for. Other orders may have paid for the same text in
// other languages.
pub data PaidSentence { text: Text, languages: List<Language> }

pub data Indexes { text: store.Index<Text> }

pub Indexes is store.Indexes<SentenceId, PaidSentence> {
  fn add_keys(edit self, _id: SentenceId, paid: PaidSentence) { @text.add(paid.text) }
}

pub type Memory = store.Table<SentenceId, PaidSentence, store.InMemory, Indexes>

// Returns the sentence's best match in each of the languages.
pub fn matches(memory: Memory, sentence: Sentence, languages: [Language]) -> List<Match> {
  var best = List.filled(languages.size, Match.new)
  for row in memory.all_with_key(it => it.text, sentence.text) {
    for at, language in languages {
      if row.value().languages.has(language) { best[at] = :exact(row.key()) }
    }
  }

  best
}
