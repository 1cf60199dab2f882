// A sentence that has been paid for, as it's saved today and as earlier releases saved it.
import time { YearMonth }
import server/store
import ./language { Language }
import ./sentences { Sentence }

// `languages` are those that this order paid for, and `cost` is for all of them. Other orders may
// have paid for the same text in other languages. If an upgrade changed `text`, bills still name it
// as `shown`.
pub data PaidSentence {
  text: Text,
  words: List<Text>,
  languages: List<Language>,
  month: YearMonth,
  cost: Size,
  shown: Text? = none,
}

// Earlier versions kept step numbers in a sentence, which no new one would match. The first kept
// those such as "a)", and the second those such as "Step 1:". The third kept "<br>" and "&nbsp;",
// and its words kept their punctuation.
data PaidSentenceV1 {
  text: Text,
  words: List<Text>,
  languages: List<Language>,
  month: YearMonth,
  cost: Size,
}

data PaidSentenceV2 {
  text: Text,
  words: List<Text>,
  languages: List<Language>,
  month: YearMonth,
  cost: Size,
}

data PaidSentenceV3 {
  text: Text,
  words: List<Text>,
  languages: List<Language>,
  month: YearMonth,
  cost: Size,
}

pub PaidSentenceV1 is store.Row

pub PaidSentenceV2 is store.Row {
  version = 2

  fn upgrade(take old: PaidSentenceV1) -> PaidSentenceV2 {
    PaidSentenceV1 { text, words, languages, month, cost } = take old
    paid = PaidSentenceV2 { text, words, languages, month, cost }
    [sentence] = sentences.distinct(paid.text) else return paid
    PaidSentenceV2 { ..paid, text: sentence.text, words: sentence.words }
  }
}

pub PaidSentenceV3 is store.Row {
  version = 3

  fn upgrade(take old: PaidSentenceV2) -> PaidSentenceV3 {
    PaidSentenceV2 { text, words, languages, month, cost } = take old
    paid = PaidSentenceV3 { text, words, languages, month, cost }
    [sentence] = sentences.distinct(paid.text) else return paid
    PaidSentenceV3 { ..paid, text: sentence.text, words: sentence.words }
  }
}

pub PaidSentence is store.Row {
  version = 4

  fn upgrade(take old: PaidSentenceV3) -> PaidSentence {
    PaidSentenceV3 { text, words: _, languages, month, cost } = take old
    found = sentences.distinct(text)
    sentence = if found is [only] { only } else { Sentence.of(text, 1) }
    shown = if sentence.text == text { none } else { some(text) }
    PaidSentence { text: sentence.text, words: sentence.words, languages, month, cost, shown }
  }
}
