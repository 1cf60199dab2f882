// The stored data. Its parts have the queries on it, and the rules that every change has to pass.
part state/queries, state/rules

import time { YearMonth }
import server/saved_state { Tx }
import server/store
import ./audit
import ./funding { Budget, Hold, Share }
import ./language { Language }
import ./memory { Memory }
import ./pricing { SentenceId }
import ./promises
import ./quote { Line }
import ./sentences { Fingerprint, Sentence, Wording }
import ./waiting

// The localization manager's role. Writers have role 0.
pub const manager_role = 1

pub type Allowance = Int where 0 <= it <= 1_000_000_000

// Words of each month's allowance that the languages ranked after this one can't spend.
pub data Reserve { language: Language, words: Allowance }

// `priority` lists the languages that go first when words run short. `reserves` has its order.
pub data Plan {
  monthly_words: Allowance = 0,
  priority: List<Language> = [],
  reserves: List<Reserve> = [],
}

pub type Status = open | delivered | canceled

pub data Writer { id: Text, name: Text }

// `cost` is what was taken from the allowance of `month`, and `relies_on` lists the orders that
// earned this one's discounts. It's a submission unless a `catch_up` placed it. `fingerprint` and
// `wording` identify its text, and `texts.Stamp` says when they're missing.
pub data Order {
  article: Text,
  writer_id: Text,
  writer_name: Text,
  placed_at: Moment,
  month: YearMonth,
  shares: List<Share>,
  cost: Size,
  relies_on: List<Int>,
  status: Status = :open,
  fingerprint: Fingerprint? = none,
  catch_up: Int? = none,
  wording: Wording? = none,
}

pub fn Order.funds(self, language: Language) -> Bool {
  @shares.any(share => share.is_funded and share.language == language)
}

// Whether it funds any language but this one.
pub fn Order.funds_other_than(self, language: Language) -> Bool {
  @shares.any(share => share.is_funded and share.language != language)
}

pub fn Order.charged_in(self, language: Language) -> Size {
  @shares.sum(share => if share.language == language { share.charged() } else { 0 })
}

pub fn Order.words_used(self) -> Size {
  if @status is :canceled { 0 } else { @cost }
}

// `charged` totals what each language cost in each month. An index is built from the orders at each
// start, so it also counts those that an earlier release saved.
pub data OrderIndexes {
  article: store.Index<Text>,
  catch_up: store.Index<Int>,
  relied_on: store.Index<Int>,
  charged: store.Index<(YearMonth, Language)>,
}

pub OrderIndexes is store.Indexes<Int, Order> {
  fn add_keys(edit self, _number: Int, order: Order) {
    claim every name: Text {
      @article.has(name) == ((old @article).has(name) or name == order.article)
    }

    claim if order.status is :canceled {
      identical(@relied_on, old @relied_on) and identical(@charged, old @charged)
    }

    claim if order.status is not :canceled {
      every earlier: Int {
        @relied_on.has(earlier) == ((old @relied_on).has(earlier) or order.relies_on.has(earlier))
      }
    }

    @article.add(order.article)
    if order.catch_up is some(number) { @catch_up.add(number) }
    if order.status is :canceled { return }
    for earlier in order.relies_on { @relied_on.add(earlier) }
    for share in order.shares {
      if share.charged() > 0 {
        @charged.add_amount((order.month, share.language), share.charged())
      }
    }
  }
}

// Puts submissions in order, even if the clock goes back. It's the number of the latest order, and
// then 0 for that order itself, or a refusal's number.
pub type Position = (Int, Int)

// An article's latest submission that got 402. That can't be withdrawn, so no text from before it
// can ever be current again.
pub data Refusal {
  position: Position,
  writer: Writer,
  submitted_at: Moment,
  fingerprint: Fingerprint,
  wording: Wording? = none,
}

// What an article's orders don't say about whether it's wanted in a language: that a refused
// submission asked for it, or that only the orders after `last_order` count.
pub type Mark = refused | dismissed(last_order: Int)

pub type Marks = store.Table<(Text, Language), Mark>

pub fn set_marks(edit marks: Marks, article: Text, languages: [Language], mark: Mark) {
  claim every key: (Text, Language) {
    marks.row(key)
      == if key.0 == article and languages.has(key.1) { some(mark) } else { (old marks).row(key) }
  }

  for language in languages { marks.put((article, language), mark) }
}

// `spent` is what its orders cost, even if they've been canceled. `waiting` is set as it ends, to
// the number of entries that were left.
pub data CatchUp { max_words: Allowance?, spent: Size = 0, waiting: Int? = none }

pub type Bills = store.Table<SentenceId, Line, store.OnDisk>

pub type State {
  pub plan: Plan = Plan {},
  pub words_used: store.Table<YearMonth, Int> = store.Table(),
  pub orders: store.Table<Int, Order, store.InMemory, OrderIndexes> = store.Table(),
  pub paid: Memory = store.Table(),

  // Every order's bill. It's on disk because even a free resubmission adds to it.
  pub lines: Bills = store.Table(),

  // These are all by the article's name.
  pub refusals: store.Table<Text, Refusal> = store.Table(),
  pub refused_texts: store.Table<Text, List<Sentence>, store.OnDisk> = store.Table(),
  pub marks: Marks = store.Table(),

  pub refusal_count: Int = 0,
  pub catch_ups: store.Table<Int, CatchUp> = store.Table(),
}

pub State is store.Tables

pub const database = saved_state.Database<State>.new()

pub fn month_of(moment: Moment) -> YearMonth {
  date = time.date(moment)
  YearMonth { year: date.year, month: date.month }
}
