// An article's text as an order or a refusal saved it, and whether two such texts are the same.
import ./sentences { Fingerprint, Sentence, Wording }
import ./splitter
import ./state { Order, Refusal, State }

// What was saved to identify a text without reading it. Texts with equal stamps are the same.
pub type Stamp =
  | whole(Fingerprint, Wording)
  // A text that an earlier release took has no wording, and nor has a catch-up's order of it.
  | sentences_only(Fingerprint)
  // An order from before there was a backlog saved neither, so its number stands for its text.
  | order_only(order: Int)

fn Stamp.of(fingerprint: Fingerprint, wording: Wording?) -> Stamp {
  if wording is some(known) { :whole(fingerprint, known) } else { :sentences_only(fingerprint) }
}

// The sentences are on the bill of `order`, or else they're the article's refused text.
pub type SavedText { pub readonly stamp: Stamp, order: Int? }

pub fn of_order(number: Int, order: Order) -> SavedText {
  stamp = order.fingerprint.map(it => Stamp.of(it, order.wording)) else :order_only(number)
  SavedText { stamp, order: number }
}

pub fn of_refusal(refusal: Refusal) -> SavedText {
  SavedText { stamp: Stamp.of(refusal.fingerprint, refusal.wording), order: none }
}

// Whether a text differs from the current one only in white space or how accents are encoded. If an
// earlier release took either, all that can be told is whether they have the same sentences.
pub fn are_same(state: State, article: Str, current: SavedText, other: SavedText) -> Bool {
  if current.stamp == other.stamp { return true }
  (current.is_from_earlier_release() or other.is_from_earlier_release())
    and have_same_sentences(state, article, current, other)
}

// The sentences to order. Those of an earlier release are split again, or a catch-up could pay for
// one that no article would match.
pub fn SavedText.sentences(self, state: State, article: Str) -> List<Sentence> {
  if @is_from_earlier_release() { return split_again(@as_saved(state, article)) }
  if @order is none { return refused_text(state, article) }
  @as_saved(state, article).map(((text, occurrences)) => Sentence.of(text, occurrences))
}

// The wording that a catch-up's order of this text saves.
pub fn SavedText.wording(self) -> Wording? {
  if @stamp is :whole(_, wording) { wording } else { none }
}

// The stamp that such an order has to end up with.
pub fn SavedText.stamp_if_ordered(self, state: State, article: Str) -> Stamp {
  Stamp.of(@fingerprint_today(state, article), @wording())
}

// Each sentence as it was saved, and how often its article has it.
type Counted = List<(Text, Int)>

fn SavedText.as_saved(self, state: State, article: Str) -> Counted {
  number = @order else return refused_text(state, article).map(it => (it.text, it.occurrences))
  state.lines.all().under(number).values().map(line => (line.text, line.occurrences))
}

fn refused_text(state: State, article: Str) -> List<Sentence> {
  state.refused_texts.get(article) else panic("a refusal is saved with its text")
}

// The rest is for a text that an earlier release took, which may have found other sentences in it
// than this one would. Only reading it from the disk can tell.
fn SavedText.is_from_earlier_release(self) -> Bool { @stamp is not :whole(_, _) }

fn have_same_sentences(state: State, article: Str, current: SavedText, other: SavedText) -> Bool {
  saved = other.saved_fingerprint()
  if saved is not none and saved == current.saved_fingerprint() { return true }
  today = current.fingerprint_today(state, article)
  saved == today or other.fingerprint_today(state, article) == today
}

fn SavedText.saved_fingerprint(self) -> Fingerprint? {
  match @stamp {
    :whole(fingerprint, _) | :sentences_only(fingerprint) => fingerprint
    :order_only(_) => none
  }
}

// The fingerprint of the sentences that this release finds in it.
fn SavedText.fingerprint_today(self, state: State, article: Str) -> Fingerprint {
  if @stamp is :whole(fingerprint, _) { return fingerprint }
  sentences.fingerprint(@as_saved(state, article).flat_map(((text, _)) => splitter.split(text)))
}

fn split_again(saved: Counted) -> List<Sentence> {
  sentences.without_repeats(saved.flat_map(((text, occurrences)) => {
    splitter.split(text).map(part => Sentence.of(part, occurrences))
  }))
}
