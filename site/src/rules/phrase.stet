// Words whose times are kept apart, so that it can be told when two differ only in time. A
// station's name is always words, even if it looks like a time.
import ./clock

pub type Part = words(Text) | time(Int)
pub type Phrase = List<Part>

pub fn words(said: Str) -> Phrase { [:words(said)] }
pub fn time(minute: Int) -> Phrase { [:time(minute)] }

pub fn text(phrase: [Part]) -> Text { phrase.map(it => it.text()).join("") }

fn Part.text(self) -> Text {
  match self {
    :words(said) => said
    :time(minute) => clock.marked(minute)
  }
}

// As in "A, B and C".
pub fn listed(clauses: [Phrase]) -> Phrase {
  claim if clauses.first() is some(first) { result.starts_with(first) }

  var all: Phrase = []
  for at, clause in clauses {
    if at > 0 {
      all += words(if at == clauses.size - 1 { " and " } else { ", " })
    }

    all += clause
  }

  all
}

pub fn first_time(phrase: [Part]) -> Int? {
  if phrase.first_where(it => it is :time(_)) is some(:time(minute)) { minute } else { none }
}

pub fn moved(phrase: [Part], minutes: Int) -> Phrase {
  phrase.map(it => if it is :time(minute) { Part.time(minute + minutes) } else { copy it })
}

// It's the same for two phrases that differ only in time.
pub fn without_times(phrase: [Part]) -> Phrase { phrase.filter(it => it is :words(_)) }
