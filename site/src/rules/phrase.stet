// Words whose times are kept apart, so that it can be told when two differ only in time. A
// station's name is always words, even if it looks like a time.
import ./clock

pub type Part = words(Text) | time(Int)
pub type Phrase = List<Part>

pub fn words(said: Str) -> Phrase {
  claim spelled(result) == said.bytes

  [:words(said)]
}

pub fn time(minute: Int) -> Phrase {
  claim spelled(result) == clock.marked(minute).bytes

  [:time(minute)]
}

// As in "now leaves at 07:05".
pub fn ending_at(said: Str, minute: Int) -> Phrase {
  claim spelled(result) == "{said} at {clock.marked(minute)}".bytes

  words("{said} at ") + time(minute)
}

pub fn text(phrase: [Part]) -> Text {
  claim result.bytes == spelled(phrase)

  var all = ""
  for part in phrase { all.add(part.text()) }
  all
}

pub spec fn spelled(phrase: [Part]) -> [u8] { phrase.flat_map(it => it.text().bytes) }

fn Part.text(self) -> Text {
  match self {
    :words(said) => said
    :time(minute) => clock.marked(minute)
  }
}

// As in "A, B and C".
pub fn listed(clauses: [Phrase]) -> Phrase {
  claim if clauses.first() is some(first) { spelled(result).starts_with(spelled(first)) }

  var all: Phrase = []
  for at, clause in clauses {
    if at > 0 {
      all += words(if at == clauses.size - 1 { " and " } else { ", " })
    }

    all += clause
  }

  all
}

pub fn first_time(phrase: [Part]) -> Int? {
  if phrase.first_where(it => it is :time(_)) is some(:time(minute)) { minute } else { none }
}

pub fn moved(phrase: [Part], minutes: Int) -> Phrase {
  claim is_moved(result, phrase, minutes)

  phrase.map(it => if it is :time(minute) { Part.time(minute + minutes) } else { copy it })
}

// It has the same words, and each of its times is so many minutes later.
pub spec fn is_moved(phrase: [Part], from: [Part], minutes: Int) -> Bool {
  phrase.size == from.size and every at, part in phrase {
    match from[at] {
      :words(_) => part == from[at]
      :time(was) => part is :time(now) and now == was + minutes
    }
  }
}

// It's the same for two phrases that differ only in time.
pub fn without_times(phrase: [Part]) -> Phrase { phrase.filter(it => it is :words(_)) }
