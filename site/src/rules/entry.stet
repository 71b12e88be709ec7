// What a notice has under a heading: a sentence, or a series of them that's told as its first.
import ./clock
import ./phrase { Phrase, is_moved }
import ./series

pub type Entry { pub readonly sentences: List<Phrase>, interval: Int }
  // So the first, the interval and the last time are enough to write them all out again.
  claim @sentences.size >= 1
  claim every step, it in @sentences { is_moved(it, @sentences[0], step * @interval) }

// Each is where its first sentence was.
pub fn gather(sentences: [Phrase]) -> List<Entry> {
  // None is missing, and none is extra.
  claim is_permutation(result.flat_map(it => it.sentences), sentences)

  times = sentences.map(time_of)
  patterns = sentences.map(it => phrase.moved(it, -time_of(it)))
  found = series.find(patterns, times)
  entries = found.map(it => Entry { sentences: it.among(sentences), interval: it.interval })
  proof flat_map_same(entries, it => it.sentences, found, it => it.members.map(at => sentences[at]))
  proof series.each_thing_once(found, sentences)
  entries
}

// Sentences that have no times all count as being at one time, so none follows another.
fn time_of(sentence: Phrase) -> Int { phrase.first_time(sentence) else 0 }

pub fn Entry.text(self) -> Text {
  first = phrase.text(@sentences[0])
  if @sentences.size == 1 { return first }
  interval = @interval.with_noun("minute", "minutes")
  last = clock.marked(time_of(@sentences[@sentences.size - 1]))
  "{first} The same applies every {interval}, up to and including the {last}."
}
