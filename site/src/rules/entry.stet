// What a notice has under a heading: a sentence, or a series of them that's told as its first.
import ./clock
import ./phrase { Phrase }
import ./series

pub data Entry { first: Phrase, interval: Int, count: Int }

// Each is where its first sentence was.
pub fn gather(sentences: [Phrase]) -> List<Entry> {
  // Written out again, they give these sentences, with none missing and none extra.
  claim is_permutation(result.flat_map(written_out), sentences)

  times = sentences.map(it => time_of(it))
  patterns = sentences.map(it => phrase.moved(it, -time_of(it)))
  series.find(patterns, times).map(it => Entry {
    first: sentences[it.members[0]],
    interval: it.interval,
    count: it.members.size,
  })
}

// Sentences that have no times all count as being at one time, so none follows another.
fn time_of(sentence: Phrase) -> Int { phrase.first_time(sentence) else 0 }

pub spec fn written_out(entry: Entry) -> [Phrase] {
  range_list(0, entry.count).map(step => phrase.moved(entry.first, step * entry.interval))
}

pub fn Entry.text(self) -> Text {
  sentence = phrase.text(@first)
  if @count == 1 { return sentence }
  interval = @interval.with_noun("minute", "minutes")
  last = clock.marked(time_of(@first) + (@count - 1) * @interval)
  "{sentence} The same applies every {interval}, up to and including the {last}."
}
