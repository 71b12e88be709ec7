// The headings of a notice, and a sentence that goes under one.
import ../phrase { Phrase }

// They're in the order that a notice has them, with those that could leave someone behind first.
pub table Topic | heading: Str {
  earlier       | "Trains that leave earlier"
  last_trains   | "Last trains home"
  withdrawn     | "Trains that no longer leave from here"
  later         | "Trains that leave later"
  altered       | "Changes further along the line"
  added         | "New trains"
  connections   | "Connections that no longer work"
}

pub data Item { topic: Topic, sentence: Phrase }
