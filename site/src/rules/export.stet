// The files that leave the page. None is written until the planner has seen every flag.
import markup
import unicode
import ./flags { Flag, Limits }
import ./notices/notices { Notice }
import ./pair_row { PairRow }
import ./plan { Plan }
import ./sheet
import ./timetable_file
import ./train { Train }

pub table Kind | label: Str        | about: Str                                | file_name: Str {
  posters      | "Station posters" | "A page for each station, ready to print" | "notices.html"
  text         | "Notices as text" | "The same, for a website or an email"     | "notices.txt"
  timetable    | "Timetable"       | "Every train as planned, in the CSV that this page reads" | "timetable.csv"
  pairs        | "Train pairs"     | "Old and new numbers, with each change and decision" | "pairs.csv"
}

pub data Document { name: Text, contents: Text }

const poster_style: Html = embed "poster_style.html"

// `seen` has the flags that the planner has been shown, and has chosen to go ahead with. They're
// worked out afresh here, so an answer that she gave about an earlier plan won't do.
// With `only`, the posters or the text have just that station's notice.
pub fn document(
  kind: Kind,
  plan: Plan,
  limits: Limits,
  title: Str,
  seen: [Flag],
  only: Str? = none,
) -> Document? {
  spec flagged = flags.raised(plan.trains(), plan.network, limits)
  claim (result is not none) == every flag in flagged { seen.has(flag) }

  // It's a draft just when there's a flag, and is written from the plan that was checked.
  claim if result is some(it) {
    if flagged.is_empty() {
      it.name == file_name(kind, only)
        and it.contents == contents(kind, plan, limits, "Timetable change", title, only)
    } else {
      it.name == "draft-{file_name(kind, only)}"
        and it.contents == contents(kind, plan, limits, "Draft timetable change", title, only)
    }
  }

  raised = flags.raised(plan.trains(), plan.network, limits)
  if not raised.all(flag => seen.has(flag)) { return none }
  name = file_name(kind, only)
  heading = if raised.is_empty() { "Timetable change" } else { "Draft timetable change" }
  Document {
    name: if raised.is_empty() { name } else { "draft-{name}" },
    contents: contents(kind, plan, limits, heading, title, only),
  }
}

// One station's text is only ever copied, so it needs no name of its own.
fn file_name(kind: Kind, only: Str?) -> Text {
  claim if only is none { result == kind.file_name }
  claim not result.starts_with("draft-")

  (:posters, some(station)) = (kind, only) else return kind.file_name
  "notice{hyphenated(station)}.html"
}

// Each run of letters and digits, with a hyphen before it.
fn hyphenated(name: Str) -> Text {
  var text = "", is_in_word = false
  for character in name.chars {
    // An accent may be a character of its own, which goes or stays with the one before it.
    is_mark = unicode.mark_category(character) is not none
    is_kept = if is_mark { is_in_word } else { unicode.is_word_char(character) }
    if is_kept and not is_in_word { text.add("-") }
    if is_kept { text.push_char(character) }
    is_in_word = is_kept
  }

  text
}

fn contents(kind: Kind, plan: Plan, limits: Limits, heading: Str, title: Str, only: Str?) -> Text {
  claim if kind == :timetable {
    result
      == "\u{feff}{sheet.text(timetable_file.columns, timetable_file.rows_for(by_departure(plan)))}"
  }

  claim if kind == :text { result.starts_with(heading) }

  // A notice by itself is written just as all of them are.
  claim if only is some(station) {
    own = notices.for_only(plan, limits.protected, station)
    (kind != :text or result == plain_notices(own, heading, title))
      and (kind != :posters or result == posters(own, heading, title).text())
  }

  match kind {
    :posters => posters(wanted_notices(plan, limits, only), heading, title).text()
    :text => plain_notices(wanted_notices(plan, limits, only), heading, title)
    :timetable => for_spreadsheet(timetable_file.write(by_departure(plan)))
    :pairs => for_spreadsheet(pairs(plan))
  }
}

fn wanted_notices(plan: Plan, limits: Limits, only: Str?) -> List<Notice> {
  station = only else return notices.for_every_station(plan, limits.protected)
  notices.for_only(plan, limits.protected, station)
}

fn by_departure(plan: Plan) -> List<Train> {
  claim is_permutation(result, plan.trains())

  plan.trains().sorted_by(it => it.starts())
}

// Without this mark, Excel garbles accents.
fn for_spreadsheet(text: Str) -> Text { "\u{feff}{text}" }

const no_changes = "No departures change at any station."

fn plain_notices(all: [Notice], heading: Str, title: Str) -> Text {
  claim result.starts_with(heading)

  var text = "{heading}\n{title}\n"
  if all.is_empty() { text.add("\n{no_changes}\n") }
  for notice in all {
    text.add("\n{notice.station}\n{"=".repeat(notice.station.char_count())}\n")
    for section in notice.sections {
      text.add("\n{section.topic.heading}\n")
      for entry in section.entries { text.add("- {entry.text()}\n") }
    }
  }

  if all.any(it => it.needs_footnote()) { text.add("\n{notices.footnote}\n") }
  text
}

fn posters(all: [Notice], heading: Str, title: Str) -> Html {
  var pages = List<Html>()
  for notice in all { pages.push(poster(notice, heading, title)) }
  if all.is_empty() { pages.push("<p>{no_changes}</p>") }
  "<!doctype html><html lang='en'><meta charset='utf-8'><title>{heading}</title>{poster_style}{pages}</html>"
}

fn poster(notice: Notice, heading: Str, title: Str) -> Html {
  var parts = List<Html>()
  for section in notice.sections {
    var items = List<Html>()
    for entry in section.entries { items.push("<li>{entry.text()}</li>") }
    parts.push("<h2>{section.topic.heading}</h2><ul>{items}</ul>")
  }

  if notice.needs_footnote() { parts.push("<footer>{notices.footnote}</footer>") }
  "<article><header><p>{heading}</p><h1>{notice.station}</h1><p>{title}</p></header>{parts}</article>"
}

fn pairs(plan: Plan) -> Text {
  rows = plan.services.map(service => {
    it = PairRow(service, plan)
    [
      it.old_number else "",
      it.new_number else "",
      it.line,
      it.train,
      it.change,
      it.status.label,
    ].list()
  })

  sheet.text(["old number", "new number", "line", "train", "change", "decision"], rows)
}
