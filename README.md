# Timetable Change Connection Check

A web page for a railway planner whose new timetable has renumbered every train. It pairs old and
new trains by their stops and times, shows which transfers break, and compares earliest arrivals
and the last trains home. She accepts, restores or nudges trains on a time and distance chart, and
exports the result with a passenger notice for each station.

There's no server, and the work is kept in the browser. It's written in Stet, whose pages are
experimental, and has only been tried in Chromium.

    stet run --watch    # serves it at http://127.0.0.1:8080
    stet test           # the page tests need Chromium
    stet prove
    stet release        # writes the site to site/dist

## Limits

- **A protection covers only its destination,** and no other stop.
- **After a change of line, a notice doesn't warn** that the next train skips a stop short of the
  destination.
- **"There is no later train that way" doesn't count the passengers' own,** even if it goes on to the
  missed train's destination by other stops.
- **A notice only tells of a new arrival time at an unchanged last stop.** It says nothing of a slower
  run to a stop on the way, or to a new last stop.
- **A long poster's second sheet** has neither the station's name nor the word Draft.
- **A train that's retimed is told of as itself,** even if it takes the time of one that's withdrawn.
  And if a feeder is split, a connection that's lost isn't told unless its partner is the half that
  reaches the interchange.
- **A wait of over 15 minutes after the walk isn't a connection,** so losing one isn't shown as broken,
  and it can't be protected.
- **A remedy for a train that's already nudged may be missing, or move it much too far,** since it
  only tries nudges within ten minutes of the train's times in the file.
- **Spacing is only checked against an express line if that lists the stations it runs through.**
  Trains that meet head-on on a single track aren't flagged, and nor are an 02:59 and an 03:00.
- **A load doesn't ask before it moves a protection.** If the protected 07:15 is dropped and an 07:34
  is added, the protection goes to the 07:34 without a word. Renaming a line flags every protection
  on it as gone.
- **Changing the start of the day loses the trains that it puts at the day's other end.** Their
  protections are flagged as gone, and their decisions lapse. Only Undo brings them back.
- **A pair can't be corrected by hand.** If half-hourly trains all move 18 minutes later, each is
  paired as 12 minutes earlier, with one withdrawn and one added.
- **Trains don't pair across the start of the day.** An 02:58 that becomes the 03:01 is told as one
  withdrawn and one new.
- **Pairs aren't saved.** In work from a version that settled ties by the files' order, a decision
  or protection stays with its old train, whose partner may now be another. If it was about an added
  train that now has a partner, the decision lapses, and the protection is flagged as gone.
- **A last train home has no longest wait.** One that waits 16 hours for its connection counts, so
  a notice may say "leave by 07:30" for a train after midnight.
- **Last trains leave out a station that's one walk away,** however long the walk.
- **Only one day's work is kept.** Loading Saturday's timetables can lose the weekday's decisions and
  protections. Work can't be saved to a file, and Undo ends when the page is reloaded.
- **Load doesn't warn that another tab has loaded files.** A dialog that was already open still has
  the earlier files, and Load puts them back. Only that tab's Undo then has the other's work.

## Using it

It opens with an example railway that has three things wrong with it.

1. **Load timetables** takes four CSV files, which can be opened, dropped or pasted.

   | File | Columns |
   |-|-|
   | Old timetable, and new | `train, line, station, arrives, departs`, with a row for each stop |
   | Lines | `line, station, km`, in order along each line |
   | Interchanges | `from, to, minutes`. Within one station, name it twice |

2. **Click a train** to accept its new times or restore its old ones, or **drag it** to nudge it. A
   row of colored minutes shows what each nudge would do. Press `?` for the keys.
3. **Protect** the connections that matter, with the shield beside each. A flag offers a remedy if
   one choice for either train clears it without raising another. It tries restoring, accepting, and
   each nudge from −10 to +10 minutes, counted from the train's old or new times, whichever it's on,
   and not from where it stands. If the train is cut short, **Protect as far as** makes its present
   last stop the destination.
4. **Journeys** and **Last trains** compare the old timetable with the plan as it stands.
5. **Export** gives posters, the notices as text, the timetable, and the list of pairs.
6. **Notices** shows one station's notice. **Copy as text** and **Download poster** send just that
   one, unless nothing changes there. If the plan has flags, they show those first, as Export does.

Trains, connections and sentences that repeat at one interval are a **series**.

- **Trains** and **Transfers** have a row for each series, until **Group series** is unticked. The row
  is shown if any member would be, and is named by the new times, or else the old. A cell says
  "Mixed" if the members differ other than in time, and Result gives the worst. The shield protects
  every member, or unprotects them if all are protected.
- A selected train offers **This train**, **This and later** and **All 35**. Buttons, keys, dragging
  and the colored minutes then go for all the trains that are highlighted.
- Flags for one series of connections share a card if they differ only in time. Its remedy restores
  all their feeders or all their onward trains, or nudges them together by up to ten minutes from where
  they stand.

## The rules

The *plan* is the new timetable with her choices applied. In a connection, passengers change from the
*feeder* to the *onward* train.

**A connection counts only when the full transfer time is available.** Exactly that time is enough.

- Proved: a connection holds only if both trains stop, and the second leaves at least an
  interchange's walking time after the first arrives. It does hold then, given that a train stops
  just once at a station. An interchange that's read has one walking time.
- Proved: the list of connections has the protected ones, those that the old timetable or the plan
  offers, and no others. Each has its own trains' times, and is called broken just when it doesn't
  hold in the plan.
- Proved: an onward train is offered just when it leaves 0 to 15 minutes after the walk, and is worth
  waiting for. That means it gets to some stop sooner than any that could be caught before it on its
  line and in its direction. On the feeder's own line, it also has to go the feeder's way, and get
  to that stop before the feeder.
- Proved: each earliest arrival that's compared, old or planned, is that of a trip which allows the
  whole walking time at each change, and no such trip arrives sooner. The same goes for last trains,
  where no such trip leaves later. A journey is called impossible only if there's no such trip. Last
  trains leave out any station that's one walk away, however long the walk.
- Only tested: that a train which doubles back is refused. So are the labels Kept, New and Longer
  wait, a journey's legs, whether it's called better or worse, and what the tables draw.

**Trains after midnight stay with their service day.** The day starts at 03:00 unless that's
changed. A train that sets off before then belongs to the evening before, and is shown as 00:25⁺¹
and exported as 24:25.

- Proved: a first time in the small hours is placed at the end of the day, and a later time is
  placed after the one before it. No train that's read, or that's in a plan, starts before its day
  does. A nudge moves every time by the same amount. An exported time reads back as the same minute.
- Only tested: that a file's cells become the right stops and times, and the ⁺¹.

**The trains that are checked and exported are those that the planner chose.**

- Proved: a plan has every train of both timetables and no other, each with its partner or alone.
  No two of its trains run with the same number.
- Proved: applying her choices gives each train its own, and changes nothing else. The only choice
  that's ignored is a nudge of a train that doesn't run, or one that would take it off its day.
- Proved: each chosen train runs once, with the chosen timetable's line, direction and stops, at
  those times plus the nudge. No other train runs.
- Only tested: that each file is read as the right timetable, that a click, key or drag saves the
  right choice, and that the page applies the saved choices before it checks or exports.

**A connection has a destination.** It's the last stop of its old onward train if that leaves from
the interchange, and otherwise its last stop in the plan. If the change can be made but the train
doesn't go on to call there, the connection is "Cut short". Other stops aren't covered. A protection
keeps the destination that it had when it was set, and one that was saved with none gets it when
the page opens.

- Proved: a protection that has no destination is given that one, if its train leaves from the
  interchange, and following it through a load doesn't change one that it has. A connection that can
  be made is called cut short just when its train doesn't go on to its destination.
- Only tested: that the shield and the opening of saved work give a protection its destination, and
  what **Protect as far as** does.

**A choice that breaks a protected connection or the minimum spacing is flagged before export.**

- Proved: a connection is flagged just when it's protected, and either its change can't be made or
  its train doesn't go on to its destination. Two trains are flagged just when they're too close at
  either end of a shared stretch, or swap order along it.
- Proved: the page downloads and copies nothing but documents that got past one check, which passes
  just when every flag of the plan it's given is marked as seen. The file's name begins with `draft-`
  just when there's a flag, and the notices as text then begin by saying so.
- Proved: the contents are made from the plan that was checked. The timetable has a row for each
  stop of each train that was checked, with its number, line and times, and no other row.
- Proved: unless the trains pass each other, a spacing flag has their gap at the end of its stretch
  where they're closer, and the earlier train's time there. If both ends are alike, that's the start.
- Only tested: the estimated times at which a train runs through a station, which the spacing goes
  by, that a flag is for the stretch where two trains come closest, and putting a flag into words.
- Only tested: that each dialog shows the flags, waits for her tick and hands over the page's plan.
  So are the order of the rows, turning them into CSV, and the rest of what the other three files say.
  Tests draw railways and choices, and read all four files back.

**Trains are paired by stops and times, and never by number.**

- Proved: two trains can pair just when they share a line, make at least two stops in the same order,
  and are at most 20 minutes apart on average at the stops that they share. Their closeness is that
  average, plus three minutes for each stop that only one makes, and renumbering doesn't change it.
- Proved: no train has two partners. Two trains that could pair are kept apart only if one of them
  has a partner that's as close. Of equally close pairs, the one whose old train sets off first is
  taken first, and then the one whose new train does.
- Only tested: that what's still tied goes to the first in the file, whatever its number.

**A pair's change in time goes by the stops that both trains make.** Where only one ends at a stop,
just their arrivals there are compared, and where only one starts, just their departures. That's for
the words, which are only tested, and plays no part in pairing.

**After a load, a protection stays with its own two trains, or is flagged.** A train in the revised
files stands for one train of the earlier files at most. If it's a new train with the number, line,
stops and times of a train in the plan, it stands for that one. The rest take the closest by stops
and times in the files, without her nudges, as when old and new trains are paired. A protected train
that nothing stands for has gone, and its connection is flagged until she presses **Stop
protecting**, even if a later draft brings the train back.

The files can't always tell a moved train from a replaced one. If a train is dropped and another is
added within 20 minutes of it, that counts as a move, and the protection goes with it. A train that
moves further counts as gone, unless it's still the partner of the same old train. One that moves
into a neighbor's place may be taken for that neighbor.

- Proved: each timetable is matched with its own earlier version, one to one. A new train that's just
  as one in the plan is matched with it. Otherwise only trains that could pair are matched, and no two
  that could are both left over.
- Proved: carrying work over on the same railway loses no protection and makes none up. Each ends up
  naming the trains that stand for its own, and no new train that stands for another. It names a
  train that isn't there only if nothing stands for its own, and then it's flagged.
- Proved: a decision is kept just when its old and new trains have the same stops and times as
  before, whatever their numbers, and its nudge still fits the day. If another train, its twin, has
  those stops and times too, the decision goes by number. The exception is in the next rule. The
  minimum spacing is left alone.
- Only tested: that Load carries the work over and saves it, that the match is the closest, and
  telling whether a decision's stops and times are the same, or have a twin.
- Only tested: that loading the same trains with the same start of the day disturbs nothing, even
  with a line remeasured or listed backward.

**Loading the exported timetable as the new one leaves the same trains running at the same times,**
and moves no protection to another train. A train's nudge or restoring is then in the file, so it
isn't applied again, and the dialog doesn't count it among the decisions to make again. Old and new
trains are paired afresh, so a train that was nudged is usually one to review.

- Proved: if the files have a train just as it runs, its protections go to that train. Its decision
  goes to no other train, and it gets no other's. It keeps its own only if its old and new times are
  both as they were.
- Only tested: telling that the files have a train just as it runs, the dialog's count, and the rule
  as a whole. Tests draw railways and choices, load the export, and compare every train and protection.

**Lines that share no station with those on the page are another railway.** No protected
connection, journey or decision carries over, and the dialog says so before Load is pressed. The
example's heading is cleared, but one that she wrote stays. One Undo brings everything back.

- Proved: carrying work over to such lines leaves no protection, journey or decision, and carrying
  it over to any others keeps every journey. Removing what doesn't fit takes just those protections
  that name a train which isn't there.
- Only tested: the dialog and its box, which journeys that removes, and the heading and Undo.

**A station's notice tells of every departure that has changed for passengers there,** and of no
other. They know a train by its time and destination. So if one no longer leaves the station, and
another of its line newly does, at that minute and for that destination, the two are *namesakes*. The
notice treats them as one train, and tells only of changes further along the line. Nor does it say
that passengers miss a train if one of that line, time and destination can be caught, or is their
own. Pairs, Transfers and protections still go by the train.

- Proved: each train that leaves at another time has a sentence under Earlier or Later, alone or in a
  series, which begins with its old time, its destination and its new time. Each that no longer
  leaves from there, or newly does, has one under its own heading, with its time and destination,
  unless it has a namesake. Namesakes are joined before the sentences are written, until no two are
  left.
- Only tested: what's said of namesakes, the rest of each sentence, changes further along the line,
  last trains, which lost connections are told where, and that nothing untrue is said. Tests draw
  railways and choices, with trains that are split and joined, and check that the exported sentences
  turn each station's old departures into the exported ones.

**A notice that's sent by itself has exactly the entries that its station has on screen and among
all the notices,** in the same order, and none of another station's. It's what Export would write if
no other station had a notice, so it has the footnote about ⁺¹ only if it needs that itself. Its
poster is named as in `notice-Hub.html`, with one hyphen for each run of characters other than
letters and digits, and none at either end. Letters of any alphabet keep their case and accents.

- Proved: the text or poster for one station is written from that station's notice alone, by the
  code that writes all the notices. It's the same notice as the station has among them all.
- Only tested: that the screen and the buttons go for the same station and plan, writing the entries
  out, the footnote, the file's name, and what the page says after a copy. Tests draw railways and
  choices, and compare each station's text and poster with its part of the whole files.

**Copying or downloading a notice changes nothing in her work,** and adds no Undo step.

- Proved: the code that copies or downloads it never touches the saved work, and never calls what
  records an Undo step.
- Only tested: that the buttons and their dialog do nothing more, and that Redo is kept.

**Passengers are told to stay on board if their own train goes on to all the missed train's later
stops.** That's the whole advice, with the time at which it reaches the missed train's destination.

- Proved: that's the advice just then, and the time is the feeder's own.
- Only tested: which stops a train that no longer leaves from there is known by, and the words.

**Otherwise a notice says so if the next train doesn't call at the missed train's destination,** and
then names the next that does. Trains on the same line and in the same direction count, if they
leave the full transfer time, and the feeder itself is never the next train. The Transfers table and
the selected train's connections say "Next train 23:45, not to Bay".

- Proved: every train that's offered, on any line, can be caught with the full transfer time. The
  next train is the first that counts. It has a warning if it doesn't call at the destination. A
  warning is always true, and the later train that's named is the first that does call there.
- Only tested: which destination a missed train is known by, which other stops get a warning on the
  feeder's own line, and the words.

**A notice never says that there's no later train while one to that stop can be caught there.** If
the missed train's line has none, it names the first of another line, as in "The next train to Bay
is at 23:25 (Green)." The passengers' own train doesn't count, even if it goes on to that stop.

- Proved: there's said to be none only if no train but the feeder can be caught at that station and
  goes on to that stop. Another line's train is named only if the missed train's line has none, and
  is the first to leave, with its own time and line.
- Only tested: which stop is in question, and the words.

**A series is three or more things that are alike, at one interval of 1 to 120 minutes.** Things are
alike if moving all of one's times by the same minutes gives the other. Trains share a line, and one
move fits both timetables, whatever their numbers and decisions. Listed connections change at the
same stations, and one move fits both trains. The earliest thing that's left takes the shortest
interval at which two more follow it, and its series goes on until one is missing.

- Proved: each train and each connection stands alone or is in one series, once. A series has at
  least three members, which are alike and follow each other at its interval.
- Only tested: that no series is missed or ends too soon, and that its interval is the shortest,
  which a plain model checks. So is what the tables draw and find.

**Written out again, a notice's series give exactly its single sentences.** A series of sentences
under one heading is told as its first, and "The same applies every 30 minutes, up to and including
the 23:00." Last trains home have no series.

- Proved: a heading's entries stand for each of its sentences once, and for no other. Each sentence
  of an entry is its first, with every time moved by one more interval.
- Only tested: the words that give the interval and the last time. Tests draw regular railways, write
  the exported series out again, and compare them with the single sentences and with the timetables.

**Acting on a series does what acting on each member would, as one Undo step, or changes nothing.**
A nudge moves each train from where it stands, and passes over any that doesn't run. If one can't go
that far, none moves. Decisions and protections still belong to single trains.

- Proved: accepting or restoring gives each of the trains that choice. A nudge is refused just when
  one that runs can't go that far. Otherwise each that runs moves by the same minutes, and no other
  train changes. The choices are all saved, or none is.
- Proved: protecting several connections leaves the earlier protections as they were, and adds one
  for each of the rest, with its own destination.
- Only tested: which trains are covered, where a drag stops, unprotecting, and that each is one Undo
  step.

**Dragging a highlighted train moves only highlighted trains.** A drag by mouse or finger that starts
close enough to pick a highlighted train that runs moves it, with any others that are highlighted,
whatever else is drawn there. Otherwise a click, or a drag by mouse, takes the nearest line. Where
lines coincide, it takes a train that runs.

- Proved: of the lines that were found within reach, a drag takes a highlighted train's solid line if
  there is one. Otherwise it takes what a click does, which is the nearest to within half a pixel. A
  dashed line is only taken if it's nearer than every solid one.
- Only tested: finding those lines and their distances, and that the drag then moves just the
  highlighted trains.

The rest of the chart, the flags' cards, the remedies, Undo and saving are only tested. That a train's
times are in order is checked at run time, wherever it isn't proved. The proofs are about calls that
return, and don't show that a search ends.

## Where the brief was silent

- One service day is checked at a time, so load Saturday's timetables separately. The spacing
  between its last trains and the next day's first isn't checked.
- Partners share at least two stops, and are at most 20 minutes apart on average. A train that has
  moved further shows as one withdrawn and one added.
- The new timetable stands wherever nothing has been decided. A nudge moves the whole train, by up
  to 30 minutes.
- A restored train keeps its new number. A withdrawn one that's restored keeps its old number, with
  an R added if that's taken.
- Passengers change trains only at listed interchanges. A journey may begin or end with one walk.
- Of two trains that leave in the same minute, neither keeps the other off the list of connections.
- If a train on the feeder's own line is missed, the next train also has a warning for any of its
  stops that the feeder doesn't make.
- A saved protection whose added train is left out gets that train's last stop. If its train doesn't
  pass the interchange at all, it gets its destination from the first files in which it does.
- The count on the Transfers tab is of broken connections, and leaves out those that are cut short.
- A notice tells of a broken connection if it held in the old timetable, and is listed or protected.
  One that's only cut short is told as a change to its train, where that train leaves.
- One train takes the place of just one namesake. Among several, two with the same later stops and
  arrival go together first.
- Advice goes by the destination that the notice gives the missed train, so for one that's also cut
  short, it's about that train's present last stop.
- Each direction has one track, which lines share where they have the same two neighboring
  stations. Trains may pass at any station. Where a train doesn't stop, its time is estimated from
  the distance, to the nearest minute.
- "1 min short" and "2 min short" differ other than in time, so they make a cell "Mixed", and their
  flags have separate cards. Cells that differ only in a time of day show the first member's.
- From worst to best, the results are Broken, Cut short, Longer wait, New and Kept.
- A series of connections is named by its feeders. One whose train is in neither timetable stands
  alone.
- Beside a selected train, a card has only the flags of the trains that are covered. A shared card's
  remedy never accepts trains, as a single flag's may. If it changes a whole series, that's selected.
- The colored minutes count the selected train's nudge, or if that doesn't run, the first covered
  train's that does. Any highlighted train that runs can be dragged, and takes the rest with it.
- A train's dashed old line can be clicked or dragged too, but isn't highlighted, so it never takes a
  drag from a solid line that's as near.
- Flags don't forbid an export. They make it a draft.
- Copying or downloading one notice is an export too. So each time, she has to have seen all the
  plan's flags, even those at other stations. It's then headed "Draft timetable change", and its
  poster is named as in `draft-notice-Hub.html`.
- The poster of a station whose name has no letter or digit is `notice.html`.
- After other files are loaded, a decision is kept only if its train's times are the same in both.
- Each timetable is matched with its own earlier version. Unless the files have its train just as it
  runs, a protection follows whichever of its old and new train was running, or else the other, but
  never to a new train that stands for another. If only the old train is left, it shows as withdrawn,
  and is flagged until it's restored.
- If the saved files can't be read, there are no stations or trains to compare. The next files then
  count as the same railway, and protections go by number.
- The minimum spacing stays as it's set, even for another railway.
- A file may be up to 1 MB. With 1,000 trains, a nudge took about a quarter of a second. With
  2,000, exporting the notices took 6 to 12 seconds, and nudging a series of 100 took under half a
  second. Sending one notice took about half a second. A change took about a second while eight cards
  of 100 flags were showing.

## The code

site/src/rules has the rules, with no vars or views. There trip.stet, offers.stet and fallback.stet
say what the searches are proved against, and drawn.tests draws railways for the tests. series.stet
finds series, for alike.stet's trains and connections and entry.stet's sentences, and together.stet
decides for several trains. desk.stet and selection.stet have the state, and chart/, side/, tables/
and dialogs/ have the views. chart/picking.stet says which train a press is for. The page tests are
in site/src.

It uses Stet's look, data_table, code_view, gestures, undo, uploads, icons, dialog, tabs, toasts,
tooltips and shortcuts. It leaves out these:

- extra/zoomable scales both ways, and the chart zooms only in time, so it uses extra/gestures.
- extra/panes would split the window's height between a chart and tables that each need most of it.
- data_table's GroupedTable keeps a group's rows under a heading, where a series is one row.
- widgets/combobox isn't needed for a few lines' stations, which fit a plain select.
- widgets/range_slider couldn't show the changes and flags that the strip of the whole day does.
