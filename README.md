# Timetable Change Connection Check

When a railway's new timetable renumbers every train, it's hard to see what has really changed. This
web page is for the planner who has to find out. It pairs each old train with its *partner*, the new
one that takes its place. It shows where passengers can no longer change trains, which journeys
arrive later, and what happens to the last trains home. You adjust trains on a chart, and export the
finished timetable with a notice for the passengers at each station.

There's no server, and your work is saved in the browser. The page is written in Stet, whose pages
are experimental, and it has only been tried in Chromium.

## Using it

    stet run --watch    # serves the page at http://127.0.0.1:8080
    stet test           # the page tests need Chromium
    stet prove
    stet release        # writes the site to site/dist

The page opens with an example railway that has three things wrong with it. The steps below replace
that with a smaller one. site/src/readme.tests follows them, with the files as they're written here.

### Mending a broken connection

The Red line runs from Ash to Hub, and the Blue line from Hub to Bay. It takes 4 minutes to change
from one to the other, and such a change of trains is a *connection*. The new timetable has the Red
train 5 minutes later, but the Blue train only 2 minutes later, so their connection breaks.

1. Press **Load timetables**, and make the heading for notices "From Monday". Paste each of these
   files in place of the text in its tab, and press **Load**.

   **Old timetable** has a row for each stop of each train.

   ```csv
   train,line,station,arrives,departs
   R1,Red,Ash,07:00,07:00
   R1,Red,Hub,07:10,07:10
   B1,Blue,Hub,07:15,07:15
   B1,Blue,Bay,07:25,07:25
   ```

   **New timetable** has the same columns.

   ```csv
   train,line,station,arrives,departs
   101,Red,Ash,07:05,07:05
   101,Red,Hub,07:15,07:15
   201,Blue,Hub,07:17,07:17
   201,Blue,Bay,07:27,07:27
   ```

   **Lines** lists each line's stations in order.

   ```csv
   line,station,km
   Red,Ash,0
   Red,Hub,10
   Blue,Hub,0
   Blue,Bay,10
   ```

   **Interchanges** says where passengers may change, and gives the *transfer time* that the walk
   takes. For a change within one station, name it twice.

   ```csv
   from,to,minutes
   Hub,Hub,4
   ```

2. Open the **Transfers** tab, which lists the connection as Broken. Press the shield in its row to
   *protect* it, which tells the page that it has to keep working.
3. A warning, called a *flag*, appears beside the chart. It says that the connection is "2 min short
   of the 4 min transfer", and offers a *remedy*. Press **Move 101 by −2 min** to clear it.
4. Press **Export**, and then **Notices as text**. You get notices.txt, with a notice for each
   station where something has changed:

   ```text
   Timetable change
   From Monday

   Ash
   ===

   Last trains home
   - For Hub and Bay, leave by 07:03 instead of 07:00.

   Trains that leave later
   - The 07:00 to Hub now leaves at 07:03.

   Hub
   ===

   Last trains home
   - For Bay, leave by 07:17 instead of 07:15.

   Trains that leave later
   - The 07:15 to Bay now leaves at 07:17.
   ```

### The rest of the page

The chart draws each train as a line, with time across and distance down. Click a train to *accept*
its new times or *restore* its old ones, or drag it to *nudge* it by some minutes. Each of those is
a *decision*, and the *plan* is the new timetable with your decisions applied. Beside a selected
train, a row of colored minutes shows what each nudge would do. Press `?` for the keys.

Under the chart, **Trains** lists the pairs, and marks a changed one that has no decision as *to
review*. **Journeys** and **Last trains** compare the old timetable with the plan, and **Notices**
shows one station's notice. **Export** also gives the notices as posters, the plan as a timetable,
and the list of pairs.

## What is proved, and what is only tested

Stet's compiler proves these for every railway and every set of decisions:

- A connection is only said to work if passengers have the full transfer time.
- The earliest arrivals and last trains that are compared can be traveled, and can't be bettered.
- Times in the small hours are placed after the evening's.
- No train has two partners.
- Applying your decisions gives each train the times that you chose, and the exported timetable is
  made from the trains that were checked.
- A protected connection that breaks is flagged, and so are two trains that run too close together.
  Nothing is downloaded or copied until every flag is marked as seen.
- Carrying your work over to revised files for the same railway loses no protection.
- A notice has a sentence for each train that leaves at another time, and any train that it offers
  after a missed connection can be caught.

Reading the files is mostly only tested, and so is most of the wording. So is the page itself: what
it draws, what a click or a drag saves, the remedies, Undo and saving. That a train's times are in
order is checked at run time, wherever it isn't proved. The proofs are about calls that return, and
don't show that a search ends. Each topic below says exactly where its proofs stop.

## The rules and their limits

### The files and the service day

A file can be pasted, opened or dropped, and may be up to 1 MB. A train that doubles back is
refused.

The page checks one *service day* at a time, which starts at 03:00 unless you change that in Load
timetables. A train that sets off before then belongs to the evening before, so it's shown as
00:25⁺¹ and exported as 24:25.

- **Proved:** A first time in the small hours is placed at the end of the day, and a later time is
  placed after the one before it. No train that's read, or that's in a plan, starts before its day
  does. An exported time reads back as the same minute. An interchange that's read has one transfer
  time.
- **Only tests check** that each file is read as the right timetable, that its cells become the
  right stops and times, the refusal of doubling back, and the ⁺¹.

### Pairing old and new trains

Trains are paired by their stops and times, and never by number. Two trains can pair if they share a
line, make at least two stops in the same order, and are at most 20 minutes apart on average at the
stops that they share. A train with no partner shows as withdrawn, or as added.

The closest pairs are taken first. Closeness is that average, plus three minutes for each stop that
only one of the two makes. A tie goes to the pair whose old train sets off first, then to the one
whose new train does, and then to the first in the file.

A pair's change in time, such as "3 min later", goes by the stops that both trains make. Where only
one of them ends at a stop, just their arrivals there are compared, and where only one starts, just
their departures.

- **Proved:** Trains can pair just when that rule says, and renumbering doesn't change their
  closeness. No train has two partners. Two trains that could pair are kept apart only if one of
  them has a partner that's as close, and ties go by when the trains set off.
- **Only tests check** the last tie, by the file's order, and the change in time.
- **Limit:** A pair can't be corrected by hand. If half-hourly trains all move 18 minutes later,
  each is paired as 12 minutes earlier, with one withdrawn and one added.
- **Limit:** Trains don't pair across the start of the day. An 02:58 that becomes the 03:01 is told
  as one withdrawn and one new.

### Decisions

The new timetable stands wherever you haven't decided. A nudge moves every time of a train by the
same amount, up to 30 minutes. A restored train keeps its new number. Restoring an added train
leaves it out, and a withdrawn train that's restored keeps its old number, with an R added if that's
taken.

- **Proved:** A plan has every train of both timetables and no other, each with its partner or
  alone, and no two run with the same number. Applying the decisions gives each train its own, and
  changes nothing else. The only one that's ignored is a nudge of a train that doesn't run, or one
  that would take it off its day. Each chosen train runs once, with the chosen timetable's line,
  direction and stops, at those times plus the nudge, and no other train runs.
- **Only tests check** that a click, key or drag saves the right decision, and that the page applies
  the saved decisions before it checks or exports.

### Connections

Passengers change only at listed interchanges, from the *feeder* to the *onward* train. A connection
*holds* if both trains stop, and the onward train leaves at least the transfer time after the feeder
arrives. One that doesn't hold in the plan is Broken, and the count on the Transfers tab is of those
alone.

Transfers has the connections that are protected, and those that the old timetable or the plan
*offers*. An onward train is offered if it leaves 0 to 15 minutes after the walk, and gets to some
stop sooner than any train that could be caught before it on its line and in its direction. Of two
that leave in the same minute, neither keeps the other off the list. On the feeder's own line, it
also has to go the feeder's way, and get to that stop before the feeder.

A connection's *destination* is the last stop of its old onward train, if that leaves from the
interchange, and otherwise the train's last stop in the plan. If the connection holds but the train
doesn't go on to call there, it's Cut short. From worst to best, the results are Broken, Cut short,
Longer wait, New and Kept.

- **Proved:** A connection holds only as that rule says, and does hold then, given that a train
  stops just once at a station. A train is offered just when its rule says. The list has those
  connections and no others, each with its own trains' times, and is right about which are Broken or
  Cut short.
- **Only tests check** the labels Kept, New and Longer wait, and what the tables draw.
- **Limit:** A wait of over 15 minutes after the walk isn't a connection, so losing one isn't shown
  as broken, and it can't be protected.

### Protections and flags

A protected connection is flagged if it's Broken or Cut short. A protection keeps the destination
that it had when it was set, until **Protect as far as** makes that the train's present last stop.
One that was saved with no destination gets it when the page opens. If its added train is left out,
it gets that train's last stop, and if its train doesn't pass the interchange at all, it gets its
destination from the first files in which it does.

Two trains are flagged if they're closer than the *minimum spacing*, which you set beside the chart,
at either end of a *stretch* that they share, or if they swap order along it. A stretch is the track
in one direction between two neighboring stations, and lines with the same two share it. Trains may
pass at any station. Where a train doesn't stop, its time is estimated from the distance, to the
nearest minute. The flag is for the stretch where the two come closest. Unless they pass each other,
it gives their gap at the end where they're closer, and the earlier train's time there. If both ends
are alike, that's the start.

A flag offers a remedy if one decision for either train clears it without raising another. The page
tries restoring, accepting, and each nudge from −10 to +10 minutes.

- **Proved:** Connections and trains are flagged just when those rules say, and a spacing flag's gap
  and time are right for its stretch. A protection with no destination is given its connection's, if
  its train leaves from the interchange.
- **Only tests check** that the shield and the opening of saved work give a protection its
  destination, Protect as far as, the estimated times that the spacing goes by, the choice of
  stretch, the flags' words and the remedies.
- **Limit:** A protection covers only its destination, and no other stop.
- **Limit:** Spacing is only checked against an express line if that lists the stations that it runs
  through. Trains that meet head-on on a single track aren't flagged. Nor are one day's last trains
  and the next day's first, such as an 02:59 and an 03:00.
- **Limit:** A remedy's nudge is counted from the train's old or new times, whichever it's on, and
  not from where it stands. So for a train that's already nudged, a remedy may be missing, or move
  it much too far.

### Journeys and last trains

Journeys compares the earliest arrival for each journey that you list. Last trains compares how late
passengers can leave one station and still get to each of the others. A journey may begin or end
with one walk.

- **Proved:** Each earliest arrival, old or planned, is that of a trip which allows the whole
  transfer time at each change, and no such trip arrives sooner. The same goes for last trains,
  where no such trip leaves later. A journey is called impossible only if there's no such trip.
- **Only tests check** a journey's legs, and whether it's called better or worse.
- **Limit:** A last train home has no longest wait. One that waits 16 hours for its connection
  counts, so a notice may say "leave by 07:30" for a train after midnight.
- **Limit:** Last trains leave out a station that's one walk away, however long the walk.

### Series

A *series* is three or more trains, connections or sentences of a notice that are alike, and repeat
at one interval of 1 to 120 minutes. Two are alike if moving all of one's times by the same minutes
gives the other. Trains have to share a line, and one move has to fit both timetables, whatever
their numbers and decisions. Connections have to change at the same stations, and one move has to
fit both trains. One whose train is in neither timetable stands alone. The earliest thing that's
left takes the shortest interval at which two more follow it, and its series goes on until one is
missing.

Trains and Transfers have one row for each series, until you untick **Group series**. The row is
shown if any member would be. It's named by the new times, or else the old, and for connections by
the feeders. A cell shows the first member's if the members differ only in a time of day, and
otherwise says "Mixed", as for "1 min short" and "2 min short". Result gives the worst. The shield
protects every member, or unprotects them if all are protected.

A selected train offers **This train**, **This and later** and, for a series of 35, **All 35**. The
trains that you choose are *highlighted*, and the buttons, keys and colored minutes go for them all.
Acting on them does what acting on each would, as one Undo step. A nudge moves each train from where
it stands, and passes over any that doesn't run. If one can't go that far, none moves. The colored
minutes count the selected train's nudge, or if that doesn't run, that of the first highlighted
train that does.

Flags for one series of connections share a *card* if they differ only in a time of day. Beside a
selected train, a card has only the highlighted trains' flags. A shared card's remedy restores all
their feeders or all their onward trains, or nudges those together by up to ten minutes from where
they stand. It never accepts trains. If it changes a whole series, that series is selected.

- **Proved:** Each train and each connection stands alone or is in one series, once. A series has at
  least three members, which are alike and follow each other at its interval.
- **Proved:** Accepting, restoring and nudging several trains go just as that rule says, and change
  no other train. The decisions are all saved, or none is. Protecting several connections leaves the
  earlier protections as they were, and adds one for each of the rest, with its own destination.
- **Only tests check** that no series is missed or ends too soon, and that its interval is the
  shortest, against a plain model. The same goes for what the tables draw and find, which trains are
  highlighted, unprotecting, the cards, and that each action is one Undo step.

### Pressing on the chart

A train that runs has a solid line, and its old times have a dashed one, which is never highlighted.
A drag by mouse or finger that starts within reach of a highlighted solid line moves the highlighted
trains and no others, whatever else is drawn there. Otherwise a click, or a drag by mouse, takes the
nearest line, to within half a pixel. A dashed line is only taken if it's nearer than every solid
one.

- **Proved:** Of the lines that were found within reach, a press takes the one that those rules say.
- **Only tests check** finding those lines and their distances, that a drag then moves just the
  highlighted trains, where it stops, and the rest of the chart.

### Notices of changed departures

A station's notice tells of every departure that has changed for passengers there, and of no other.
They know a train by its time and destination. So if one train no longer leaves the station, and
another of its line newly does, at that minute and for that destination, the two are *namesakes*.
The notice treats them as one train, and tells only of changes further along the line. A train is
joined to just one namesake. Among several, two with the same later stops and arrival go together
first.

A series of sentences under one heading is told as its first, followed by "The same applies every 30
minutes, up to and including the 23:00." Last trains home have no series.

- **Proved:** Each train that leaves at another time has a sentence under the heading for earlier or
  later trains, alone or in a series, which begins with its old time, its destination and its new
  time. Each that no longer leaves from there, or newly does, has one under its own heading, with
  its time and destination, unless it has a namesake. Namesakes are joined before the sentences are
  written, until no two are left.
- **Proved:** What's under a heading stands for each of its sentences once, and for no other. Each
  sentence of a series is its first, with every time moved by one more interval.
- **Only tests check** what's said of namesakes, the rest of each sentence, changes further along
  the line, last trains, the words for a series, and that nothing untrue is said. On random
  railways, they write each series out again, and check that the exported sentences turn each
  station's old departures into the exported ones.
- **Limit:** A notice only tells of a new arrival time at an unchanged last stop. It says nothing of
  a slower run to a stop on the way, or to a new last stop.
- **Limit:** A train that's retimed is told of as itself, even if it takes the time of one that's
  withdrawn.

### Notices of lost connections

A notice tells of each connection that Transfers has as Broken, if it held in the old timetable. It
doesn't if a train with the missed one's line, time and destination can be caught, or is the
passengers' own. A connection that's only Cut short is told as a change to its train, at the station
where that leaves.

The notice then gives passengers *advice*. That goes by the destination which the notice gives the
missed train, so for one that's also cut short, it's the present last stop.

1. If their own train goes on to all the missed train's later stops, they're told only to stay on
   board, and when it reaches the destination.
2. Otherwise they're told of the *next train*. That's the first on the missed train's line and in
   its direction which leaves them the full transfer time, and it's never the feeder. If it doesn't
   call at the destination, the notice warns of that, and names the next that does. The Transfers
   tab and the selected train's connections then say "Next train 23:45, not to Bay". On the feeder's
   own line, there's also a warning for any of the missed train's stops that the feeder doesn't
   make.
3. If that line has no later train to the stop, the notice names the first of another line, as in
   "The next train to Bay is at 23:25 (Green)." Only if no line has one does it say that there's no
   later train.

- **Proved:** The advice follows those three steps, with the right trains, times and lines. Every
  train that's named can be caught with the full transfer time. A warning is always true, and is
  never missing for the destination. There's said to be no later train only if none but the feeder
  can be caught at that station and goes on to that stop.
- **Only tests check** which lost connections are told where, which stops and destination a missed
  train is known by, which other stops get a warning on the feeder's own line, which stop a later
  train is sought for, and the words.
- **Limit:** After a change of line, a notice doesn't warn that the next train skips a stop short of
  the destination.
- **Limit:** "There is no later train that way" doesn't count the passengers' own, even if it goes
  on to the missed train's destination by other stops.
- **Limit:** If a feeder is split in two, a lost connection isn't told unless the old train's
  partner is the half that reaches the interchange.

### Exporting

Flags don't forbid an export, but each time you have to tick that you've seen them all. The export
is then a *draft*: its file's name begins with `draft-`, and its notices are headed "Draft timetable
change".

On the Notices tab, **Copy as text** and **Download poster** export just that station's notice,
unless nothing changes there. They show all the plan's flags first, even those at other stations,
and they change nothing in your work and add no Undo step. The notice has exactly the sentences that
it has on screen and among all the notices, in the same order. It's what Export would write if no
other station had a notice, so it has the footnote about ⁺¹ only if it needs that itself.

Its poster is named as in `notice-Hub.html`, with one hyphen for each run of characters other than
letters and digits, and none at either end. Letters of any alphabet keep their case and accents. A
name with no letter or digit gives `notice.html`.

- **Proved:** The page downloads and copies nothing but documents that got past one check, which
  passes just when every flag of the plan that it's given is marked as seen. The name begins with
  `draft-` just when there's a flag, and the notices as text then begin by saying so. The contents
  are made from the plan that was checked. The timetable has a row for each stop of each train that
  was checked, with its number, line and times, and no other row.
- **Proved:** One station's text or poster is written from its notice alone, by the code that writes
  all the notices, and that's the same notice as it has among them all. The code that copies or
  downloads it never touches the saved work, and never calls what records an Undo step.
- **Only tests check** that each dialog shows the flags, waits for your tick and hands over the
  page's plan. The same goes for the order of the timetable's rows, turning them into CSV, and the
  rest of what the other three files say. Tests read all four back, for random railways and
  decisions.
- **Only tests check**, for one station, that the screen and the buttons go for the same station and
  plan, that the buttons and their dialog do nothing more, and that Redo is kept. The same goes for
  writing its sentences out, the footnote, the file's name, and what the page says after a copy.
- **Limit:** A long poster's second sheet has neither the station's name nor the word Draft.

### Loading other files

Load carries your work over to the new files, and one Undo takes it back. Its dialog first says how
many decisions will have to be made again, and offers to remove the protections and journeys that
don't fit. The minimum spacing always stays as it's set.

**Lines that share no station with those on the page are another railway.** No protection, journey
or decision carries over to it, and the dialog says so. The example's heading for notices is
cleared, but one that you wrote stays. If the saved files can't be read, the next files count as the
same railway, and protections go by number.

**On the same railway, each revised train *stands for* one earlier train at most.** Each timetable
is matched with its own earlier version. A new train with the number, line, stops and times of a
train in the plan is that train's *copy*, and stands for it. The rest take the closest by stops and
times in the files, without your nudges, just as old and new trains are paired. So a train that
moves by over 20 minutes has *gone*, unless it's still the partner of the same old train.

**A protection stays with its own two trains, or is flagged.** It follows a train's copy if there is
one. Otherwise it follows whichever of the old and new train was running, or else the other, but
never to a new train that stands for another. If only the old train is left, that shows as
withdrawn, and the connection is flagged until you restore it. If the train has gone, the connection
is flagged until you press **Stop protecting**, even if later files bring the train back.

**A decision is kept if its old and new trains have the same stops and times as before,** whatever
their numbers, and its nudge still fits the day. If another train, its *twin*, has those stops and
times too, the decision goes by number. A train's decision can only go to its copy if it has one,
and a copy gets no other train's.

So loading the exported timetable as the new one leaves the same trains running at the same times,
and moves no protection to another train. A nudge or a restoring is then in the file, so it isn't
applied again, or counted among the decisions to make again. Trains are paired afresh, so one that
was nudged is usually one to review. Loading the same trains with the same start of the day disturbs
nothing, even with a line remeasured or listed backward.

- **Proved:** Carrying work over leaves the minimum spacing alone. On another railway it leaves no
  protection, journey or decision, and on the same one it keeps every journey. Each timetable is
  matched one to one, and a copy is matched with its train. Otherwise only trains that could pair
  are matched, and no two that could are both left over. A decision is kept just when its rule says.
- **Proved:** On the same railway, no protection is lost or made up, and none that has a destination
  gets another. Each ends up naming the trains that stand for its own, a copy if there is one, and
  no new train that stands for another. It names a train that isn't there only if nothing stands for
  its own, and then it's flagged. Removing what doesn't fit takes just the protections that name
  such a train.
- **Only tests check** that Load carries the work over and saves it, that the match is the closest,
  and telling a copy, a twin, or the same stops and times. The same goes for the dialog's count and
  box, which journeys that removes, the heading, Undo, loading the same trains, and loading the
  export as a whole.
- **Limit:** The files can't always tell a moved train from a replaced one, and a load doesn't ask.
  If the protected 07:15 is dropped and an 07:34 is added, the protection goes to the 07:34 without
  a word. A train that moves into a neighbor's place may be taken for that neighbor. Renaming a line
  flags every protection on it as gone.
- **Limit:** Changing the start of the day loses the trains that it puts at the day's other end.
  Their protections are flagged as gone, and their decisions are lost. Only Undo brings them back.
- **Limit:** Only one day's work is kept. Saturday's timetables have to be loaded separately, which
  can lose the weekday's decisions and protections. Work can't be saved to a file, and Undo ends
  when the page is reloaded.
- **Limit:** Load doesn't warn that another tab has loaded files. A dialog that was already open
  still has the earlier files, and Load puts them back. Only that tab's Undo then has the other's
  work.
- **Limit:** Pairs aren't saved. In work from a version that settled ties by the files' order, a
  decision or protection stays with its old train, whose partner may now be another. If it was about
  an added train that now has a partner, the decision is lost, and the protection is flagged as
  gone.

### Speed

With 1,000 trains, a nudge took about a quarter of a second. With 2,000, exporting the notices took
6 to 12 seconds, sending one notice took about half a second, and nudging a series of 100 took under
half a second. A change took about a second while eight cards of 100 flags were showing.

## The code

site/src/rules has the rules, with no vars or views. In the code, a *service* is an old train with
its new partner, or either alone, and a *choice* is a decision about it.

| Files in site/src/rules | What they do |
|-|-|
| clock, train, network | They define times, trains and the railway. |
| sources, sheet, timetable_file, network_file | They read the four files. |
| pairing, service, plan, together | They pair the trains, and apply decisions to one or several. |
| transfer, offers, connections | They say if a connection holds, find those offered, and compare them. |
| fallback | It finds the advice for passengers who miss a connection. |
| roster, index | They look up a train by its id, and the next trains from an interchange. |
| protection, spacing, flags, cards, remedies | They raise the flags, gather them on cards, and find remedies. |
| search, last_trains, journeys | They find earliest arrivals and last trains, and compare them. |
| series, alike, entry | They find series, among trains, connections and sentences. |
| notices/ | notices.stet assembles a notice from changed_departures, lost_connections and last_ways_home. |
| phrase, wording, pair_row, export | They put things into words, and write the exported files. |
| work, successors, reloading | They define what's saved, say which revised train stands for which, and carry work over. |

trip.stet and the files named `*_spec.stet` say what the code is proved against. Keep them apart
from the code that they check, however alike they look.

The page is in site/src. app.stet lays it out, desk.stet and selection.stet have its state,
commands.stet has its keys, and sample/ has the example railway. The views are in parts.stet,
chart/, side/, tables/ and dialogs/, and chart/picking.stet says which train a press is for.

The rules' tests are beside them. They write railways with rules/helpers.tests, and draw random ones
with rules/drawn.tests. The page tests are in site/src, where railways.tests writes their railways,
pages.tests has their shared steps, and pointing.tests presses and drags on the chart.

The page uses Stet's look, data_table, code_view, gestures, undo, uploads, icons, dialog, tabs,
toasts, tooltips and shortcuts. It leaves out these:

- extra/zoomable scales both ways, and the chart zooms only in time, so it uses extra/gestures.
- extra/panes would split the window's height between a chart and tables that each need most of it.
- data_table's GroupedTable keeps a group's rows under a heading, where a series is one row.
- widgets/combobox isn't needed for a few lines' stations, which fit a plain select.
- widgets/range_slider couldn't show the changes and flags that the strip of the whole day does.
