# Timetable Change Connection Check

A web page for a railway planner whose new timetable has renumbered every train. It pairs old and
new trains by their stops and times, shows which transfers break, and compares earliest arrivals
and the last trains home. She accepts, restores or nudges trains on a time and distance chart, and
exports the result with a passenger notice for each station.

There's no server, and the work is kept in the browser. It's written in Stet, whose pages are
experimental, and has only been tried in Chromium.

    stet run --watch    # serves it at http://127.0.0.1:8080
    stet test           # the page tests need Chromium
    stet prove
    stet release        # writes the site to site/dist

## Using it

It opens with an example railway that has three things wrong with it.

1. **Load timetables** takes four CSV files, which can be opened, dropped or pasted.

   | File | Columns |
   |-|-|
   | Old timetable, and new | `train, line, station, arrives, departs`, with a row for each stop |
   | Lines | `line, station, km`, in order along each line |
   | Interchanges | `from, to, minutes`. Within one station, name it twice |

2. **Click a train** to accept its new times or restore its old ones, or **drag it** to nudge it. A
   row of colored minutes shows what each nudge would do. Press `?` for the keys.
3. **Protect** the connections that matter, with the shield beside each. A flag offers a remedy if
   restoring either train, or nudging it by up to ten minutes, clears it without raising another.
4. **Journeys** and **Last trains** compare the old timetable with the plan as it stands.
5. **Export** gives posters, the notices as text, the timetable, and the list of pairs.

## The rules

**A connection counts only when the full transfer time is available.** Exactly that time is enough.

- Proved: a protected connection holds only if both trains stop, and the second leaves at least an
  interchange's walking time after the first arrives.
- Proved: the search for earliest arrivals finds only trips that allow the whole walking time at
  each change, and no such trip arrives sooner. The same goes for last trains, where no such trip
  leaves later.
- Only tested: which connections are listed, and the times that the tables show for them and for
  journeys.

**Trains after midnight stay with their service day.** The day starts at 03:00 unless that's
changed. A train that sets off before then belongs to the evening before, and is shown as 00:25⁺¹
and exported as 24:25.

- Proved: a first time in the small hours is placed at the end of the day, and a later time is
  placed after the one before it. A nudge moves every time by the same amount, and no train in a
  plan starts before its day does.
- Only tested: that files are read and written by those rules.

**A choice that breaks a protected connection or the minimum spacing is flagged before export.**

- Proved: a connection is flagged just when it's protected and doesn't hold, and two trains just
  when they're too close at either end of a shared stretch, or swap order along it.
- Proved: the page downloads nothing but documents that got past one check, which passes just when
  every flag of the plan it's given is marked as seen. With any flag, the file's name begins with
  `draft-`.
- Only tested: that the plan has the planner's choices in it, that the dialog shows the flags and
  waits for her tick, and what the files contain.

**Trains are paired by stops and times, and never by number.**

- Proved: no train has two partners, and partners share a line and a direction. Two trains that
  could pair are kept apart only if one of them has a partner that's as close.
- Only tested: the measure of closeness, and that numbers play no part in it.

**After a load, a protection stays with its own two trains, or is flagged.** A train in the revised
files stands for one train of the earlier files at most: the closest by stops and times, as when old
and new trains are paired. A protected train that nothing stands for has gone, and its connection is
flagged until she presses **Stop protecting**, even if a later draft brings the train back.

The files can't always tell a moved train from a replaced one. If a train is dropped and another is
added within 20 minutes of it, that counts as a move, and the protection goes with it. A train that
moves further counts as gone, unless it's still the partner of the same old train. One that moves
into a neighbor's place may be taken for that neighbor.

- Proved: following the protections to revised files loses none and makes none up. Each ends up
  naming trains that were paired with its own, and no new train that was paired with another. Or
  else it names a train that isn't there, and then it's flagged.
- Only tested: that Load follows them and saves the result, that the right timetables are paired,
  and that a train which is still there isn't called gone.

**Lines that share no station with those on the page are another railway.** No protected
connection, journey or decision carries over, and the dialog says so before Load is pressed. The
example's heading is cleared, but one that she wrote stays. One Undo brings everything back.

- Proved: carrying work over to such lines leaves no protection, journey or decision, and carrying
  it over to any others keeps every journey.
- Only tested: the dialog, with its box that removes what doesn't fit, and the heading and Undo.

**A notice says so if the next train doesn't call at the missed train's destination,** and then
names the next that does, or says that no later one does. Only trains on the same line and in the
same direction count, and only if they leave the full transfer time. The Transfers table and the
selected train's connections say "Next train 23:45, not to Bay".

- Proved: when a next train is chosen with no such warning, a train does leave at that time and call
  at the missed train's destination.
- Only tested: that it's the first that can be caught, which later train is named, and the words.

The chart, the remedies, the rest of the notices, Undo and saving are only tested. The proofs are
about calls that return, and don't show that a search ends.

## Where the brief was silent

- One service day is checked at a time, so load Saturday's timetables separately. The spacing
  between its last trains and the next day's first isn't checked.
- Partners share at least two stops, and are at most 20 minutes apart on average. A train that has
  moved further shows as one withdrawn and one added.
- The new timetable stands wherever nothing has been decided. A nudge moves the whole train, by up
  to 30 minutes.
- A restored train keeps its new number. A withdrawn one that's restored keeps its old number, with
  an R added if that's taken.
- Passengers change trains only at listed interchanges. A journey may begin or end with one walk.
- A connection is listed if it's the first train that can be caught in its direction, and leaves
  within 15 minutes of the end of the walk.
- Each direction has one track, which lines share where they have the same two neighboring
  stations. Trains may pass at any station. Where a train doesn't stop, its time is estimated from
  the distance, to the nearest minute.
- Flags don't forbid an export. They make it a draft.
- After other files are loaded, a decision is kept only if its train's times are the same in both.
- Each timetable is matched with its own earlier version. A protection follows whichever of its old
  and new train was running, or else the other, but never to a new train that stands for another.
  If only the old train is left, it shows as withdrawn, and is flagged until it's restored.
- If the saved files can't be read, there are no stations or trains to compare. The next files then
  count as the same railway, and protections go by number.
- The minimum spacing stays as it's set, even for another railway.
- A file may be up to 1 MB. With 1,000 trains, a nudge took about a quarter of a second.

## The code

site/src/rules has the rules, with no vars or views. desk.stet and selection.stet have the state,
and chart/, side/, tables/ and dialogs/ have the views. The page tests are in site/src.

It uses Stet's look, data_table, code_view, gestures, undo, uploads, icons, dialog, tabs, toasts,
tooltips and shortcuts. It leaves out these:

- extra/zoomable scales both ways, and the chart zooms only in time, so it uses extra/gestures.
- extra/panes would split the window's height between a chart and tables that each need most of it.
- widgets/combobox isn't needed for a few lines' stations, which fit a plain select.
- widgets/range_slider couldn't show the changes and flags that the strip of the whole day does.
