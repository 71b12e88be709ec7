# Reviews

## 2027-01-09, at 10a93e3

I drove the built page in Chromium. On 60 random railways around midnight, with random choices and
protections, a separate model agreed with the exported timetable, the number of flags of each kind,
the journeys and the last trains, and a station's copied notice matched the screen. I also tried
files that are doubled, cut short or oddly separated, odd station names, a refused copy, double
clicks, keys behind dialogs, two tabs, replacing the work and undoing that, and 1,134 trains on 301
stations (8 seconds to export). Those found nothing new.

Below, Red runs Ash (km 0) to Hub (10), and Blue runs Hub (0), Mill (5), Bay (10). Changing at Hub
takes 4 minutes. Unless other times are given, trains take 10 minutes, and Blue reaches Mill after 5.

### Bugs, worst first

**1. Loading the page's own exported timetable moves a protection to another train, with no flag.**

- Input: both timetables have Red 07:00, and Blue 07:10, 07:20 and 07:30 (new numbers 101 and 201 to
  203). Nudge all three Blue trains by −6. Protect "07:10 from Ash → 07:14 to Bay", which is train
  202. Export the Timetable, and load that file, unchanged, as the New timetable.
- Right: the protection is still on the 07:14, or is flagged. README.md says that it "stays with its
  own two trains, or is flagged". It allows for a train that moves into a neighbor's place, but this
  one has just the stops, times and number that it had when she protected it.
- Seen: the shield is on the 07:24, train 203. The dialog mentions only decisions, and nothing is
  flagged. Nudge the 07:14 by −1, so that it's 1 min short. The page says "Every protected connection
  holds", and exports a final `timetable.csv`. Before the load, the same nudge was flagged.

**2. A train that's cut short or extended is said to be retimed, though none of its times has moved.**

- Input: old Blue B1 leaves Hub at 07:00, stands at Mill from 07:05 to 07:13, and reaches Bay at
  07:18. New Blue 201 leaves Hub at 07:00, and ends at Mill at 07:05.
- Right: "No longer calls at Bay", and no more. It leaves Hub and reaches Mill just when it did.
- Seen: "No longer calls at Bay. Up to 8 min earlier" in Trains, beside the selected train, and in
  `pairs.csv`. Likewise, one that now starts from Mill at its old departure time is "Up to 8 min
  later", and so is one that used to end at Mill and now stands there for 8 minutes and goes on.

**3. Changing only the start of the day loses the trains of a protection that still holds.**

- Input: both timetables have Red 03:20 and Blue 03:35. Protect the connection. In Load timetables,
  change the start of the day from 03:00 to 04:00, touch no file, and press Load.
- Right: it's still protected, with no flag. Both trains are in the same files at the same times, and
  the change still has 1 min to spare. README.md said that loading the same trains disturbs nothing.
- Seen: the dialog offers to remove 1 protected connection that "doesn't fit these files". Then a flag
  says "Unknown train (formerly R1) → Unknown train (formerly B1) can no longer be made", while the
  real connection is listed as Kept, and unprotected. Decisions about such trains lapse too. Going
  back to 03:00 mends neither, though Undo does.

**4. A spacing flag can give a time at which the trains are far enough apart.**

- Input: new Blue 201 runs Hub 07:00 to Mill 07:20, and 202 runs Hub 07:10 to Mill 07:21.
- Right: they're 1 min apart at 07:20, at Mill. They leave Hub 10 minutes apart.
- Seen: "Trains 201 and 202 are 1 min apart at 07:00." The flag itself is right.

### For the owner to decide

These follow the rules as they're written, but could hurt someone. I saw each of them.

- **Should a notice count the passenger's own train?** Let Red run on from Hub to Bay, without Mill.
  If its passengers miss the last Blue, the poster says "The 23:03 to Bay doesn't connect with the
  23:15 to Bay at Hub. There is no later train that way." Their own train gets to Bay at 23:33.
- **Should a notice tell of a slower run to a new last stop?** The 07:00 to Bay now ends at Mill, and
  gets there at 07:25 in place of 07:05. Hub's notice says nothing of the 20 minutes.
- **Should last trains cover a station that's a long walk away?** With a 45-minute interchange from
  Hub to Mill, and the last Blue 18 minutes earlier, Hub's last trains leave Mill out.
- **Should a longer wait be a connection?** Red 07:00 met Blue 07:30 with 16 minutes to spare. At
  07:10 and 07:20 they no longer meet, but Transfers has nothing broken, and nothing to protect.
- **Should trains pair across the start of the day?** An 02:58 that becomes the 03:01 is told as
  withdrawn, and as a new train, with "leave by 03:01 instead of 02:58⁺¹".
- **README.md's Limits still apply.** I tried all but "Pairs aren't saved". These give no warning:
  - Load in a dialog that was already open erases another tab's files and decisions.
  - A protection passes from a dropped 07:15 to an added 07:34.
  - An express that overtakes on a line of its own, trains that meet head-on, and an 02:59 with an
    03:00 all export as final. So does a protected train that now skips Mill.
  - A notice offers a next train that skips Mill, or says "leave by 07:30 instead of 23:55".
  - Half-hourly trains that are all 18 minutes later are posted as leaving earlier.

## 2027-01-09, at 500965b

A second look at the same code, in Chromium, where the first review didn't go: the chart by mouse and
finger, remedies, trains that are split or joined, and printing. I didn't try the four bugs above
again. The railway is the one above, unless another is given.

On over 60 random railways with series, all 178 remedies that I pressed cleared their cards' worth of
flags, all 360 colored minutes foretold the number of flags, and Undo and Redo were exact. Nothing
panicked in 57 loads of revised files, many with stations renamed. With 2,274 trains in files of
nearly 900 KB, the slowest step took 3 seconds. I also tried full storage, editing a CRLF file in
the dialog, odd numbers in the files, a filter left over from another railway, and typing in a list
of stations while a train is selected. Those found nothing.

### Bugs, worst first

**5. When a through train is split in two, or two are joined, the notices say that a connection which
still works is broken, and that a departure which hasn't changed has gone.**

- Input: Red runs Ash (km 0) to Hub (10), and Blue runs Oak (0), Hub (10), Bay (20). Changing at Hub
  takes 4 minutes. Both timetables have Red 07:00, which reaches Hub at 07:10. Old B1 leaves Oak at
  07:00, stands at Hub from 07:10 to 07:15, and reaches Bay at 07:25. The new timetable splits it:
  201 runs Oak 07:00 to Hub 07:10, and 202 runs Hub 07:15 to Bay 07:25. Export the notices.
- Right: nothing at Ash, and nothing at Hub about the 07:15 or Red's connection with it. A Blue train
  still leaves Hub at 07:15 and reaches Bay at 07:25, with 1 min to spare for Red's passengers.
  README.md says that a notice tells of every departure that has changed there, "and of no other",
  and that nothing untrue is said.
- Seen, in a final export with no flag: Ash is told "The 07:00 to Hub doesn't connect with the 07:15
  to Bay at Hub. The next train that way is at 07:15." Hub is told the same of the 07:10 from Ash, and
  both "The 07:15 to Bay no longer picks up here" and, under New trains, "07:15 to Bay, calling at
  Bay." Swap the two timetables, and Hub's poster says "The 07:15 to Bay is withdrawn."
- Also seen: Transfers lists 07:10 from Ash → 07:15 to Bay twice, as Broken and as New. Protecting the
  first gives a flag that it "can no longer be made", with no remedy.

**6. Dragging the selected train can nudge another train in its place.**

- Input: in the example, press "Show 5012" on the Too close card. Take hold of the highlighted line,
  dead center, between Harbour Road and Westhaven, and drag it 3 minutes to the left.
- Right: 5012 moves. README.md says "drag it to nudge it", and "Any highlighted train that runs can
  be dragged".
- Seen: 5014 is selected instead, moved by −3 and saved. 5012 stays where it was.
- It can cover a train's whole length. With new Blue 201 at 07:09 and 202 at 07:10, every point that
  I tried along 201's line picks 202, at the opening zoom in a window 1,400 pixels wide. After two
  presses of Zoom out, it also happens to trains 3 minutes apart, which have no flag. With "All 4"
  chosen, the other train moves and the series doesn't. On a phone, the chart pans instead.
- A train that doesn't run gets in the way too. Nudge the 07:10 by +10, into the place of a withdrawn
  07:20. Clicking its line then selects the withdrawn train, and dragging it only pans the chart.

**7. For a train that's already nudged, a remedy can be missing, or move it much too far.**

- Input: old Blue 07:00 and 07:30 become 201 at 07:02 and 202 at 07:32. Nudge 201 by +14 and 202 by
  −14, so that they're 2 min apart.
- Right: a move of one minute, which clears it. README.md says that a remedy restores a train or nudges
  it "by up to ten minutes", and that a nudge moves a train from where it stands.
- Seen: "Move 201 by −14 min", which takes back her whole nudge.
- Input: both timetables have Red 03:00 and Blue 03:03. Nudge Blue by +11, protect the connection,
  and nudge Blue by −1.
- Right: "Move 201 by +1 min". Pressing "A minute later" does clear the flag, and raises no other.
- Seen: the flag offers no remedy.

### For the owner to decide

- **Should she be able to keep two days' work?** README.md says to load Saturday's timetables
  separately. I loaded a Saturday whose trains run two hours later, and then the weekday's files again.
  The weekday's decision was gone, and its protection stayed "Unknown train". The dialog does count
  the decisions first, but the work can't be saved to a file, and Undo ends when the page is reloaded.
- **Should a poster's second sheet name its station?** Export promises "A page for each station", but
  the example's 14 posters print on 16 sheets of A4. Kingsport's is 358 mm long, and has the station's
  name and the word Draft only at its top.
- **Should a notice tell of a later arrival short of the last stop?** The 07:00 from Hub now reaches
  Mill at 07:20 in place of 07:05, and Bay at 07:30 as before. Hub gets no notice at all.
