# Reviews

Bugs 1 to 5 have since been fixed, and a distance that a reading is past is no longer used. The owner
has left bug 6 and the other questions as they are, and README.md gives them as limits.

## 2027-01-09, at 51bdbfe

I drove the built page in Chromium, with real clicks and keys. On 196 random visits with islands,
walls, eddies, gaps and tapes from either bank, it agreed with a model written apart from it. That
covered the total, the rated flow, the departure, the shift, the marks, the suggestions (24 sheets
were checked against a rated flow), and the bed's mean change in 219 comparisons.

I also tried odd numbers, names and dates, the widest and deepest river, 1,200 visits, a sheet of 500
readings, two tabs, full storage, damaged backups, a reload with the server stopped, and a phone's
width. Those showed no bug. I didn't check the layout for paper, or any other browser.

### Bugs

**1. A restore changes the order of one day's visits, and with it the rating.** Begin these visits in
this order. Each is to a flume, with walls at 0 and 1 m and a vertical at 0.5 m, all three as deep as
the level and with the same estimated speed.

| Visit in 2026 | Level, m | Speed, m/s | Use in the rating |
|-|-|-|-|
| January 1, before a flood | 0.600 | 0.300 | In the rating |
| January 1, after it | 0.400 | 0.100 | Starts a new rating |
| February 1 | 1.000 | 1.960 | In the rating |
| March 1 | 0.800 | 1.250 | In the rating |
| April 1 | 0.500 | 0.320 | In the rating |
| May 1 | 0.600 | 0.600 | In the rating |

May has a rated flow of 0.360 m³/s, and is "On the rating". Download a backup, delete the first visit,
and restore the backup.

- **Right:** May is as it was. README.md says that a visit begun before the start is ignored, and the
  backup has the two in that order.
- **Seen:** the visit from before the flood is in the rating. May's rated flow is 0.259 m³/s, and it's
  "Off the rating" by +39.2%, with no warning.

It showed in three other ways:

- Restore that backup on a second device. Add a note to the first visit on the first device, carry a
  new backup over, and delete the older copy there. Both devices then have the same six visits, but
  one gives May 0.360 m³/s and the other 0.259.
- Enter all but the first visit, and date the February one January 1, so that it follows the start on
  that day. Back up, delete the start, and restore. May should have 0.360 m³/s again, and has no rating.
- Make two visits on one day at a level of 1.000 m, with edges at 2 and 6 m and verticals at 3, 4 and
  5 m. They're 1.00 m deep in the morning and 0.70 m in the evening, which reads "Bed has risen". Back
  up, delete the morning's, and restore. The evening now has no finding, and the morning reads "Bed
  has dropped".

**2. Undo can take a reading out of a visit that isn't on the screen, with no sign.** Add a reading to
one visit. Open another visit, open one of its readings or its details, and save that untouched. Press
Undo.

- **Right:** the page shows what it undid. Without the untouched save, it opens the first visit.
- **Seen:** it stays on the second visit, whose screen doesn't change, so Undo seems to have done
  nothing. The first visit has lost its reading. After any other change Redo is disabled, and the
  reading is gone for good.

**3. Enter can add a count with the last vertical's seconds, without stopping at them.** Add a vertical
with 40 seconds. For the next, type the tape, click Turns and type 50, then click Depth, type 0.6 and
press Enter.

- **Right:** Enter goes to Seconds. README.md says that it "always stops at the seconds".
- **Seen:** the reading is added at once, as "50 in 40 s".

### For the owner to decide

Each of these follows README.md, and could still hurt a user.

- **Should an old backup bring back a visit that has been corrected since?** Take February to May
  above, with January's second visit, and one on April 15 at 0.600 m and 0.300 m/s. Back up, then mark
  that one "Left out" with the note "ice", and restore. Its old copy comes back "In the rating", and
  May goes from 0.360 m³/s and on the rating to 0.259 and off it. Likewise, a restore after a site has
  been renamed makes a second site with all its visits.
- **Should a distance between the markers be refused if a reading is past it?** The channel in bug 1,
  unchanged and measured from each bank, is "Steady" with the true 8 m. With 5, 3 or 0 m it's "Bed has
  moved", by up to 100 cm, and nothing says that the distance can't be right.
- **Should a sheet that stops at an island's near edge count as finished?** With half of the flow still
  to measure, it had a total of 0.180 m³/s against a rated 0.360, and was "Off the rating". If it's left
  so, nothing keeps it out of later ratings.
- **Should Compare lead with a visit that's "Left out"?** With the ice visit above left out, May is "On
  the rating" and also "Flow has changed".
- **Should two points that cancel be worth a second look?** With 40 turns in 40 s at both, and only the
  first Backward ticked, the speed is 0.000 m/s and nothing is said.
- **Should the width and the area wait while an island lacks an edge?** With 2 m of water and a 2.5 m
  island, the summary says "Wetted width 4.50 m". The flow is held back, and the edge is asked for.

## 2027-01-09, a second look, at ef2ef90

I drove the released page in Chromium, and looked where the review above didn't. These showed no bug:

- **Paper:** all three screens as PDFs, and Measure from dark mode and with very long counts.
- **Downloads:** on 20 random sites, the strips' widths, flows and shares in the CSV, and 1,593 rows of
  rating tables, agreed with a model written apart from the page. Names like formulas are escaped.
- **Renumbering** those 20 sheets changed no flow or badge, and doing it twice gave the sheet back.
- **Bad days:** a killed browser, blocked storage, and reopening at `/` with a server that's down,
  stalled or failing. No saved reading was lost.
- **Input:** five time zones, a two-digit year, double clicks, Ctrl+Z with a dialog open, and three
  good backups dropped at once.

I had no other browser and no real phone. The code is unchanged, so bugs 1 to 3 are still open, and
the numbers go on from them.

### Bugs

**4. After a failed save, Undo erases what another tab has saved.** In tab A, restore a backup that's
too large for the browser's storage. Mine had 1,600 visits like the example's. A says that it couldn't
save. Open tab B, add a site "Birch" and two readings, which are saved. Go back to A and press Undo.

- **Right:** Birch is kept. README.md says that Undo's history ends "when another tab saves", and with
  a backup that fits, A's Undo is disabled by then.
- **Seen:** Birch and its readings are gone from both tabs and from storage. Neither tab says so, and
  A's warning goes away. B's Undo is disabled, and neither Redo in A nor a reload brings them back.

It's the same if A's failed save was one reading, with storage full, and B deleted a visit to make room.

**5. On a phone, nothing on the screen says that readings aren't being saved.** Use a 390 × 800 screen.
Start a visit, add an edge, and then fill the browser's storage. Add three verticals.

- **Right:** the technician sees that a save has failed. There may be no other warning, since README.md
  says that a phone may not ask before the page is left.
- **Seen:** each reading is drawn and the form moves on, just as when it's saved. The warning is at the
  top of the page, over 400 px above the screen, the whole time. I closed the tab with no prompt, and in
  a new one the visit had only its edge.

**6. A damaged backup is passed over in silence if it's dropped with a good one.** Make two backups of
different sites, and cut one file short. Drop both on the Backups dialog together, in either order.

- **Right:** the page names the file that it couldn't read. Dropped alone, that one gets "bad.json isn't
  a backup with any visits in it."
- **Seen:** the dialog closes, and the only message is "Added 2 visits." So it seems that both were
  restored, and the second site isn't there.

### For the owner to decide

None of these breaks README.md, and each could hurt a user. The first three use February to May from
bug 1 with January's second visit, where May has a rated flow of 0.360 m³/s and is "On the rating".

- **Should a restore say when the backup has another choice for the rating?** Two devices have those
  visits, and one on April 15 at 0.600 m and 0.300 m/s. Mark that one "Left out" on the first, and carry
  a backup over. The second says "All of those visits are already here", and gives May 0.259 m³/s and
  "Off the rating", against 0.360 on the first. Only a visit's details show which choice it has.
- **Should a restore ask before it joins two sites with one name?** A backup with another river of the
  same name, and one visit on March 15 at 0.600 m and 0.100 m/s, took May to 0.202 m³/s and off the
  rating. It said only "Added 1 visit." Nor does it mention that the markers' distances differ. With
  9 m here and the true 8 m in the backup, bug 1's channel from each bank is "Bed has moved".
- **Should a level far outside the rating get a warning?** Type 6.000 for 0.600 on April 15, with a speed
  of 0.600 m/s. That visit is just "Outside the rating", with no advice to check it. It then joins the
  rating, and May goes to 0.305 m³/s and "Off the rating".
- **Should Ctrl+Z on a Backward tick take out the last reading?** In the fields beside it, it undoes
  typing. Just after a tick, it leaves the tick and removes the previous vertical from the sheet. Adding
  the reading in hand then disables Redo.
- **Should the page come back to the visit in hand after a crash?** I killed the browser a few seconds
  into a new visit. Its readings were kept, but the page opened on the visit before, ready to add to it.
