# Reviews

## 9 January 2027, of b89e4a0

I drove the page from `stet build` in Chromium 156, with real files, clicks and downloads.

- 120 random museums (shuffled and repeated rows, seconds, stays with no hours, trips, silences and
  inspections), whole and under a room's brush, against a model of my own. All 3,902 saved rows agreed.
- The edges of times and percentages, the years 0000 and 9999, one day, no objects, and saving and
  reopening the inspections of 24 awkward accession numbers.
- Marking twice, removing and marking again, Escape in each popup, bad weights, searching a scrolled
  ranking, and opening records over saved and unsaved marks.
- Two years with 10,000 objects and up to 20 stays each, and with 2,000 objects in 60 rooms.

### Bug: the tab crashes on a collection within the limits, if its readings are sparse

**Input.** Three files:

- Readings: one a day for 730 days, from `2026-03-02 00:00,Main,Hall,50`, each at 00:00 and 50%.
- Shelf histories: 10,000 rows, from `N0,Pot,Wood,Main,Hall,A,2026-03-02,` to the same for `N9999`.
- Limits: `Wood,45,60,10`.

**The right answer.** They open, and each object has 730 hours within, 16,790 unknown and 16,790
points, as it does when there are 2,000. README.md allows 10,000 objects over two years, says that
they take a little over 1 GB, and has one reading a day among the owner's answers.

**What it did.** The tab crashed after "Open these", with no message from the page, about 45 s into
each of two runs. Other sizes and readings, all over 730 days, in a tab whose heap may reach 4.4 GB:

| Objects | Readings | Heap once open | Opening them again, with new readings |
|-|-|-|-|
| 10,000 | hourly, at 50% | 0.9 GB | works |
| 10,000 | daily | crashes | |
| 8,000 | daily | 4.0 GB | not tried |
| 5,000 | daily | 2.5 GB | crashes |
| 10,000 | hourly, but every second object is in a room with no sensor | 3.0 GB | crashes |
| 10,000 | hourly, going from 46% to 58% and back each day (1,459 swings each) | 2.0 GB | crashes, on the same readings |

The last row has no silent hour, so try it as a case of its own.

### For the owner to decide

I saw each of these. None is clearly against the rules, but each could hurt a user. Unless it says
otherwise, the records are 2 March 2026, with the Hall at 50% and the Cellar at 65%, for Wood.

1. **Should opening records again bring back the old inspections?** Open four files, mark an object,
   and save the inspections over `inspections.csv`. Then give "Open records" only new readings. It
   still lists `inspections.csv`, but opens that file as it was first read. The new mark is gone with
   no question, the object goes from 0 points to 36, and the next save leaves the mark out.
2. **Should a row with a blank humidity stretch the records?** README.md says that they end on the
   day of the last reading. One more row, `2026-12-31 00:00,Main,Hall,`, gives a mask 7,296 unknown
   hours, and makes a move that's planned for 1 June its saved "last room".
3. **Should a brush catch a stay with no hours?** The spec has it light up "everything that was
   present". Under the Cellar's brush, a mask that was there from 10:01 to 10:59 is neither lit nor
   ranked, while one that was there from 10:59 to 11:01 is both.
4. **Should a stay with no hours be refused if it overlaps another as written?** With the Hall until
   10:50 and the Cellar from 10:10 to 10:40, the saved "last room" is the Cellar, which the mask left
   first. With the Cellar from 10:10 to 10:20 and the Loft from 10:10 to 10:40, it's whichever row
   comes first. And the Cellar from 10:10 to 10:40 may follow the Hall from 10:05 with a blank `until`.
5. **Should a pause hide the rest of a rise?** Hourly readings of 50, 61, 71 are a swing of +21%, for
   144 points. But 50, 61, 61, 71 are a swing of +11%, for 48, and the last 10% is in no swing.
6. **Should an inspection long after the records be questioned?** One that's dated 2062, for 2026,
   takes a mask that spent all day in the Cellar to 0 points. Only the date in its row shows why.
7. **Should materials that differ only in capitals be refused,** as rooms and numbers are? Limits for
   both `Wood` and `wood` are accepted, and two masks on one shelf got 48 points and 0.
