# Reviews

## 9 January 2027, of b89e4a0

I drove the page from `stet build` in Chromium 156, with real files, clicks and downloads.

- 120 random museums (shuffled and repeated rows, seconds, stays with no hours, trips, silences and
  inspections), whole and under a room's brush, against a model of my own. All 3,902 saved rows agreed.
- The edges of times and percentages, the years 0000 and 9999, one day, no objects, and saving and
  reopening the inspections of 24 awkward accession numbers.
- Marking twice, removing and marking again, Escape in each popup, bad weights, searching a scrolled
  ranking, and opening records over saved and unsaved marks.
- Two years with 10,000 objects and up to 20 stays each, and with 2,000 objects in 60 rooms.

### Bug: the tab crashes on a collection within the limits, if its readings are sparse

**Input.** Three files:

- Readings: one a day for 730 days, from `2026-03-02 00:00,Main,Hall,50`, each at 00:00 and 50%.
- Shelf histories: 10,000 rows, from `N0,Pot,Wood,Main,Hall,A,2026-03-02,` to the same for `N9999`.
- Limits: `Wood,45,60,10`.

**The right answer.** They open, and each object has 730 hours within, 16,790 unknown and 16,790
points, as it does when there are 2,000. README.md allows 10,000 objects over two years, says that
they take a little over 1 GB, and has one reading a day among the owner's answers.

**What it did.** The tab crashed after "Open these", with no message from the page, about 45 s into
each of two runs. Other sizes and readings, all over 730 days, in a tab whose heap may reach 4.4 GB:

| Objects | Readings | Heap once open | Opening them again, with new readings |
|-|-|-|-|
| 10,000 | hourly, at 50% | 0.9 GB | works |
| 10,000 | daily | crashes | |
| 8,000 | daily | 4.0 GB | not tried |
| 5,000 | daily | 2.5 GB | crashes |
| 10,000 | hourly, but every second object is in a room with no sensor | 3.0 GB | crashes |
| 10,000 | hourly, going from 46% to 58% and back each day (1,459 swings each) | 2.0 GB | crashes, on the same readings |

The last row has no silent hour, so try it as a case of its own.

### For the owner to decide

I saw each of these. None is clearly against the rules, but each could hurt a user. Unless it says
otherwise, the records are 2 March 2026, with the Hall at 50% and the Cellar at 65%, for Wood.

1. **Should opening records again bring back the old inspections?** Open four files, mark an object,
   and save the inspections over `inspections.csv`. Then give "Open records" only new readings. It
   still lists `inspections.csv`, but opens that file as it was first read. The new mark is gone with
   no question, the object goes from 0 points to 36, and the next save leaves the mark out.
2. **Should a row with a blank humidity stretch the records?** README.md says that they end on the
   day of the last reading. One more row, `2026-12-31 00:00,Main,Hall,`, gives a mask 7,296 unknown
   hours, and makes a move that's planned for 1 June its saved "last room".
3. **Should a brush catch a stay with no hours?** The spec has it light up "everything that was
   present". Under the Cellar's brush, a mask that was there from 10:01 to 10:59 is neither lit nor
   ranked, while one that was there from 10:59 to 11:01 is both.
4. **Should a stay with no hours be refused if it overlaps another as written?** With the Hall until
   10:50 and the Cellar from 10:10 to 10:40, the saved "last room" is the Cellar, which the mask left
   first. With the Cellar from 10:10 to 10:20 and the Loft from 10:10 to 10:40, it's whichever row
   comes first. And the Cellar from 10:10 to 10:40 may follow the Hall from 10:05 with a blank `until`.
5. **Should a pause hide the rest of a rise?** Hourly readings of 50, 61, 71 are a swing of +21%, for
   144 points. But 50, 61, 61, 71 are a swing of +11%, for 48, and the last 10% is in no swing.
6. **Should an inspection long after the records be questioned?** One that's dated 2062, for 2026,
   takes a mask that spent all day in the Cellar to 0 points. Only the date in its row shows why.
7. **Should materials that differ only in capitals be refused,** as rooms and numbers are? Limits for
   both `Wood` and `wood` are accepted, and two masks on one shelf got 48 points and 0.

## 9 January 2027, a second review, of 928979d

I looked where the review above didn't: at what's drawn, the gestures, the files' formats and a
release. I drove the page in Chromium, in a window 1440 pixels wide unless it says otherwise. I didn't
try that review's bug again, and the code hasn't changed since.

- 1,200 steps in 60 random museums: drags, clicks on a week, "Choose days" by keyboard, Escape,
  materials, picks, weights, marks and the diary's links. After each, what's lit, the ranking, the
  diary's lines and the chart's readout agreed with a model of my own.
- Some 35 odd files: other separators, encodings and line ends, quotes, formulas, markup, a file cut
  short and one given twice over. A last reading that's cut from 65.5 to 6 is taken as 6%, as no page
  could tell. The four samples reopen with the same saved list.
- Touch on a phone's screen, dark mode, long and Arabic names, sorting by each column, scrolling and
  tabbing through 300 rows, and a double click on an inspection's ×.
- Two years with 200 measured rooms (110 MB), with 990 rooms that have no sensor, with 1,460 stays an
  object, and with 10,000 objects of 30 stays each. Each opened in under 30 s.
- `stet release`, which passes, and writes the same script as `stet build`.

I found no wrong hours or points. Both bugs are in what's shown. The limits are `Wood,45,60,10`.

### Bug: with one reading a day, the rooms' charts show no humidity, not even a flood

**Input.**

- Readings: one a day at 00:00, for 365 days from `2026-03-02`, in Main's Hall and Cellar. All are 50,
  except that the Cellar reads 90 on the 14 days from `2026-08-31`.
- Shelf histories: `M1,Mask,Wood,Main,Cellar,A,2026-03-02,` and `M2,Drum,Wood,Main,Hall,A,2026-03-02,`.

**The right answer.** The Cellar's chart shows a damp fortnight that the Hall's doesn't. The spec has
the page show damp spells, and the conservator brush a damp week. README.md has one reading a day
among the owner's answers.

**What it did.** Both charts are gray hatching from end to end, and look alike. No reading can be made
out, with or without Wood chosen, nor on a screen of twice the density. In the ranking, the mask's
ribbon looks like the drum's. The mask's own chart has its two pink swings, but no line. Its figures
are right (14 hours outside, 9,139 points), and "Dampest week" finds the flood. With 112 days of
readings, the sample's length, the flood is only a faint tint.

### Small bug: the ranking cuts off the hours outside limits, from 10,000 up

**Input.** The Cellar reads 65 every hour for 730 days from `2026-03-02`, and holds the mask above.

**The right answer.** Its row has "17,520 h" under "Outside", as its record does. Two years are allowed.

**What it did.** The row has "17,52…". A window of 1920 pixels cuts it too. "9,984 h" fits and
"10,008 h" doesn't, so it's the worst objects whose figure is cut. This may depend on the fonts.

### For the owner to decide

I saw each of these, on the sample unless it says otherwise.

1. **Should the record follow a search?** Search for `fan`, and press Enter. The ranking's only row is
   the Painted fan, but the record is still the Antelope mask's. "Mark inspected" then clears the
   mask's 2,734 points, and its row isn't in view to show it.
2. **Should a new brush, or other records, scroll the ranking back to its top?** Scroll it to its end,
   and click the flood's week, 12 October, on the dates. Every row in view under "Inspect these first"
   has 0 points, and the eight objects that have any are above them. With 300 objects, opening other
   records left it at place 103.
3. **Should a reload ask before it loses unsaved inspections?** It doesn't, though "Open records" does.
4. **Should the saved list give its weights?** It gives the period, the room and the material, but
   nothing in it says that its points came from weights that were changed.
5. **Should "no server" mean that the page opens from a file?** The release's index.html then says
   "This page doesn't run from a file. Put it on a web server." In a folder below a site's top, it's
   blank. README.md says that it needs no server, and mentions neither.
6. **Is the page fast enough with a reading every second hour?** With two years of them and only 100
   objects, each click takes 1 to 2 s in 20 rooms, and 3 to 7 s in 60. With 200 objects in 200 rooms,
   it takes 5 to 14 s, where hourly readings take at most 0.3 s.
7. **Should an invisible mark inside an accession number be ignored,** as it is at either end? With a
   zero-width space in one of `M1`'s two rows, there are two masks that look alike, with no notice.
   Each has 12 unknown hours, and the swing across the move is lost: 60 and 12 points, in place of 144.
