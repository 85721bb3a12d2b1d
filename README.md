# The Climate Each Object Felt

Museum objects move between rooms, so no single sensor tells what a wooden mask has endured. This
page helps a conservator decide which objects to inspect first. It follows each object's shelf
history through the rooms' humidity readings, and ranks the objects by the damp spells, dry spells,
sudden swings and unmeasured hours that they lived through.

It all runs in the browser, and the records are never sent anywhere. It's written in Stet, whose
pages are experimental, and it has only been tried in Chromium.

After an example, this file gives [the rules](#the-rules), [the known limits](#known-limits),
[what's proved](#whats-proved), [what's only tested](#whats-only-tested) and
[a map of the code](#the-code).

## Running it

You need Stet, and Node 22.15 or later. Run this in the project's folder, and then visit
http://127.0.0.1:8080. The page opens on a sample, which is a made-up museum's bad autumn.

    stet run --watch

## An example

Save these three files. The first, `readings.csv`, has three hours of humidity in two rooms.

```csv
time,building,room,humidity
2026-03-02 09:00,Main,Hall,50
2026-03-02 10:00,Main,Hall,50
2026-03-02 11:00,Main,Hall,50
2026-03-02 09:00,Main,Cellar,65
2026-03-02 10:00,Main,Cellar,65
2026-03-02 11:00,Main,Cellar,65
```

The second, `shelves.csv`, says that a mask moved from the Hall to the Cellar at 10:00, while a bowl
and a drum stayed where they were.

```csv
object,name,material,building,room,shelf,from,until
M1,Mask,Wood,Main,Hall,A1,2026-03-01,2026-03-02 10:00
M1,Mask,Wood,Main,Cellar,C1,2026-03-02 10:00,
B1,Bowl,Wood,Main,Cellar,C2,2026-03-01,
D1,Drum,Wood,Main,Hall,A2,2026-03-01,
```

The third, `limits.csv`, says that wood belongs between 45% and 60%, and may change by 10% in a day.

```csv
material,low,high,swing
Wood,45,60,10
```

Click **Open records**, click **Choose files, or drop them here**, choose all three, and click
**Open these**. The ranking, under "Inspect these first", now has these rows.

| Object | Outside | Unknown | Swings | Points |
|-|-|-|-|-|
| 1 Mask M1 | 2 h | 21 h | 1 | 73 |
| 2 Bowl B1 | 3 h | 21 h | 0 | 27 |
| 3 Drum D1 | 0 h | 21 h | 0 | 21 |

Every object gets 21 points for the hours of that day that nobody measured, and each hour in the
damp Cellar adds 2. The mask spent less time there than the bowl, but its move was a sudden swing of
15%, which adds 48.

The mask's record is open, since it's first. Click **Mark inspected** there, and the mask falls to
last place, with 12 points for the unknown hours from noon on.

## Using the page

- **Pick an object** in the ranking, or on the shelf of pictures under the rooms. Its record shows
  its route through the rooms and the humidity that it felt, and its diary lists its spells, swings,
  unknown hours and shelves. Point at its chart to read an hour, or use the arrow keys: left and
  right for an hour, and up and down for a day.
- **Brush some days** by dragging across a room's chart, or by clicking a week. Drag along the dates
  to brush every room. "Choose days" does the same by keyboard, "Dampest week" brushes the room and
  the week with the highest average reading, and Escape clears the brush.
- **Click a material** to draw its limits over the rooms, and to rank only what's made of it.
- **Search** for an object in the box above the ranking.
- **Weights** changes what the ranking cares about, and **Save** downloads the ranking as a list.
- **Mark inspected** records an inspection, and **Save inspections** downloads them all.
- **Open records** reads your own files, and has a sample of each to download.

## The rules

### The files

The page reads three CSV files, or four with the inspections.

| File | Columns | What a row says |
|-|-|-|
| Readings | time, building, room, humidity | A room had this relative humidity, in percent, in this hour. |
| Shelf histories | object, name, material, building, room, shelf, from, until | The object with this accession number stayed on this shelf. |
| Limits | material, low, high, swing | A material may be kept between these percentages, and change by this much in a day. |
| Inspections | object, inspected | An object was inspected at this time. It may have many rows, and needs a shelf history. |

- A file is known by its columns, and any other columns are ignored. One that has `inspected` and
  all of a shelf history's columns, or all but one, is a shelf history.
- Two files of one kind are refused if they're given together, and otherwise a later one replaces an
  earlier. A file that's refused as it's given takes away the older one of its kind or its name.
- A row whose cells are all blank is skipped, and a row that's repeated exactly counts once. Two
  different rows for one material are refused.
- The order of a file's rows changes neither whether it opens, nor an object's hours or points, nor
  where the saved list sends an inspector.
- Humidity is rounded to a tenth of a percent.
- The records may cover two years and 10,000 objects, in files that come to 250 MB. They may name
  5,000 rooms, or 10,000 if they cover at most 366 days. More than that is refused with a message,
  since it could crash the tab.

### Names and numbers

- Extra spaces are ignored, and so is the way that an accent was typed.
- A room, a building or an accession number that's spelled with two sets of capitals, such as `m1`
  and `M1`, is refused. But `Wood` and `wood` are two materials.
- A room with no reading at all is accepted, since it may be real. It may also be a slip, so if it
  held objects during the records' days, a notice at the top of the page gives it, its building and
  how many objects it held, whatever is brushed. Such rooms come in the order of the charts, and all
  but four are folded away.

### Times

- Readings and inspections are on the hour, as in `2026-10-12 14:00`. A shelf history's times may
  have minutes and seconds, as in `2026-10-12 14:35` or `2026-10-12 14:35:20`. A date alone is its
  midnight.
- Times have no zone, so use a clock that doesn't change in summer. Today's date plays no part in
  anything.
- The records run in whole days, from that of the earliest row of readings to that of the latest. A
  row with a blank humidity counts toward those days.
- A shelf time that's past the hour counts as the next whole hour, so after a move at 14:35, the
  14:00 reading is still the old room's. The diary and the saved list give the times as they're
  counted. An `until` that would then pass the end of the year 9999 is saved as blank, and such a
  `from` is refused.

### Stays

- A stay is refused if its `until`, as written, isn't after its `from`. A blank `until` means that
  the object stays on that shelf for good, so no later stay can follow it.
- Two different stays of one object are refused if they share any time, but one may begin at the
  very moment that another ends. Whether stays overlap, or repeat each other, goes by their times as
  they're written, and even a fraction of a second counts, down to the millisecond.
- A stay may be left with no hours, as from 10:10 to 10:40. It gives no reading, no brush catches
  it, and the diary leaves it out. But the object was there, so the stay counts for overlaps, for
  trips, for a swing's cause, for the saved list and for the notice.

### Hours within limits, outside limits and unknown

- An object is charged only with readings from where it was at the time, and is always judged by its
  own material's limits.
- Its hours divide exactly into within limits, outside limits and unknown. A reading that's on a
  limit is within it.
- A silent sensor, a trip between buildings and a hole in a shelf history are all unknown. A sensor
  is silent in any hour that's blank or left out.
- If a history allows a trip no time, as its times are counted, the hour of the arrival is unknown.
  So after a visit to another building from 10:10 to 10:40, 11:00 is unknown, though the object was
  back by then.

### Swings

- A swing is a change of more than the material's limit within 24 measured hours, in one room or
  across a move. Unmeasured hours don't count toward the 24, so a change across a gap is never
  assumed to have been gentle. With one reading a day, even a rise of 11% over three weeks is a
  swing.
- Swings are found in order. The first reading that completes such a change makes a swing, which
  starts at the latest reading that it's too far from. The swing goes on for as long as each next
  reading is further the same way, and ends where the humidity holds or turns. So an unbroken rise
  or fall never counts twice. The next swing can start no earlier than that end.
- A rise or a fall that pauses counts once. Where a swing goes the same way as the one just before
  it, and starts at most 24 hours after that one ends, the two are a single swing, from the first's
  start to the second's end. Three or more join in the same way. These 24 hours go by the clock,
  measured or not, so a long silence never joins two swings.
- A pause can leave the rest of a rise out of its swing. With a limit of 10, readings of 50, 61 and
  71 are a swing of 21%, but 50, 61, 61 and 71 are a swing of 11%.
- A swing is "across a move" if the shelf history puts the object in more than one room between the
  swing's first hour and its last, measured there or not. So a trip out and back is a move, and
  another shelf in the same room isn't. Otherwise it's "across a gap" if any of its hours is
  unknown.
- A swing counts in any period that it touches.

### Points

- An hour outside limits earns 2 points for each 5%, or part of 5%, by which it passes the limit.
- A swing earns 48 points for each 5%, or part, by which its whole change passes the swing limit.
- An unknown hour earns 1 point. So an object has 0 points only if every hour of the period was
  measured and within limits, or has been cleared by an inspection.
- Those three weights can be changed, but not to 0, and they're kept when other records are opened.
  They and the sample's limits are made up, and aren't conservation advice.

### The brush, the ranking and the search

- A brush lights up everything that was there, and ranks it by those days alone, wherever it spent
  them.
- An object that had no shelf in the period is still ranked, by its unknown hours, since it may be
  lost. Only a brushed room or a chosen material leaves an object out.
- Sorting the ranking by another column changes neither the places, the record nor the saved list.
- A search keeps the rows whose name or accession number contains the text, whatever the capitals,
  though accents count. Each row keeps its place, and the page says how many matches the brush or
  the material hides. A search changes neither what's lit nor the saved list, and other records
  start with none.
- While there's a search, the record shows one of the rows found: the picked object if it's among
  them, and otherwise the highest ranked. With no rows, there's no record and nothing to mark.
  Picking an object that has no row clears the search, and searching alone picks nothing.

### Inspections

- "Mark inspected" takes a time, and offers the hour after the museum's last reading, if it has any.
  An inspection may have any date, however far off, and any inspection can be removed again.
- An object's latest inspection clears the points of every hour before it, unknown ones too, and of
  every swing whose last hour is before it. Any other swing scores in full. This holds whatever is
  brushed, and for a time outside the records.
- An inspection changes only points, and only its own object's. The object is still lit and ranked,
  and its hours, swings and diary cover the whole period. Its points and its points cleared add up
  to its points with no inspection.
- The record lists all of an object's inspections, and its chart marks those in the days shown or at
  their very end.

### Saving inspections

- Nothing is kept after a reload, so the page shows when the inspections have unsaved changes. A
  mark that's removed again is no change.
- Opening records or the sample starts afresh, and asks first if there are unsaved changes. Files
  that are refused lose none of the open inspections.
- "Save inspections" downloads all of them as the fourth file, whatever is brushed, chosen or
  searched for. That file reopens as the same inspections of the same objects.
- If the records came from files, the saved inspections also become the chosen fourth file. So they
  stay through opening records again, unless they're removed, their file is replaced or taken away,
  or the sample is opened. The fourth file can be taken away in "Open records". Saving the sample's
  inspections changes none of the chosen files.
- The file has a `'` before each time and most numbers, so that a spreadsheet can't change them, and
  it's taken off when they're opened. In a row whose time has no `'`, the number is first looked for
  just as it's written, so a number can begin with a `'` of its own.

### The saved list

- The list sends an inspector to the last shelf that the object had reached. Its "last room" and
  "last shelf" are those of the latest stay that has begun by the last hour of the records, whatever
  is brushed. They're blank if none has. "Until" is that stay's end, if it has one.
- "Later moves" has every stay that begins after that hour, earliest first, as in
  `2026-03-05 00:00 Cellar (Main), shelf 4`. Stays with no hours keep the order of their written
  times, and come before any other that counts from the same hour.
- Every row gives the period, the brushed room with its building, and the chosen material, or "All
  rooms" and "All materials". Then come "last inspected", which is blank if it never was, "points
  cleared", and the object's hours, swings and points.
- Most accession numbers and shelves have a `'` in front, so that a spreadsheet can't make a date of
  shelf 3-4.

### What's drawn

- Readings whose hours are too narrow to see are drawn as dots, at their heights, and the hatching
  of the silent hours runs on behind them.
- A ribbon is the strip that colors an object's hours. On it, so brief a spell is a dot of half its
  height: the upper half if it's too damp, and the lower if it's too dry.
- A lone silent hour is always hatched on a chart, but may be too thin to see on a ribbon.
- The diary names no room for the hour of a trip, so a visit that lasted only that hour shows just
  under "Shelves".
- The shelf is at most three rows high, and scrolls. With more than 24 objects, those that are lit
  come first, and a brush that catches any scrolls it back to the top.
- The date axes give the year if the records' first and last days are in different years.

## Known limits

- The ranking cuts off the figure under "Outside" from 10,000 hours up.
- The ranking stays scrolled under a new brush, so its first rows may be out of view.
- A reload doesn't ask about unsaved marks.
- The saved list doesn't give the weights that its points came from.
- The release needs a plain web server, at the top of a site. It doesn't open from a file.
- Clicks can take seconds when many rooms are read every second hour.
- An invisible mark inside an accession number makes a second object.

### Time and memory

These are for 10,000 objects, each on one shelf for 730 days. slow/full_size.mjs measured them in
Chromium, on four cores, opening each collection twice in one tab. The memory is the page's own
values, once it's open. While other records replace them, it holds both.

| Readings | Opening | Memory | A mark |
|-|-|-|-|
| Hourly and steady | about 12 s | 0.7 GB | 0.5 s |
| Daily and steady | about 6 s | 0.7 GB | 0.4 s |
| Hourly, with half of the objects in a room with no sensor | 9 to 10 s | 0.7 GB | 0.5 s |
| Hourly, with two swings a day | about 12 s | 0.8 GB | 1.0 s |
| Hourly, with a swing every hour | 26 to 32 s | 1.5 GB | 7 s |
| Every 11 hours, in 5,000 rooms (245 MB) | about 2 min | 1.9 to 2.3 GB | 1.0 s |

Moves cost time. With hourly readings, 30 stays for each object took about 40 s to open, and 540
took 8 minutes. The page doesn't respond while it's opening records.

## What's proved

Stet's prover shows that these statements hold for every input, except where one says that something
is only tested. Three gaps apply to all of them.

- **Hours go by shelf times as they're counted,** and not as they're written. So an object that was
  in the Cellar from 10:01 to 10:59 spent no hour there, and one from 10:59 to 11:01 spent one.
- **An answer is proved right, but not sure to come.** Nothing is proved about time or memory.
  Indexes and sums that aren't proved safe are checked as the page runs.
- **The screen and the saved list are only tested.** So is the code that hands the proved rules the
  open museum, its inspections, and the chosen brush, material and weights.

### Opening files

These claims are in choice.stet, calendar.stet, reading.stet and reading/.

- Each file that's given is either chosen or refused. If it's refused, no older file of its name or
  kind stays chosen.
- An accepted reading goes to the room and hour that its row names, and fills no other hour.
- An accepted stay goes to the object, room, shelf and times that its row names, and no earlier stay
  is lost.
- No row adds a second object with the same number, or takes the museum past 10,000 objects or past
  its limit of rooms. No row adds a room or a building that differs from another only in its
  capitals, and files that open never have two accession numbers that do.
- A shelf time that's past the hour counts as the next whole hour. A stay never ends if its `until`
  is blank, or after 9999-12-31 23:00.
- If a stay has an `until`, its times are refused just if it doesn't end after it begins, or begins
  after 9999-12-31 23:00. When a stay with a blank `until` is refused is only tested.

The rest of opening is only tested: knowing a file by its columns, reading a cell as a name, a time
or a percentage, taking every row that isn't blank, which other rows are refused, which days the
records cover, the limit of 250 MB, and the files of limits and inspections.

### Where an object was

These claims are in history.stet and unmeasured.stet.

- An object is never in two places at one moment, or in one hour. A stay is refused for overlapping
  just if it shares some of its written time with a different one. A stay that's repeated changes
  nothing.
- At any hour, an object's last stay is the latest that has begun, which is the one that it's in if
  it's in any. Its later moves are all the stays that begin afterward, earliest first. The order in
  which its stays were added changes neither.
- The notice names just the rooms that have no reading and held an object during the records' days.
  Each comes once, with the number of objects that it held.

### What it felt

These claims are in splice.stet, exposure.stet and life.stet.

- Each object's record follows its own shelf history through all of the days, and is judged by its
  own material's limits.
- An object is charged only with the readings of the room that it was in at the time. It gets all of
  those, except in the hour after it was in another building, however briefly. That hour is a trip,
  whatever the sensors did.
- It never gets from one building to another without an unknown hour. A hole in its history is a
  trip just if it lies between two buildings.
- The order of an object's stays changes neither which of its hours are measured nor what they read.
  That shuffled files open, and give the same points, is only tested.
- The hours within, outside and unknown add up to the period. Those within are just the ones that
  were measured inside the limits, and those unknown are just the unmeasured ones.

### Its swings

These claims are in swings.stet, packing.stet and life.stet.

- Swings start, end, join and get their causes just as "The rules" say, and those rules allow only
  one list of swings for a record. They're kept packed, and read back just as they were found.
- Each swing is larger than the limit, and none stops partway through an unbroken rise or fall. No
  two share more than the reading where they meet, and two in a row that go the same way are more
  than 24 hours apart.
- Every change of more than the limit within 24 measured hours overlaps a swing, however long a gap
  it crosses. The swing may cover only part of it.
- A swing is across a move just if the shelf history has the object in two rooms during it, even for
  a stay with no hours.

### Its points and inspections

These claims are in scoring.stet and inspections.stet.

- A score counts the object's hours in the period, and just those of its swings that touch the
  period. An hour outside limits or a swing earns its weight once for each 5%, or part, past the
  limit, and an unknown hour earns its weight once. No weight can be 0.
- Each object is scored by the latest of its own inspections, and by no other object's. Adding or
  removing an inspection changes no other. That saved ones reopen the same is only tested.
- An inspection clears just the points of the hours before it, and of the swings whose last hour is
  before it. It changes no count of hours or swings. The points and the points cleared add up to the
  points with no inspection.
- The points are 0 only if every hour that isn't cleared was measured and within limits. A sudden
  change within the period costs at least a swing's weight, unless the object was inspected after
  the change began.

### What's lit, ranked and shown

These claims are in brush.stet, ranking.stet and search.stet.

- A brush lights just the objects that spent at least one of its hours in its room, or in any room
  if it covers them all.
- An object is left out of the ranking just if it's of another material than the chosen one, or
  spent none of the brushed hours in the brushed room. So a visit with no hours doesn't keep it in.
- Sorting the scores loses none, puts the highest first, and keeps ties in the museum's order.
- During a search, the record is the picked object's if it has a row, and otherwise the first row's,
  if there is one. Which rows are found, and when a pick clears the search, are only tested.

The build also refuses code that makes a request, or uses the browser's storage (package.stet).

## What's only tested

Everything else is only tested. Besides what's named above, that's writing files, dates, the default
weights, the numbering of places, the time that's offered, noticing unsaved changes and asking about
them, the dampest week, the diary's lists, the gestures, the memory that an object takes, and all
that's drawn, such as the record's sum of its points. No test checks the page's speed.

- site/src/model.tests makes up museums, writes them as shuffled files, and compares the objects
  that are lit, the ranking, the points cleared, the swings and their causes, the diary's totals and
  the saved list's shelves, moves and inspections with a plain model of the rules. Its shelf times
  have minutes and seconds, and some of its stays have no hours. It also makes up stays that meet,
  repeat or overlap by a second, and checks which of them open, in several orders.
- site/src/writing.tests saves and reopens inspections of objects with made-up, awkward numbers.
- The page tests in site/src/views open museums that were worked out by hand, and read back their
  figures, tables and charts. Each file is named for the view or the subject that it tests.
  reopening.tests and searching.tests also take random steps, and compare the page with a model
  after each.
- test/readme_example.mjs follows the example above, with its files and its ranking as they're
  shown.
- test/sparse_readings.mjs looks at the pixels of the charts and the ribbons, for readings from
  hours to months apart. Nothing else checks the colors.
- site/src/views/large_museum.tests measures the memory that an object takes, with each kind of hour
  and with the most swings. test/too_large.mjs tries the limits on rooms and megabytes.
  slow/full_size.mjs opens the largest collections, and takes too long for `stet test`.

## The code

These commands check a change, and the last writes the site to site/dist. The tests need Chromium.

    stet prove
    stet test --scripts
    stet release

The program is in site/src. This table follows the records from the files to the screen.

| Job | Files |
|-|-|
| Describe a museum's records | museum.stet, history.stet, inspections.stet |
| Count hours, and read and write times | span.stet, runs.stet, calendar.stet |
| Choose files, and read them | choice.stet, sheets.stet, reading.stet and reading/ |
| Make up the sample | sample.stet, sample_climate.stet |
| Work out what an object lived through | splice.stet, exposure.stet, swings.stet, packing.stet, life.stet |
| Score, choose and rank the objects | scoring.stet, brush.stet, ranking.stet, search.stet |
| Write the diary, the notice and the saved files | episodes.stet, unmeasured.stet, wording.stet, writing.stet |
| Lay out the charts and the ribbons | plot.stet, narrow.stet |
| Hold the shared state | chosen_files.stet, records.stet, focus.stet |
| Draw the page | app.stet and views/ |

Only the last two rows have any state, and the rest is plain types and functions. proofs/ has the
longer lemmas. The spec functions and model.tests say the rules a second time on purpose, so don't
merge them with the code that they check.

What the page tests share is in views/helpers. There, page.tests works the page and reads it back,
files.tests writes files to open, and each of the others has a museum.

The tables, tabs, dialogs, popovers, tooltips, range slider, file drop and icons are Stet's own
parts. Stet has none for charts, so those are plain SVG. extra/zoomable was left out because it
magnifies a whole picture, where a brush has to choose days, and extra/panes because the page
scrolls as one sheet and becomes one column on a phone. The search box isn't extra/data_table's own,
which looks for each word apart, and only among the table's rows, so it couldn't count the matches
that are hidden.
