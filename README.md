# The Climate Each Object Felt

Museum objects move between rooms, so no single sensor tells what a wooden mask has endured. This
page splices the rooms' humidity readings into a personal record for every object, and ranks the
objects for inspection. It opens on a made-up museum's bad autumn, and needs no server.

It's written in Stet, whose pages are experimental, and it has only been tried in Chromium.

    stet run --watch    # serves it, with Node 22.15 or later
    stet prove
    stet test           # the page tests need Chromium
    stet release        # writes the site to site/dist

## Using it

- **Pick an object** in the ranking or on the shelf. You get its route through the rooms, the
  humidity that it felt, and a list of its spells, swings, unknown hours and shelves.
- **Drag across a room, or click a week.** Everything that was there lights up, and is ranked by
  those days alone, wherever it spent them. Drag along the dates to brush every room. "Choose days"
  does the same by keyboard, and Escape clears the brush.
- **Click a material** to draw its limits over the rooms, and to rank only what's made of it. An
  object is always judged by its own material's limits.
- **Weights** changes what the ranking cares about, and **Save** downloads it.
- **Open records** reads three CSV files of your own, and has a sample of each. Nothing is kept
  after a reload.

| File | Columns | Notes |
|-|-|-|
| Readings | time, building, room, humidity | Up to two years. An hour that's blank or left out is silent. |
| Shelf histories | object, name, material, building, room, shelf, from, until | A blank `until` means that it's still there. |
| Limits | material, low, high, swing | Percent relative humidity. |

Times are on the hour and have no zone, as in `2026-10-12 14:00`, so use a clock that doesn't change
in summer. The records run in whole days, from that of the first reading to that of the last.
Humidity is rounded to a tenth of a percent.

## The rules

- An object is charged only with readings from where it was at the time.
- Its hours divide exactly into within limits, outside limits and unknown. A reading that's on a
  limit is within it.
- A silent sensor, a trip between buildings and a hole in a shelf history are all unknown. If a
  history allows a trip no time, the hour of the arrival is unknown.
- A swing is a change of more than the material's limit within 24 measured hours, in one room or
  across a move. Unmeasured hours don't count toward the 24, so a change across a gap is never
  assumed to have been gentle. A swing counts in any period that it touches.
- Swings are found in order. The first reading that completes such a change makes a swing, which
  starts at the latest reading that it's too far from. The swing goes on for as long as each next
  reading is further the same way, and ends where the humidity holds or turns. So an unbroken rise
  or fall never counts twice. The next swing can start no earlier than that end.
- An hour outside limits scores 2 points, an unknown hour 1, and a swing 48. Those weights and the
  sample's limits are made up, and aren't conservation advice. A weight can be changed, but not to 0.
  How far outside the limits an hour was is shown, and isn't scored.

## What's proved

- A shelf history never has an object in two places at once (history.stet).
- Every reading in an object's record is that of the room it was in, for that hour. It gets all of
  those, except in an hour that follows one in another building. It never has measured hours in two
  buildings back to back (splice.stet).
- The hours within, outside and unknown add up to the period. Those within are just the ones that
  were measured inside the limits, and those unknown are just the unmeasured ones (exposure.stet).
- In a series of readings, each swing begins with a sudden change, no two swings overlap, and every
  sudden change overlaps a swing (swings.stet). Taking that series from the record, dating a swing,
  naming its cause and counting it in a period are only tested.
- The points are the weighted sum above, and are 0 only if every hour was measured and within
  limits. Sorting the scores loses none, and puts the highest first (ranking.stet).
- A brush catches just the objects that spent at least an hour under it (brush.stet).

## What's only tested

Everything else: reading and writing files, dates, giving each object its own history and limits,
choosing which objects are ranked, the lists of episodes, the gestures, and all that's drawn. Most
page tests open a museum that was worked out by hand (site/src/views/small_museum.tests), and read
back its figures, tables and charts.

## The code

In site/src, records.stet and focus.stet hold the shared state, and app.stet and views/ draw it. The
other files are plain functions and types.

The tables, tabs, dialog, popovers, tooltips, range slider, file drop and icons are Stet's own parts.
Stet has none for charts, so those are plain SVG. extra/zoomable was left out because it magnifies a
whole picture, where a brush has to choose days, and extra/panes because the page scrolls as one
sheet and becomes one column on a phone.
