# Notes

## Open questions
None.

## Rules that must always hold
1. Every sighting is on the poster once, in the room where it happened, numbered in order of time.
2. Every sighting but a performance's first comes from an earlier one of that performance, in the
   longest time that the two entries allow. Without `--spread`, that's the one just before it.
3. Nothing is invented without need: brick up any passage, or any door of the extra room, and rule 2
   can no longer be kept.
4. The extra room stars exactly when the known doors can't explain the log. Otherwise the poster
   regrets its absence.
5. Every boast is true to the log, and nothing printed gives a sighting seconds that its line didn't.
6. No lettering is tiny, cut off, or covered by anything, however crowded the house.
7. A poster or a story never replaces a text file that has a `door:` or `floor` line.
8. A log that's innocent without `--spread` is innocent with it.
9. A seed invents the same account with `--spread` or without, and it has a star unless `--innocent`
   is given.
10. A sheet made with `--paper` is the size that was asked for, and has the whole poster inside its
    margins, undistorted.
11. Under the same options, a log that's innocent with :00 for all its missing seconds is innocent as
    written.

## Other rules
- Without `--spread` there is one wisp, so two rooms that smell of toast at the same second are a
  mystery, even if both open off the same hall.
- A sighting that may be more than an hour after the one before it is innocent, even in a room that no
  doors lead to.
- With `--spread`, a sighting lingers from its room's first sighting in the performance. A room that the
  smell only passed through doesn't count as having had it. Any other sighting comes from the nearest one
  that's in time by the known doors, or failing that, with the inventions. The nearest has the route of
  fewest seconds, and a tie goes to the lowest number.
- With `--spread`, an invention's reason names the first sighting that can't be reached without it.
- With `--spread`, the smoke runs to each hoop from the one that it came from, and boasts of speed are of
  those hops. A known room is hazy just if it has a sighting or is on a printed route, and the extra room
  never is. A line of patter says that the smell spreads, even if the log is empty.
- A time with no date is never on a day before the line above it. So 23:59:55, written below 00:00:30,
  is the following night. A time without seconds counts as :00 for this.
- No invention can be taken away, but some other, smaller set might also have done.
- There is one extra room at most. A passage is supposed only when giving each of its ends a door to
  the extra room would take more than four.
- A crowded house gets one larger page, which may need zooming. `--paper` scales that page as a whole. It
  never lays it out afresh, or turns it or the sheet sideways.
- A sheet that's too small for the lettering is a bad option, and nothing is saved, since a warning could
  be missed before a print is paid for. The message gives the smallest sheet that would do, or says that
  none would.
- A bad SIZE is refused even with `--as story` or `--as account`. Its numbers are plain digits, with no
  sign, space or unit.
- A name that has only invisible characters is refused as blank.
- Any of Unicode's line breaks ends a line of the account, including a bare CR.
- A door's time needs no `s`, so `door: 101, 102, 103` is one door of 103 seconds.
- A byte order mark is only ignored at the start of the account, or in a name.
- A door that's listed twice takes the quicker of its times.
- A hop with a time to the minute at either end is told as "Within 59 seconds", and boasted of as
  "Within Fifty-Nine Seconds!". It ranks among the boasts by that figure.
- Sightings with the same time keep the order in which they were written.
- Higher floors are drawn higher. Within a floor, the poster puts rooms in any order that brings
  neighbors together, and it may fold a floor of more than six rooms into several tiers.
- If any sighting has a date, the first one must.
- With no floors given, they're guessed from English room names. A room whose name doesn't tell
  joins its nearest neighbor that has a floor, or else floor 0. That's the one that's fewest doors away,
  whatever their seconds, and a tie goes to the door that's listed first.
- When floors are guessed, the word "downstairs" puts a room on floor 0 or lower, and "upstairs" on
  floor 1 or higher. A name with both is guessed as it would be otherwise.
- A sighting must name a room that some floor or door mentions. The message for one that doesn't, or
  for the first door with a room that no floor lists, gives the line's number and the room's name.
- The smell takes the known doors whenever they're quick enough.
- Rooms that share a door but don't touch in the picture are joined by a duct inside the walls.
  Ducts may run over one another, a door or a hatch, but never over a vent.
- There are at most four boasts. Impossible hops come first, the quickest of them on the banner,
  though a hop of no seconds ranks after the other impossible ones.
- On the poster, an entry reads time, witness, room from left to right, as a route reads room by room,
  whatever the names' scripts. A name is shown as it would be alone on a line that runs from left to right.
- Every witness is billed, but a room only pictures as many as it has floor for.
- If the extra room's tier has only one known room, its other side is solid brick.
- `--out` refuses to overwrite FILE, even with `--as account`. It refuses to put a poster or a story
  over a file with the same contents as standard input, even if that has a mistake in it.
- A line protects its file from `--out` if it's right up to its colon, so `floor 2:` does, and `floor:`
  and `floor two:` don't. A byte that isn't UTF-8 counts as a space there, with any `@` just after it.
  A file that isn't UTF-8 and has a zero byte isn't text.
- A file of sightings alone, with no door or floor, isn't protected.
- An `--out` that can't be read might be an account, so a poster or a story isn't put over it, and the
  exit code is 3.
- `--rooms` takes 2 to 1,000. A house that's read from an account may be any size.
