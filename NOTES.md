# Notes

## Rules that must always hold
1. Every sighting is on the poster once, in the room where it happened, numbered in order of time.
2. Every sighting but a performance's first comes from an earlier one of that performance, in the
   longest time that the two entries allow. Without `--spread`, that's the one just before it.
3. Nothing is invented without need: brick up any passage, or any door of the extra room, and rule 2
   can no longer be kept.
4. The extra room stars exactly when the known doors can't explain the log. Otherwise the poster
   regrets its absence.
5. Every boast is true to the log, and nothing printed gives a sighting seconds that its line didn't.
6. No lettering is tiny, cut off, or covered by anything, however crowded the house.
7. A poster or a story never replaces a text file that has a `door:` or `floor` line.
8. A log that's innocent without `--spread` is innocent with it.
9. A seed invents the same account with `--spread` or without, and it has a star unless `--innocent`
   is given.
10. A sheet made with `--paper` is the size that was asked for, and has the whole poster inside its
    margins, undistorted.
11. Under the same options, a log that's innocent with :00 for all its missing seconds is innocent as
    written.

## Other rules
These are the ones that neither SPEC.md nor README.md gives.

### The account
- Any of Unicode's line breaks ends a line, including a bare CR. A byte order mark is only ignored at
  the start of the account, or in a name.
- A name that has only invisible characters is refused as blank.
- A door's time needs no `s`, so `door: 101, 102, 103` is one door of 103 seconds. A door that's listed
  twice takes the quicker of its times.
- A sighting must name a room that some floor or door mentions. The message for one that doesn't, or
  for the first door with a room that no floor lists, gives the line's number and the room's name.
- If any sighting has a date, the first one must. A time with no date is never on a day before the line
  above it, so 23:59:55, written below 00:00:30, is the following night. A time without seconds counts
  as :00 for this.
- When floors are guessed, a room whose name doesn't tell joins the nearest room that has a floor, or
  else floor 0. The nearest is the fewest doors away, whatever their seconds, and a tie goes to the door
  that's listed first. The word "downstairs" then keeps a room to floor 0 or lower, and "upstairs" to
  floor 1 or higher, unless its name has both.

### The story and the poster
- With `--spread`, a sighting doesn't linger in a room that the smell only passed through. An
  invention's reason names the first sighting that can't be reached without it, whereas a wisp's may
  name a later one. The smoke runs to each hoop from the one that it came from, and boasts of speed are
  of those hops. The extra room is never hazy, and the patter says that the smell spreads even if the
  log is empty.
- A hop with a time to the minute at either end is told as "Within 59 seconds", and boasted of as
  "Within Fifty-Nine Seconds!". It ranks among the boasts by that figure.
- Impossible hops come first among the boasts, the quickest of them on the banner, though a hop of no
  seconds ranks after the other impossible ones.
- Higher floors are drawn higher. Within a floor, the poster puts rooms in any order that brings
  neighbors together, and it may fold a floor of more than six rooms into several tiers. If the extra
  room's tier has only one known room, its other side is solid brick.
- Rooms that share a door but don't touch in the picture are joined by a duct inside the walls.
  Ducts may run over one another, a door or a hatch, but never over a vent.
- A room only pictures as many of its witnesses as it has floor for.
- An entry reads time, witness, room from left to right, as a route reads room by room, whatever the
  names' scripts. A name is shown as it would be alone on a line that runs from left to right.

### Options
- `--out` refuses to overwrite FILE, even with `--as account`. It won't put a poster or a story over a
  file with the same contents as standard input, even if that has a mistake in it, or over one that
  can't be read and so might be an account, for which the exit code is 3. Any other file is only
  protected by a line that's right up to its colon, so `floor 2:` counts, and `floor:` and `floor two:`
  don't. A byte that isn't UTF-8 counts as a space there, with any `@` just after it. A file that isn't
  UTF-8 and has a zero byte isn't text.
- `--paper` never lays the page out afresh, or turns it or the sheet sideways. A sheet that's too small
  is refused and nothing is saved, since a warning could be missed before a print is paid for. The
  message gives the smallest sheet that would do, or says that none would. A bad SIZE is refused even
  with `--as story` or `--as account`, and its numbers are plain digits, with no sign, space or unit.
- `--rooms` takes 2 to 1,000. A house that's read from an account may be any size.
