# Notes

## Open questions
- **Should an account with a mistake in it be protected from `--out` too?** It isn't, since only a file
  that would be accepted is. So `toast -o log.txt` still replaces a log with one typo, or one that gives
  floors for only some of its rooms. Protecting any file with a good `door:` or `floor` line would mend that.

## Rules that must always hold
1. Every sighting is on the poster once, in the room where it happened, numbered in order of time.
2. The smell gets from each sighting to the next in the longest time that the two entries allow.
3. Nothing is invented without need: brick up any passage, or any door of the extra room, and some
   hop can no longer be made in the longest time that its entries allow.
4. The extra room stars exactly when the known doors can't explain the log. Otherwise the poster
   regrets its absence.
5. Every boast is true to the log, and nothing printed gives a sighting seconds that its line didn't.
6. No lettering is tiny, cut off, or covered by anything, however crowded the house.
7. A poster or a story never replaces a good account.

## Other rules
- There is one wisp, so two rooms that smell of toast at the same second are a mystery, even if both
  open off the same hall.
- Sightings that may be more than an hour apart are innocent, even in rooms that no doors join.
- A time with no date is never on a day before the line above it. So 23:59:55, written below 00:00:30,
  is the following night. A time without seconds counts as :00 for this.
- No invention can be taken away, but some other, smaller set might also have done.
- There is one extra room at most. A passage is supposed only when giving each of its ends a door to
  the extra room would take more than four.
- A crowded house gets one larger page, which may need zooming.
- Names match whatever their case and whatever invisible characters they hold, and are printed as
  they were first spelled. A name that has only invisible characters is refused as blank.
- Any of Unicode's line breaks ends a line of the account, including a bare CR.
- A door that's listed twice takes the quicker of its times.
- A hop with a time to the minute at either end is told as "Within 59 seconds", and boasted of as
  "Within Fifty-Nine Seconds!". It ranks among the boasts by that figure.
- Sightings with the same time keep the order in which they were written.
- Higher floors are drawn higher. Within a floor, the poster puts rooms in any order that brings
  neighbors together, and it may fold a floor of more than six rooms into several tiers.
- If any sighting has a date, the first one must.
- With no floors given, they're guessed from English room names. A room whose name doesn't tell
  joins its nearest neighbor that has a floor, or else floor 0. Floors never affect the reasoning.
- When floors are guessed, the word "downstairs" puts a room on floor 0 or lower, and "upstairs" on
  floor 1 or higher. A name with both is guessed as it would be otherwise.
- A sighting must name a room that some floor or door mentions. The message for one that doesn't, or
  for the first door with a room that no floor lists, gives the line's number and the room's name.
- The smell takes the known doors whenever they're quick enough.
- Rooms that share a door but don't touch in the picture are joined by a duct inside the walls.
  Ducts may run over one another, but never over a vent.
- There are at most four boasts. Impossible hops come first, the quickest of them on the banner,
  though a hop of no seconds ranks after the other impossible ones.
- Every witness is billed, but a room only pictures as many as it has floor for.
- If the extra room's tier has only one known room, its other side is solid brick.
- `--out` refuses to overwrite FILE, even with `--as account`. It refuses to put a poster or a story
  over a file with the same contents as standard input, even if that has a mistake in it.
- An `--out` that can't be read might be an account, so a poster or a story isn't put over it, and the
  exit code is 3.
- `--rooms` takes 2 to 1,000. A house that's read from an account may be any size.
