# The Room That Makes Toast

Nobody was making toast. This turns a household's log of burnt-toast smells into a circus poster
(SVG) of the house in cutaway, starring the hidden room that would have to exist to explain them.

Build it with `stet release -o out/toast`, and then:

    out/toast -o poster.svg                                  # invents a household
    out/toast examples/marmalade-terrace.txt -o poster.svg   # or reads yours (- is standard input)
    out/toast examples/marmalade-terrace.txt --as story      # the reasoning, in plain words
    out/toast examples/marmalade-terrace.txt --spread        # a smell that spreads and lingers
    out/toast --seed 7 --paper A1 -o a1.svg                  # ready for the printer
    out/toast --seed 7 --innocent -o regrets.svg             # the star is absent
    out/toast --seed 7 --rooms 40 --as account               # an invented account, to edit

Without `-o` it prints. It exits with 1 for a mistake in the account, 2 for a bad option or a file
that can't be read, and 3 if the output can't be written. It won't put a poster or a story over a text
file if any line begins as a door's or a floor's does, up to its colon, whatever follows, and exits with 2.
That covers a log with mistakes in it, or in an older encoding such as cp1251 or GBK. It replaces other
files, such as an earlier poster. A log saved as UTF-16 isn't protected, since the program can't read its
lines.

## On paper

    out/toast examples/marmalade-terrace.txt --paper 500x1000 -o frame.svg

`--paper` takes `A0` (841 by 1189 mm), `A1` (594 by 841 mm), or a width and a height in whole millimeters,
each from 100 to 5000. Letters may be in either case. The SVG is then the size of that sheet. The poster
keeps its proportions, and is centered on cream, as large as fits with a margin of at least 10 mm. It
works with every other option, and makes no difference to a story or an account.

The lettering has to stay legible, so a sheet on which any would be set smaller than 2 mm (about 6 points)
is refused, with exit code 2:

    $ out/toast --seed 1 --rooms 200 --paper A1
    toast: --paper is too small: to keep its lettering to 2 mm or more, this poster needs 719x1718 or larger

A1 holds an invented house of about 40 rooms, and A0 one of about 85. A long log takes space too, so eight
rooms with 150 sightings can be too much for A1. A log of 5,000 sightings in 500 rooms can be too much for
any sheet, and can then only be had without `--paper`.

## The account

    # The house's name and its floors are optional. Floors below 0 are underground.
    house: 14 Marmalade Terrace
    floor 1: Landing, Bedroom, Nursery

    # The smell takes 20 seconds to go through a door, unless you give a time.
    door: Landing, Bedroom  # the green one
    door: Bedroom, Nursery, 25s

    # When, who and where, in any order. Dates and seconds are optional.
    1927-01-05 03:12:05, Aunt Maud, Landing
    03:12:16, Little Edwin, Nursery

Names can't contain commas. A line that begins with `#` is a comment. On any line, a `#` with white space
before it, and white space or the line's end after it, begins a remark that's ignored. `Flat #2` is a name.

Names match whatever their case, spacing and invisible characters, and are printed as first spelled. For
this, i, ı, I and İ are one letter, a Greek letter is the same with its acute accent or without, and ' and ’
are one sign. So `YATAK ODASI` is `Yatak Odası`, and `ΚΟΥΖΙΝΑ` is `Κουζίνα`. Other accents tell names
apart, so René isn't Rene.

The marks of direction that come with pasted text (U+200E, U+200F and U+061C) count as invisible
characters. A name with any other control of direction, such as U+202E, is refused.

If you give any floor, every room of a door must be on one, listed above or below. That catches a
misspelled room. An account without floors has no such protection: a slip in a door's line makes a new
room, and can make a mystery.

With no floors given, they're guessed from English room names, and the guess can be wrong: a "Ground Floor
Bedroom" is drawn upstairs. That never affects the reasoning. Give the floors to get the picture right.

A time with no date is on the same day as the sighting above it, or on the next day if the clock has
gone back by more than twelve hours. So give dates if a log that's out of order crosses midnight or
spans more than that.

Beware of the night that the clocks go back. Times are taken as written, so the hour that comes twice is
sorted as one, and sightings that were an hour apart can seem seconds apart and star an extra room. Keep
to the old time until that night is over.

## The reasoning

Without `--spread`, the smell is one wisp, which goes from each sighting to the next. It may dawdle, but it can't beat
the doors. After more than an hour's silence it has faded, and a new performance may open anywhere.
If some sighting comes too soon, there must be an extra room, which the smell crosses in no time.
It has up to four doors, and when those run out, lettered passages are supposed as well.

A time without seconds means some second of that minute. It's printed as `03:12`, and sorts as :00. If
either end of a hop lacks seconds, the smell has the longest time that the two allow, whichever came
first, and that decides whether a wisp has faded too. From 03:12 that's 59 seconds to 03:12, 119 to 03:13
and 54 to 03:12:05. Each hop is judged alone, even when many share a minute. So ten rooms in a row, all
logged at 03:12, are innocent, though nine doors of 20 seconds would take three minutes.

A crowded house gets a larger poster, and no lettering is set smaller than 20 pixels. `--paper` then
scales the whole poster.

A secret vent is kept clear of the known ones, however many a room has. Known vents may overlap each
other, as may those inside the extra room, and a wide nameplate can cover a vent in the ceiling.

## A smell that spreads

Real toast smells in several rooms at once, which one wisp can't do, so an honest log will often star an
extra room. Use `--spread` to find out whether you have a real mystery. It works with every other option.

    $ cat breakfast.txt
    door: Hall, Kitchen
    door: Hall, Parlor
    door: Hall, Landing, 30s
    07:00:00, Cook, Kitchen
    07:00:45, Maud, Parlor
    07:00:50, Tom, Landing
    07:01:32, Cook, Kitchen
    $ out/toast breakfast.txt --spread --as story
    Day 1
      No. 1. 07:00:00, Cook, Kitchen. Enter the smell.
      No. 2. 07:00:45, Maud, Parlor. From No. 1, 45 seconds later, via Hall.
      No. 3. 07:00:50, Tom, Landing. From No. 1, 50 seconds later, via Hall.
      No. 4. 07:01:32, Cook, Kitchen. From No. 1, 92 seconds later, lingering.
    The known doors explain everything.

A wisp would need an extra room to get from the Parlor to the Landing in five seconds.

The smell starts at a performance's first sighting, spreads every way, and lingers until the performance
ends, even past an hour. Each later sighting comes from an earlier one of its performance:
1. If its room has had a sighting already, it's lingering from the first.
2. Otherwise it comes from the nearest sighting from which the known doors are quick enough. The nearest
   has the route of fewest seconds, and a tie goes to the lowest number.
3. If there's none, it's a mystery, and comes from the nearest that's in time with the inventions.

Performances open and fade as they do for a wisp, except after a *doubtful* silence. That's one whose two
entries allow more than an hour, and also an hour or less, as 03:00:50 and 04:00 do. The performance goes
on through it if the next sighting is lingering, or the known doors can bring the smell there in time from
any earlier sighting of the performance. Otherwise a new one opens.

On the poster, the smoke branches, each room that has a sighting or is on a route is hazy, and a line
below the banner says that the smell spreads.

The reasoning only knows what was logged, so a smell that started before anyone noticed it can still look
like a mystery. Leave out Cook's first line above, and there's an extra room after all.

## How sure it is

The proofs, and the checks on every run, are of what the program works out. Writing that out as an SVG
or a story is only tested.

They take a time without seconds as described above: it sorts as :00, and each hop is judged alone. So
a log with such times can pass as innocent though no real smell could have kept to it. With `--spread`, it
can also get an extra room that a real smell wouldn't need, since 07:00 can never come from 07:00:05.

**Proved,** for any run that finishes:
- An accepted account's log has one sighting for each line that begins with a digit, and no others. Each
  has its line's time, witness and room, and has seconds just if its line does. The log is in order of
  time, and ties stay as they were written. The rest of reading is only tested: lines, remarks, names,
  dates, clocks, doors, floors, the day of a time with no date, and accepting every good account.
- If any room of an accepted account has a floor, they all do.
- No two rooms, and no two witnesses, have names that match. Which spellings match is only tested.
- The time for a hop from one sighting to another is the time between them, or the longest that they
  allow if either lacks seconds. A wisp fades just if that's over an hour from one to the next. So does
  a smell that spreads, unless the silence is doubtful.
- Each sighting gets one numbered hoop, which belongs to its own room. A room's hoops are listed in
  order, but it isn't proved that they hang in that order on the page.
- There are one to four boasts, unless the log is empty. Each is true to the log, as are the sightings'
  numbers and the counts in its fine print. A boast of speed is of a hop that the smell is said to have
  made. Every witness is billed, with a true count and debut. Spelling out numbers and clocks, and choosing
  the best boasts, are only tested. So is the fine print on how long the known doors take, or that none
  lead there.
- An invented door or passage leads from a known room to another or to the extra room, and takes no time.
  The extra room has at most four doors. A passage is only supposed if giving each of its ends a door to
  the extra room would make more than four.
- On paper, the poster is on the sheet that was asked for, at least 10 mm from every edge, with no type
  set under 2 mm. That's the font's size, so the letters themselves are shorter. The arithmetic that
  centers the poster, as large as fits, is proved too, but that it starts from the poster's exact size is
  only tested. So are reading SIZE, refusing a sheet only when the type would be too small, and the sheet
  that's suggested instead.
- The step that saves a poster or a story first checks the file, and doesn't replace one that it takes
  for an account. Telling which files are accounts, and that the command saves in no other way, are only
  tested. `--as account` has no such check, and can replace your log with an invented one.

**Checked on every run,** before a poster or a story is printed. The checks are proved to pass nothing
that breaks these rules:
- Every sighting but a performance's first comes in time from an earlier one of that performance.
  Without `--spread`, that's the one just before it.
- With `--spread`, a performance goes on through a doubtful silence just if the next sighting is
  lingering, or the known doors can bring the smell there in time from one of its sightings.
- The smell takes the known doors whenever they're quick enough, from any sighting that it may have
  come from.
- Brick up any one passage, or any one door of the extra room, and some sighting can't be reached in
  time. A different, smaller set of inventions might still have done.
- The known doors are unchanged, and there's an extra room exactly when they can't explain the log.
  It's proved from this that a log that's innocent without `--spread` is innocent with it, and that
  under the same options, one that's innocent with :00 for all its missing seconds is innocent as written.
- In a poster's layout, each sighting's number is placed once in the house, in the same space as the name
  of its room, and no two rooms' spaces overlap. Drawing the hoops and the walls there is only tested.

A failed check would stop the program, as would lettering under 20 pixels. That none ever fails is only
tested: the reasoning against a plain model (a slow, simple version of it), and the layout on generated
houses.

**Only tested:** with `--spread`, that a sighting lingers from its room's first or else comes from the
nearest, and that an invention's reason names the first sighting to need it. Those are held against a
plain model. That an invented household has a star unless it's `--innocent` is only tested too.

So is the rest of what's drawn or told. test/posters.py shares no code with the program, and holds the
finished SVG against the account, with `--spread` and without, up to 500 rooms and 5,000 sightings,
which take a few seconds. It checks that:
- each boast has its own fine print, each entry a route that's quick enough, and each listed invention
  an entry that needs it
- each door and passage is drawn once, between its own rooms, as known or as secret, and with the
  letter that the bill gives it
- no secret vent or duct hides a known vent
- the smoke runs from hoop to hoop by the printed routes, and nowhere else
- with `--spread`, just the rooms that have a sighting or are on a route are hazy, behind their names
  and numbers, and the patter says that the smell spreads
- the extra room's chair is in the spotlight, and an innocent log gets the regrets
- witnesses stand in rooms where they smelled it
- lettering stays clear of the frame, doesn't overlap and is printed last, and, in the smaller logs,
  that names and numbers stand out from what's behind them

test/directions.py works out the order in which a viewer shows each line. It checks that a Hebrew or Arabic
name doesn't break up the one beside it, and that entries and routes read from left to right.

test/paper.py measures finished sheets, and checks that each holds the same poster as without `--paper`,
undistorted.

How it looks was judged by eye, in Chromium. A to Z, with or without accents, and Cyrillic, Hebrew and
Arabic are set near their natural width, and Chinese, Japanese and Korean signs and emoji about square.
Any other letter is given an average width, so a name in Greek, Thai or Devanagari, say, may come out
stretched or squeezed. So may Arabic that's encoded as presentation forms, as when it's copied from a PDF.

Time grows a little faster than the square of the house: 2,000 rooms with 10,000 sightings take about
half a minute.
