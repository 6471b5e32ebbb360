# The Room That Makes Toast

Nobody was making toast, yet the house smells of it. You tell this program which rooms adjoin, and who
smelled the toast where and when. It works out how the smell must have traveled, and if your doors are too
slow to explain that, it supposes a hidden room. Then it draws your house in cutaway as a circus poster
(an SVG file), with that room as the star.

## Making a poster

Build the program with `stet release -o out/toast`. Then write your doors and your log in a text file,
which is called the account. Save this one as breakfast.txt:

    door: Hall, Kitchen
    door: Hall, Parlor
    door: Hall, Landing, 30s
    07:00:00, Cook, Kitchen
    07:00:45, Maud, Parlor
    07:00:50, Tom, Landing
    07:01:32, Cook, Kitchen

Ask for the story, which is the reasoning in plain words, and then for the poster:

    $ out/toast breakfast.txt --as story
    Day 1
      No. 1. 07:00:00, Cook, Kitchen. Enter the smell.
      No. 2. 07:00:45, Maud, Parlor. 45 seconds later, via Hall.
      No. 3. 07:00:50, Tom, Landing. 5 seconds later, via the extra room.
      No. 4. 07:01:32, Cook, Kitchen. 42 seconds later, via the extra room, Parlor, Hall.
    There must be an extra room.
      A door from Parlor to the extra room. Without it, No. 3 could not follow No. 2 in time.
      A door from Landing to the extra room. Without it, No. 3 could not follow No. 2 in time.
    $ out/toast breakfast.txt -o poster.svg

Open poster.svg in a web browser. The smoke swings through a numbered hoop for each sighting, the extra
room is in the spotlight, and the banner boasts "Parlor to Landing in Five Seconds!" If the known doors
explain a log, it's innocent, and its poster regrets that the star is absent.

There's a fuller account in examples/marmalade-terrace.txt. The file `-` is standard input, and without
`-o` the output is printed.

With no file, the program invents a household. `--seed 7` invents the same one every time, `--rooms 40`
sets its size, and `--innocent` leaves out the star. `--as account` gives you its account, to edit.

## Writing an account

An account has these kinds of line:

    # The house's name and its floors are optional. Floors below 0 are underground.
    house: 14 Marmalade Terrace
    floor 1: Landing, Bedroom, Nursery

    # The smell takes 20 seconds to go through a door, unless you give a time.
    door: Landing, Bedroom  # the green one
    door: Bedroom, Nursery, 25s

    # When, who and where, in any order. Dates and seconds are optional.
    1927-01-05 03:12:05, Aunt Maud, Landing
    03:12:16, Little Edwin, Nursery

Names can't contain commas. A line that begins with `#` is a comment. On any line, a `#` with white space
before it, and white space or the line's end after it, begins a remark that's ignored. `Flat #2` is a name.

Names match whatever their case, spacing and invisible characters, and are printed as first spelled. For
this, i, ı, I and İ are one letter, a Greek letter is the same with its acute accent or without, and ' and ’
are one sign. So `YATAK ODASI` is `Yatak Odası`, and `ΚΟΥΖΙΝΑ` is `Κουζίνα`. Other accents tell names
apart, so René isn't Rene.

The marks of direction that come with pasted text (U+200E, U+200F and U+061C) count as invisible
characters. A name with any other control of direction, such as U+202E, is refused.

If you give any floor, every room of a door must be on one, listed above or below. That catches a
misspelled room. An account without floors has no such protection: a slip in a door's line makes a new
room, and can make a mystery.

With no floors given, they're guessed from English room names, and the guess can be wrong: a "Ground Floor
Bedroom" is drawn upstairs. That never affects the reasoning. Give the floors to get the picture right.

A time with no date is on the same day as the sighting above it, or on the next day if the clock has
gone back by more than twelve hours. So give dates if a log that's out of order crosses midnight or
spans more than that.

Beware of the night that the clocks go back. Times are taken as written, so the hour that comes twice is
sorted as one, and sightings that were an hour apart can seem seconds apart and star an extra room. Keep
to the old time until that night is over.

## How it reasons

The smell is one wisp, which goes from each sighting to the next. It may dawdle, but it can't beat the
doors. After more than an hour's silence it has faded, and a new performance may open anywhere. If some
sighting comes too soon, there must be an extra room, which the smell crosses in no time. There's only
one, with up to four doors, and when those run out, lettered passages are supposed as well. None of these
inventions can be taken away, but a different, smaller set might also have done.

A time without seconds means some second of that minute. It's printed as `03:12`, and sorts as :00. If
either end of a hop lacks seconds, the smell has the longest time that the two allow, whichever came
first, and that decides whether a wisp has faded too. From 03:12 that's 59 seconds to 03:12, 119 to 03:13
and 54 to 03:12:05. Each hop is judged alone, even when many share a minute. So ten rooms in a row, all
logged at 03:12, are innocent, though nine doors of 20 seconds would take three minutes.

### A smell that spreads

Real toast smells in several rooms at once, which one wisp can't do, so an honest log will often star an
extra room. Use `--spread` to find out whether you have a real mystery. It works with every other option.

    $ out/toast breakfast.txt --spread --as story
    Day 1
      No. 1. 07:00:00, Cook, Kitchen. Enter the smell.
      No. 2. 07:00:45, Maud, Parlor. From No. 1, 45 seconds later, via Hall.
      No. 3. 07:00:50, Tom, Landing. From No. 1, 50 seconds later, via Hall.
      No. 4. 07:01:32, Cook, Kitchen. From No. 1, 92 seconds later, lingering.
    The known doors explain everything.

The smell starts at a performance's first sighting, spreads every way, and lingers until the performance
ends, even past an hour. Each later sighting comes from an earlier one of its performance:
1. If its room has had a sighting already, it's lingering from the first.
2. Otherwise it comes from the nearest sighting from which the known doors are quick enough. The nearest
   has the route of fewest seconds, and a tie goes to the lowest number.
3. If there's none, it's a mystery, and comes from the nearest that's in time with the inventions.

Performances open and fade as they do for a wisp, except after a *doubtful* silence. That's one whose two
entries allow more than an hour, and also an hour or less, as 03:00:50 and 04:00 do. The performance goes
on through it if the next sighting is lingering, or the known doors can bring the smell there in time from
any earlier sighting of the performance. Otherwise a new one opens.

On the poster, the smoke branches, each room that has a sighting or is on a route is hazy, and a line
below the banner says that the smell spreads.

The reasoning only knows what was logged, so a smell that started before anyone noticed it can still look
like a mystery. Leave Cook's first line out of breakfast.txt, and there's an extra room after all. Missing
seconds can make a false mystery too, since 07:00 sorts first, and so can never come from 07:00:05.

## Printing on paper

Add `--paper` with `A0` (841 by 1189 mm), `A1` (594 by 841 mm), or a width and a height in whole
millimeters, such as `500x1000`. Each is from 100 to 5000, and letters may be in either case. The SVG is
then the size of that sheet. The poster keeps its proportions, and is centered on cream, as large as fits
with a margin of at least 10 mm. `--paper` works with every other option, and makes no difference to a
story or an account.

The lettering has to stay legible, so a sheet is refused if any type would be set smaller than 2 mm (about
6 points). That's the font's size, and the letters themselves are shorter.

A1 holds an invented house of about 40 rooms, and A0 one of about 85. A long log takes space too, so eight
rooms with 150 sightings can be too much for A1. A log of 5,000 sightings in 500 rooms can be too much for
any sheet, and can then only be had without `--paper`.

## Saving, and exit codes

`-o` (or `--out`) won't put a poster or a story over a text file if any line begins as a door's or a
floor's does, up to its colon, whatever follows. That covers a log with mistakes in it, or in an older
encoding such as cp1251 or GBK. Nor will it overwrite the file that it's reading. It replaces other files,
such as an earlier poster, so take care in these cases:
- A log that's saved as UTF-16 isn't recognized, and nor is a file of sightings alone.
- `--as account` only spares the file that it's reading, so it can put an invented household over your log.

The program exits with 1 for a mistake in the account, and with 3 if the output can't be written. It exits
with 2 for a bad option, an account that can't be read, a sheet that's too small or a refusal to overwrite.

## Limits

- A crowded house gets a larger poster, which may need zooming, since no lettering is set smaller than
  20 pixels. `--paper` then scales the whole poster.
- Time grows a little faster than the square of the house. 500 rooms with 5,000 sightings take a few
  seconds, and 2,000 rooms with 10,000 sightings take half a minute or more.
- A secret vent is kept clear of the known ones, however many a room has. Known vents may overlap each
  other, as may those inside the extra room, and a wide nameplate can cover a vent in the ceiling.
- A to Z, with or without accents, and Cyrillic, Hebrew and Arabic are set near their natural width, and
  Chinese, Japanese and Korean signs and emoji about square. Any other letter is given an average width,
  so a name in Greek, Thai or Devanagari, say, may come out stretched or squeezed. So may Arabic that's
  encoded as presentation forms, as when it's copied from a PDF.

## How sure it is

The proofs and the checks are about what the program works out, under the rules above, in a run that
finishes. They don't reach the SVG or the story that it then writes.

**These are proved:**
- The log has one sighting for each line that begins with a digit, with that line's time, witness and
  room. It's in order of time, and ties stay as written.
- No two rooms or witnesses have matching names. If any room has a floor, they all do.
- Hops are timed as described above, and a wisp fades just if a hop may be over an hour.
- Each sighting has one numbered hoop, which belongs to its own room.
- A log that isn't empty gets one to four boasts, each true to it. Every witness is billed, with a true
  count and debut.
- The extra room has at most four doors. A passage is only supposed if giving each of its ends such a door
  would make more than four.
- On paper, the page is centered and as large as the margins allow, with no type under 2 mm.
- The step that saves a poster or a story doesn't replace a file that it takes for an account.

**These are checked on every run,** by checks that are proved to pass nothing that breaks them:
- Every sighting but a performance's first comes in time from an earlier one of that performance. For a
  wisp, that's the one just before it.
- A spreading smell goes on through a doubtful silence just if it's lingering or the known doors allow it.
- The smell takes the known doors whenever they're quick enough, and every invention is needed.
- There's an extra room exactly when the known doors can't explain the log. So a log that's innocent
  without `--spread` is innocent with it, and one that's innocent with :00 for all its missing seconds is
  innocent as written.
- In a poster's layout, each sighting's number is in its room's space, and no two rooms overlap.

A failed check would stop the program, as would lettering under 20 pixels.

**Everything else is only tested,** including:
- That no check ever fails.
- Reading lines, names, dates, clocks, doors, floors and options, and which spellings match.
- With `--spread`, which source a sighting comes from, and which sighting a reason names.
- Choosing the boasts, spelling out numbers and clocks, and the fine print on the known doors.
- Which files are taken for accounts, and that the program saves in no other way.
- Which page is fitted to the paper, when a sheet is refused, and the sheet that's suggested.
- That an invented household has a star unless it's `--innocent`.
- All that's drawn or told, such as the order of the hoops and that no lettering is covered.

The tests hold the reasoning against slow, simple models. The scripts in test/ share no code with the
program, and hold finished posters against their accounts. How a poster looks was judged by eye, in Chromium.
