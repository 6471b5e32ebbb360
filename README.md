# The Room That Makes Toast

Nobody was making toast. This turns a household's log of burnt-toast smells into a circus poster
(SVG) of the house in cutaway, starring the hidden room that would have to exist to explain them.

Build it with `stet release -o out/toast`, and then:

    out/toast -o poster.svg                                  # invents a household
    out/toast examples/marmalade-terrace.txt -o poster.svg   # or reads yours (- is standard input)
    out/toast examples/marmalade-terrace.txt --as story      # the reasoning, in plain words
    out/toast --seed 7 --innocent -o regrets.svg             # the star is absent
    out/toast --seed 7 --rooms 40 --as account               # an invented account, to edit

Without `-o` it prints. It exits with 1 for a mistake in the account, 2 for a bad option or a file
that can't be read, and 3 if the output can't be written.

## The account

    # The house's name and its floors are optional. Floors below 0 are underground.
    house: 14 Marmalade Terrace
    floor 1: Landing, Bedroom, Nursery

    # The smell takes 20 seconds to go through a door, unless you give a time.
    door: Landing, Bedroom
    door: Bedroom, Nursery, 25s

    # When, who and where, in any order. Dates and seconds are optional.
    1927-01-05 03:12:05, Aunt Maud, Landing
    03:12:16, Little Edwin, Nursery

Names can't contain commas. A time with no date is on the same day as the sighting above it, or on
the next day if the clock has gone back by more than twelve hours.

## The reasoning

The smell is one wisp, which goes from each sighting to the next. It may dawdle, but it can't beat
the doors. After more than an hour's silence it has faded, and a new performance may open anywhere.
If some sighting comes too soon, there must be an extra room, which the smell crosses in no time.
It has up to four doors, and when those run out, lettered passages are supposed as well.

A crowded house gets a larger poster, and no lettering is set smaller than 20 pixels.

## How sure it is

**Proved:** the log is put in order of time, and sorting it loses and alters nothing.

**Checked on every run,** before anything is drawn, by a check that's proved to pass no theory that
breaks these rules:
- Within a performance, the smell gets from each sighting to the next in time.
- Without any one passage, or any one door of the extra room, no route at all explains some sighting.
- The known doors are unchanged, and there's an extra room exactly when something was invented.

A theory that failed would stop the program. That the search always finds one is only tested, against
a plain model.

**Only tested:** reading the account, the limit of four doors, and everything that's drawn or told:
that each sighting is in its room and order, that boasts are true, and that lettering stays on the
page and doesn't overlap. test/posters.py checks the finished SVG, up to 500 rooms and 5,000
sightings, which take about three seconds. How it looks was judged by eye, in Chromium.
