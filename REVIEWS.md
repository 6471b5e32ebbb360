# Reviews

## 7 January 2027, at 54324bb

One small new bug, in guessing floors, and five questions, of which the first matters most. The code hasn't
changed since the two reviews below, so their bugs and questions are still open.

### What I tried
- The 23 given cases, and about 50 odd times, dates, doors and lines, some at the edge of fading.
- About 35 odd command lines: named pipes, closed streams, dangling and looping links, hard links, file
  modes, paths that aren't UTF-8, and a save that's cut short by a limit on file size.
- What's drawn over each door and hatch, measured in 280 invented houses. Floors guessed from misleading names.
- 45 odd names, with their printed widths measured in Chromium against their natural ones.
- Eleven posters by eye in Chromium, such as a flat, a house that's all underground, and a year's log.
- Nine large accounts, with `--spread` and without, such as 200 rooms that all adjoin, 1,000 with no doors,
  a grid of 900, and 20,000 witnesses. The slowest had 86,400 sightings, and took 31 s.

### Bugs
**1. A "Ground Floor Bedroom" is drawn upstairs, and a "Second Floor Kitchen" on the ground.**

    door: Hall, Landing
    door: Hall, Ground Floor Bedroom
    door: Landing, Second Floor Kitchen
    door: Landing, Attic
    door: Attic, Lookout

- Right: the bedroom is level with the Hall, and the kitchen is higher. NOTES.md says that floors are guessed
  from English room names, and these names give theirs. The owner had "Downstairs Loo" mended for the same
  fault. The Lookout's name doesn't tell, so by NOTES.md it joins its only neighbor, the Attic.
- Seen: the Ground Floor Bedroom is up a ladder from the Hall, and the Second Floor Kitchen is down one from
  the Landing. The Lookout is a floor below the Attic, and has a bathtub. The reasoning isn't affected.

### For the owner to decide
These keep to the written rules, but could hurt a user. I saw each of them.
1. **With `--spread`, should a smell fade when the silence only may have been over an hour?** This stars an
   extra room, yet it's innocent with each of the 60 times from 04:00:00 to 04:00:59 in Tom's line:

       door: Kitchen, Attic, 45s
       door: Kitchen, Cellar, 45s
       03:00:50, Cook, Kitchen
       04:00:10, Maud, Attic
       04:00, Tom, Cellar

   The smell is said to fade before Tom's entry and start afresh in the Cellar, though Maud's line shows that
   there was no hour's silence. That's README.md's rule for times without seconds, but SPEC.md wants each
   invention to be needed. Hourly rounds do it too, with 03:00, 04:00 and 04:00 as the three times. It isn't
   the case that README.md warns of, since nothing here has to come from a later second of its minute.
2. **Should a duct be allowed to cover a door or a hatch?** With `--seed 43`, Passages A and B hide the hatch
   from the Hall to the Landing, so its ladder seems to end at a secret passage. With `--seed 13` they hide
   the Kitchen's doorway, and leave only its leaf. In 127 of seeds 0 to 199, ducts cover over 70% of some
   door's or hatch's opening. NOTES.md protects only vents, which were mended since a known door seemed missing.
3. **Should one busy room shrink every room's name?** Add a year of nights in the Attic to
   examples/marmalade-terrace.txt. The page is then 10,410 pixels wide, and the eight names are still 25 pixels
   tall, in rooms that are mostly bare wall. With the page's width on a screen, none can be read.
4. **Does a room's "nearest neighbor", in NOTES.md's rule for guessing floors, go by seconds?** With
   `door: Hall, Study, 60s` and then `door: Study, Landing, 5s`, the Study joins the Hall. Swap the two lines,
   and it joins the Landing.
5. **Should a door's time need its `s`?** Where rooms are numbered, `door: 101, 102, 103` is read without
   warning as one door of 103 seconds, so a hop of 30 seconds from 101 to 102 stars an extra room.

## 7 January 2027, at 93b55ac

Two new bugs: `--out` can destroy a log in an older encoding, and the bill can garble a room's name. The
code hasn't changed since the review below. I saw both of its bugs again, and its questions are still open.

### What I tried
- The 23 given cases, and 400 invented houses on random sheets, measuring the margins and the refusals.
- 900 generated houses against test/posters.py's checks, each with `--spread` and without, and with all,
  half or none of their seconds. Two thirds had a log made from a real flight of the smell, and so a known
  answer. One of those got a false mystery (question 1).
- 3,000 accounts with names of odd Unicode, and odd times, dates, doors and seeds.
- `--out` onto a log in six older encodings, through a link and through a descriptor, six runs saving one
  file at once, two files joined, and the program piped into itself.
- Eleven large logs, with `--spread` and without, such as a corridor, a tower, a hub of 1,000 rooms and
  5,000 ties. The slowest had 100,000 sightings, and took 28 s.
- Six posters by eye in Chromium. I couldn't judge Chinese, Thai or Devanagari, for want of their fonts.

### Bugs, worst first
**1. A poster or a story can replace a log that's in an older encoding, and the log is lost.** The program
refuses such a log as not UTF-8, so converting it on the way in is the natural next step:

    printf 'door: Кухня, Ванна\n03:12, Оля, Кухня\n' | iconv -t cp1251 > log.txt
    iconv -f cp1251 log.txt | toast - -o log.txt

- Right: exit 2, with log.txt left alone. It has a good `door:` line (rule 7 in NOTES.md), and NOTES.md says
  that a file in an older encoding is text too. The only exception that the owner settled is UTF-16.
- Seen: exit 0 with no warning, and log.txt is now the poster. `--as story` and `toast --seed 1 -o log.txt`
  replace it too. With `Холл` in place of `Ванна`, or in UTF-8, the log is protected.
- It also happened to `door: מטבח, סלון` in cp1255, and to a five-room flat in GBK, with doors from `客厅` to
  `厨房`, `卧室`, `餐厅` and `走廊`. Some pairs of rooms in Shift JIS and EUC-KR do the same. None had floors.

**2. After an Arabic or Hebrew witness, a room whose name begins with a digit is torn in two on the bill.**

    printf 'door: Hall, 2nd Bedroom\n03:12:00, محمد, 2nd Bedroom\n' | toast - -o poster.svg

- Right: the entry under "Order of Performance" shows the time, the witness and "2nd Bedroom". SPEC.md wants
  every sighting in its proper room, and legible, and README.md allows both scripts.
- Seen, in Chromium, from left to right: "03:12:00, 2", a comma, the witness's name, and then "nd Bedroom"
  run on to it. With the witness `דנה` and the room `3B`, the 3 is before her name and the B after it.

### For the owner to decide
These keep to the written rules, but could hurt a user. I saw each of them.
1. **With `--spread`, should a time without seconds be able to come from a later second of its minute?** This
   stars an extra room, though it's written in order, and Cook noticed the smell where it began:

       door: Hall, Parlor, 30s
       door: Hall, Landing, 30s
       07:00:05, Cook, Hall
       07:00, Maud, Parlor
       07:00, Tom, Landing

   `07:00` sorts as :00, so the smell is said to start in the Parlor. The log is innocent if Maud and Tom
   write 07:00:40, and also if Cook writes 07:00. So one careful witness makes a mystery.
2. **Should README.md warn about the night that the clocks go back?** 01:10:00 and 01:55:00 in the Hall, and
   then 01:10:05 in the Attic, are sorted into a hop of five seconds, which stars an extra room.
3. **Should a byte order mark be allowed after the first line?** If both files have one, as some Windows
   programs write, `cat house.txt log.txt | toast -` is refused with "expected 'house:'…", at a line that
   looks right.

## 6 January 2027, at e65fb9f

Two small bugs, both in matching names. None in the reasoning, the layout or `--paper`.

### What I tried
- The 23 given cases.
- 1,500 generated houses of 2 to 60 rooms, against test/posters.py's checks, with `--spread` and without.
  They had long names, ties, shuffled lines, times to the minute, and gaps at the edge of fading.
- Each of those on the sheet that its refusal suggests, on 1 mm less each way, and on a random larger
  sheet, measuring the margins and the lettering. Sixteen good and bad spellings of SIZE.
- Odd times, doors and names, such as markup, lone accents, 3,000 letters and "the extra room".
- The example account cut short at every byte, given twice and reached through a link, the program piped
  into itself, and output to a full device.
- 2,000 rooms with 10,000 sightings (33 s), and 50,000 sightings in one spreading performance (2 s).
- Five posters by eye in Chromium, three of them on paper, and some with Hebrew, Arabic or Greek names.

### Bugs, worst first
**1. A Turkish name in capitals is taken for another name, which makes a false mystery and a false boast.**

    door: Hol, Yatak Odası
    door: YATAK ODASI, Banyo
    03:12:00, Işık, Hol
    03:13:00, IŞIK, Banyo

- Right: three rooms, one witness and no star, since the doors take 40 of the 60 seconds. NOTES.md says
  that names match whatever their case.
- Seen: exit 0 with no warning. The extra room stars, "No known doors lead there at all", and the poster
  boasts "Two Sightings by Two Witnesses!". `kiler` and `KİLER` are two rooms as well, as are the Greek
  `Κουζίνα` and `ΚΟΥΖΙΝΑ`, though Greek capitals also drop the accent.

**2. A name with an invisible direction mark is refused.** Such marks come along with Hebrew or Arabic
text that's pasted. This one is U+200F, and U+200E and U+061C do the same:

    printf 'door: Kitchen, Hall\n03:12, Maud, Hall\342\200\217\n' | toast - --as story

- Right: one sighting, in the Hall, as with U+200B. NOTES.md says that names match "whatever invisible
  characters they hold", and refuses only a name that has nothing else.
- Seen: exit 1, "line 2: a name is blank, or has a control character", of a line that looks right. The
  test of invisible characters skips these, so it may be meant, but neither README.md nor NOTES.md says so.

### For the owner to decide
These keep to the written rules, but could hurt a user. I saw each of them.
1. **Should `--as account` replace a real log?** `toast --as account -o log.txt` puts an invented household
   over the log, and exits with 0. `head -12 log.txt | toast - --as account -o log.txt` cuts it short.
2. **Should a file of sightings alone be protected?** `cat house.txt log.txt | toast - -o log.txt` replaces
   the sightings with the poster, since that file has no `door:` or `floor` line. (A UTF-16 log is replaced
   too, which you've settled.)
3. **Should a small sheet be refused, or only warned of?** This is NOTES.md's open question, and it reaches
   ordinary houses. The example's eight rooms with 150 nightly sightings need 205x958, so A1 is refused.
   With a year of nights in the Kitchen they need 678x1493, which is beyond A0. README.md's "about 100"
   rooms on A0 is hopeful, too: of seeds 0 to 49, 13 fit with 100 rooms, and all with 85.
4. **Should a morning that's written below an evening be the next day?** With no dates, `19:00` and then
   `07:30` both go on Day 1, and the morning becomes No. 1. That log was written in order, and README.md
   only advises dates for one that's out of order.
5. **Should `Maud's Room` match `Maud’s Room`?** With no floors given they're two rooms, and make a false
   mystery. So do `door: A, B #green` and `door: A, B 30s`. And `Flat # 1` and `Flat # 2` become one room,
   "Flat", even with floors. None of these gets a warning.
6. **Are the two known limits of the reasoning acceptable?** Ten rooms in a row at 03:12 are innocent, and
   with `--spread`, a smell whose start nobody logged can star an extra room. README.md gives both.
