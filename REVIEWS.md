# Reviews

## 6 January 2027, at e65fb9f

Two small bugs, both in matching names. None in the reasoning, the layout or `--paper`.

### What I tried
- The 23 given cases.
- 1,500 generated houses of 2 to 60 rooms, against test/posters.py's checks, with `--spread` and without.
  They had long names, ties, shuffled lines, times to the minute, and gaps at the edge of fading.
- Each of those on the sheet that its refusal suggests, on 1 mm less each way, and on a random larger
  sheet, measuring the margins and the lettering. Sixteen good and bad spellings of SIZE.
- Odd times, doors and names, such as markup, lone accents, 3,000 letters and "the extra room".
- The example account cut short at every byte, given twice and reached through a link, the program piped
  into itself, and output to a full device.
- 2,000 rooms with 10,000 sightings (33 s), and 50,000 sightings in one spreading performance (2 s).
- Five posters by eye in Chromium, three of them on paper, and some with Hebrew, Arabic or Greek names.

### Bugs, worst first
**1. A Turkish name in capitals is taken for another name, which makes a false mystery and a false boast.**

    door: Hol, Yatak Odası
    door: YATAK ODASI, Banyo
    03:12:00, Işık, Hol
    03:13:00, IŞIK, Banyo

- Right: three rooms, one witness and no star, since the doors take 40 of the 60 seconds. NOTES.md says
  that names match whatever their case.
- Seen: exit 0 with no warning. The extra room stars, "No known doors lead there at all", and the poster
  boasts "Two Sightings by Two Witnesses!". `kiler` and `KİLER` are two rooms as well, as are the Greek
  `Κουζίνα` and `ΚΟΥΖΙΝΑ`, though Greek capitals also drop the accent.

**2. A name with an invisible direction mark is refused.** Such marks come along with Hebrew or Arabic
text that's pasted. This one is U+200F, and U+200E and U+061C do the same:

    printf 'door: Kitchen, Hall\n03:12, Maud, Hall\342\200\217\n' | toast - --as story

- Right: one sighting, in the Hall, as with U+200B. NOTES.md says that names match "whatever invisible
  characters they hold", and refuses only a name that has nothing else.
- Seen: exit 1, "line 2: a name is blank, or has a control character", of a line that looks right. The
  test of invisible characters skips these, so it may be meant, but neither README.md nor NOTES.md says so.

### For the owner to decide
These keep to the written rules, but could hurt a user. I saw each of them.
1. **Should `--as account` replace a real log?** `toast --as account -o log.txt` puts an invented household
   over the log, and exits with 0. `head -12 log.txt | toast - --as account -o log.txt` cuts it short.
2. **Should a file of sightings alone be protected?** `cat house.txt log.txt | toast - -o log.txt` replaces
   the sightings with the poster, since that file has no `door:` or `floor` line. (A UTF-16 log is replaced
   too, which you've settled.)
3. **Should a small sheet be refused, or only warned of?** This is NOTES.md's open question, and it reaches
   ordinary houses. The example's eight rooms with 150 nightly sightings need 205x958, so A1 is refused.
   With a year of nights in the Kitchen they need 678x1493, which is beyond A0. README.md's "about 100"
   rooms on A0 is hopeful, too: of seeds 0 to 49, 13 fit with 100 rooms, and all with 85.
4. **Should a morning that's written below an evening be the next day?** With no dates, `19:00` and then
   `07:30` both go on Day 1, and the morning becomes No. 1. That log was written in order, and README.md
   only advises dates for one that's out of order.
5. **Should `Maud's Room` match `Maud’s Room`?** With no floors given they're two rooms, and make a false
   mystery. So do `door: A, B #green` and `door: A, B 30s`. And `Flat # 1` and `Flat # 2` become one room,
   "Flat", even with floors. None of these gets a warning.
6. **Are the two known limits of the reasoning acceptable?** Ten rooms in a row at 03:12 are innocent, and
   with `--spread`, a smell whose start nobody logged can star an extra room. README.md gives both.
