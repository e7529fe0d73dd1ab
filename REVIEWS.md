# Reviews

## What has been mended since
The reviews below are as they were written. The ticket "A filling disk is called steady, and other false stories" mended these:
- **The first review:** bugs 1, 2 and 4. Of its gaps, a lone column's thousands, a number with no unit, and a first plain `0`. Dates that aren't ISO are still passed over, but with a warning under a time's name.
- **The second review:** bugs 1, 2, 3 and 8, and the flicker in bug 5. The forms in bug 4 still aren't read, but they get that warning too, which a heading such as month doesn't.

The first review's bugs 3, 5, 6 and 7 are open. So are the second's bugs 6 and 7, the lopsided noise in its bug 5, and the other gaps.

## 9 January 2027, at a76ef7e
I ran the built program on a terminal, with about 130 small files: forms of numbers, units, times, headers and separators, and files that were doubled, cut short, deleted, rotated, linked, rolled or saved newest first. I also fed it 32 shapes a row at a time, and 17 shapes of 450,000 rows, and tried pausing, reading, resizing and tiny windows. Nothing panicked, no wait was over about 7 seconds, and no text moved under the cursor.

Unless it says otherwise, a file has the header `time,v` and a row a minute from 09:00. Rules are those of NOTES.md.

### Bugs, worst first
1. **Ordinary clock times aren't read, so a climb is told as a fall, with no warning.** README.md allows "a time of day, with or without AM and PM", and says that a file with its newest row first is read from the bottom up. Each of these has 40 such rows, in which v climbs from 40 at 09:00 to 79 at 09:39:
   - `time,v`, then `9:39,79` down to `9:00,40`. It's the same with `9:39:00`.
   - `when,v`, then `9:39 AM,79` down to `9:00 AM,40`.
   - `Recorded,v`, then `2027-01-09 09:39 AM,79` and so on. Under `time,v`, such times are read rightly.

   Right: "v has been climbing since 09:00, from 40 to 79." It said "v has been falling since line 2, from 79 to 40.", and where I pressed s, "The latest v is 40 at line 41."

   With the oldest row first, the times are lost too. Rows from `9:40` to `10:19` run "from line 2 to 10:19". Under `date,time,v`, rows such as `2027-01-09,9:00 AM,40` run "from 9 January to 9 January", with a false warning of mixed stories. With no header, `9:00 AM,40%` or `9:00,40%` is taken for one, though it has a time: the first reading is lost, and I heard "40% has been climbing since line 2, from 41% to 79%." With plain numbers, all 40 are read (rule 13).
2. **A swing's length is wrong if it has regular spikes or dips.** Under `date,orders`, give 123 days from 2026-09-07 that repeat 100, 102, 104, 106, 108, 20, 20. Right: about 7 days to a swing, and about 18 swings, since the file repeats exactly every week. It said "orders has been swinging between 100 and 108 since 7 September 2026, about 5 days to a swing.", and d said "It's about 25 swings, of about 5 days each." Four noisy weeks of that shape all gave 5 days. An hourly sine wave with a spike every ten minutes gave "about 54 minutes to a swing".
3. **A step that's overturned isn't corrected.** Start with 40 rows of 100. Add 900, and then 20 rows of 300, a row at a time. It said "v stepped up from 100 to 900 at 09:40.", then "v had a lone spike to 900 at 09:40, and came back to 300." and "v has been steady at 300 since 09:41." Right: a correction of the step to 900, by SPEC.md and rule 4. There was none, even from c. c and w have "v stepped up from 100 to 300 at 09:41.", which was never told as news. It's the same with noise.
4. **A brief excursion is left as a step, and its return isn't told.** Start with 40 rows of 100, add these a row at a time, and then go on at 100. Both are the same with noise.
   - 0, 200, as when a count misses a sample and catches up. Right: a correction, since NOTES.md says that a jump is "corrected to a spike if it's over within two readings". It said "v stepped down from 100 to 0 at 09:40." At 09:42, when v was back at 100, it said "v stepped up from 0 to 200 at 09:41." Neither is ever corrected, and w has no way down from 200.
   - 500, 900, 500. Right: some word that it came down, since a halving is a step, and silence means that the story is the same (rule 6). It said "v stepped up from 100 to 500 at 09:40.", and nothing more until "v has been steady at 100 since 09:44." at 09:51, or 09:58 with noise. w has no way down either.
5. **A heading is told as a reading.** Under `time,2xx,5xx`, give 40 rows of 900 and 0, then the line `Time,2xx,5xx`, and 20 more rows. Right: a bad line, as README.md says of a header that renames the time or every other column, and as happens with headings that are words. It gave no bad line, and said "2xx had a lone dip to 2xx at line 42" and "the highest is 5xx at line 42" (rule 1). So did `time,1m,5m` followed by `when,1m,5m`, or by `time,15m,30m`.
6. **A steady stretch is said to have ended while it goes on.** Give 106 rows of 10, with 300 at 09:05 and every ten minutes after, so that the last row is one of the spikes. The opening and s said "v was steady at 10 for 104 minutes, until 10:44." Right: it has been steady since 09:00 (rule 3), as s says after 34 more rows. Nothing takes the end back (rule 4), and c says "Its story is the same."
7. **A flat line is announced as falling.** Start with 180 rows of 200, but for 201 from 10:40 to 11:09, and add more of 200 a row at a time. Right: silence, since nothing has moved for 70 minutes (rules 3 and 8). At 12:20 it corrected the steady stretch, and said "v has been falling since 10:39, from 201 to 200." At 12:21 it took that back.

### Known gaps that could hurt, for the owner to decide
README.md or NOTES.md allows each of these. I saw each, and none gave a warning unless it says so.
- **Unusable cells before a column's first number are dropped.** Twenty rows of losses from `($200)` and then `$0` to `$190` gave "The lowest is $0". Twenty of `<1ms` and then `50ms` gave "Every one is 50ms." Should those lines be reported once the column has a number?
- **A lone column under a heading of several words misreads thousands.** `Total sales`, falling from `"1,200"` to `420`, gave "The lowest is 1,000 … the highest is 980" and "stepped up from 1,000 to 980". With kg after each number it's right, against rule 13.
- **Other marks for thousands misread too.** With semicolons, `$980` to `$1,000`, or `980` to `1.000`, "stepped down". With no header, `09:00 1,200` is read as 200, and a lone `$1,200` as two columns.
- **A number with no unit is taken to be in the story's.** `990` to `1.0kB` or `1.0Ki`, and `990m` to `1`, "stepped down", with a false low. g put `900m` above `2`. In a file that's split at spaces, so did `990 ms` to `1.0 s` step down.
- **One odd first cell fixes the unit.** After `0`, every row of `4K`, `8K` and so on is a bad line, as is every `4MB` after `0B`. That's reported, but the column can't be followed.
- **Dates that aren't ISO are passed over.** A newest-first export dated `12/30/2026` was told as falling when it climbed. With such a date beside a time column, a climb of 20 days "climbed for 20 minutes". Unix time under a heading such as `created_at` is passed over too, with the same false fall.
- **A last line with no newline is never read.** A finished export that ends in `09:40,500`, after 40 rows of 50, gave "Every one is 50."
- **A correction can be skipped for good.** With 13 columns on 24 rows, I paused after a step, let it turn out to be a spike, and pressed s. The correction was on the answer's second page, so p passed over it. c then told the spike, but didn't take back the step.
- **A change in the middle of a file isn't seen.** When a 900 among 400 rows was mended to 100, w went on quoting the 900.
- **Some rows are taken for something else.** A group whose rows begin `#general` vanishes. The header `month,2025,2026` is a row, so "the highest is 2025". A last row `Total,3435` is a step up. In `date,duration,v`, a duration of `16:01` is told as the time of day.

## 9 January 2027, a second review, at a1ae0cf
The code hasn't changed, so all of the above still stands. I looked at slow and coarse values, lopsided noise, patterns with two beats, gaps in time, more forms of time, time zones, the command line, odd first rows and other terminals' keys. I fed 30,000 drawn stories to the program's modules a row at a time, and checked the sentences against the readings. On a terminal I tried 3,000 random keys while the file grew and was replaced, a hangup, 3,000 columns, 10,000 stories, and 800,000 rows with a spike in about one of ten. Nothing panicked, and no wait was over about 4 seconds.

I saw all that follows in the built program. Files and rules are as above. "Live" means that rows were added one at a time, from the first.

### Bugs, worst first
1. **A slow climb in whole numbers is called steady, and a true "climbing" is taken back.** Under `time,disk`, give 600 rows that start at `40%` and gain one point every 60 rows. Right: one climb, from 40% to 49%, as it says if the point comes every 30 rows (rules 3 and 7).
   - The opening, s and w tell no rise or step at all. w has five steady stretches, such as "disk was steady between 41% and 43% for 2 hours", which is wider than README.md lets off. It's the same with a point every 40 rows, and with 3,000 rows that reach 89%.
   - Live, it said "disk has been climbing since 09:59, from 40% to 42%.", then "Correction for disk: the rise that I reported from 09:59 was really part of a steady stretch." It went round that way every two hours, and c then had only steady stretches.
2. **A gap in time makes a pattern's length wrong.** Give a row a minute from 09:00 to 16:59 on 2027-01-09 and again on 2027-01-10, with dates, as from a logger that's off at night. v is 10, but for 300 at 09:05 and every ten minutes after. Right: about 10 minutes apart, as it says of the first day alone. It said "about 20 minutes apart". On those rows, an hourly sine wave had "about 2 hours to a swing", and a step every ten minutes had "about 20 minutes to a step". One day of the wave, whose first row is dated `1970-01-01 00:00`, had "about 2,609 days to a swing". NOTES.md lets the fit ignore times, but these are the wording, and no reading bears them out.
3. **Naming the time column loses the times, so a climb is told as a fall.** Give `time,v`, then `09:39,79` down to `09:00,40`, and run `tmp/main log.csv time v`. Right: "v has been climbing since 09:00, from 40 to 79.", since NOTES.md makes a column called time that holds one the time. It said "There are no numbers in time yet." and "v has been falling since line 2, from 79 to 40." It's the same with `date v` on daily rows. With the oldest row first, it speaks of lines.
4. **Some ISO dates and times aren't read, with the same false fall and no warning.** README.md allows "an ISO date or time". These are other forms than those of the first review's bug 1.
   - `month,v` or `date,v`, then `2026-12,75` down to `2024-01,40`. Right: a climb from 40 to 75. It said "v has been falling since line 2, from 75 to 40.", and s said "The latest v is 40 at line 37."
   - `time,v`, then `09:39:00Z,79` down to `09:00:00Z,40`, or with `+01:00` for the Z, also fell. So did `2027-01-09 09:39:00 UTC`, which isn't quite ISO, though it's read with `+0000` for UTC.
5. **Noise is told as news, and as patterns that aren't there** (rule 8). The draws are from Python's `random.Random(seed)`, and each is 600 rows, live.
   - `choice(['20.0', '20.5'])` with seed 0, as from a thermometer that reads in halves. Right: one steady stretch, as it says of the same draws of 20.0 and 20.1. It said about 170 sentences, with 14 corrections. Thirteen told of a regular pattern, such as "v has been spiking regularly since 09:43, about 3 minutes apart". So it went with `randint(0, 1)`, where s ended with "v has been steady at 0 since 18:26."
   - `round(100 * lognormvariate(0, 0.5))` with seed 1, like a latency that never changes. Right: one steady stretch, with at most a spike. It said "v stepped down from 624 to 45 at 14:21.", and never corrected that. w has that step between two stretches at the same level.
6. **A swing that repeats exactly is found late, and then said to be over.** Give 21 days of hourly rows from `2026-12-01 00:00`, live. Each day is 10, but for 30, 70, 100, 70, 30 from 04:00 and again from 13:00. Right: a swing of about a day, told after about three (NOTES.md) and not again (rule 3), as it says if the file is whole at the start. It told the swing only on the 17th day. An hour later it said that the swing "lasted only from 00:00 on 1 December to 16:00 on 15 December". On the 21st day, s said "v has had no clear trend since 16:00 on 15 December".
7. **Regular spikes are never called regular if there are dips between them.** Give 400 rows of 100, with 300 at 09:05 and 0 at 09:15, and each again every 20 minutes. Right: a pattern after four, and then silence (NOTES.md, and rule 3), as with the spikes alone. Live, all 40 were announced, each as "a lone spike" or "a lone dip". From the whole file, the opening has "38 earlier changes".
8. **A pattern's length can be wrong with evenly spaced rows too.**
   - 300 rows that repeat 50, 74, 12, 88, 26. Right: at most 5 minutes to a swing. It said "about 10 minutes to a swing", and d said "It's about 30 swings".
   - 600 rows of 10, with 300 at 09:10, 09:20, 09:30 and 09:40, and then every 12 minutes. Right: about 12 minutes apart, as 46 of the 49 gaps are. It said "about 10 minutes apart".

### More known gaps that could hurt, for the owner to decide
README.md or NOTES.md allows each of these, and none gave a warning unless it says so.
- **A renamed header can swap columns in silence.** Under `time,cpu,mem`, after one bad line had been told, came `Time,mem,cpu` and its rows. A second bad line isn't announced, so all I heard was "cpu stepped up from 10 to 900" and "mem stepped down from 900 to 10". Should a line that looks like a header always be told?
- **One first row with no time loses every time,** unless the heading is one such as time. Under `when,v` or `day,v`, a row of units, a `Total` row, a blank time or a Markdown table's `|---|---|` had a newest-first climb told as a fall. So did Excel's `sep=;` above `time;v`, and a `year` column.
- **A column called time that holds a duration isn't followed.** Under `url,time,size`, with times from `120ms` to `159ms`, neither the opening nor s mentions it.
- **A quoted cell with a line break can give a false high.** Under `time,v,note`, a note of two lines, `"restarted` and `see ticket, 900, ok"`, gave one bad line, and then "the highest is 900 at line 23".
- **Mixed hosts sound like a swing.** Two sensors known by number, at 20 and 80, were "swinging between 20 and 80". So were web and db, with rows a second apart.
- **Hourly stamps such as `2027010900` are Unix time.** A day of them ran "from 18:35 to 18:35:23", and was "24 readings in 23 seconds".
- **A file whose latest row is updated in place starts over at each save,** as one with today's running total would. That's told, but the opening is repeated each time, and c repeats the trend for every save.
