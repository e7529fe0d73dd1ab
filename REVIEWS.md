# Reviews

## 9 January 2027, at a76ef7e
I ran the built program on a terminal, with about 130 small files: forms of numbers, units, times, headers and separators, and files that were doubled, cut short, deleted, rotated, linked, rolled or saved newest first. I also fed it 32 shapes a row at a time, and 17 shapes of 450,000 rows, and tried pausing, reading, resizing and tiny windows. Nothing panicked, no wait was over about 7 seconds, and no text moved under the cursor.

Unless it says otherwise, a file has the header `time,v` and a row a minute from 09:00. Rules are those of NOTES.md.

### Bugs, worst first
1. **Ordinary clock times aren't read, so a climb is told as a fall, with no warning.** README.md allows "a time of day, with or without AM and PM", and says that a file with its newest row first is read from the bottom up. Each of these has 40 such rows, in which v climbs from 40 at 09:00 to 79 at 09:39:
   - `time,v`, then `9:39,79` down to `9:00,40`. It's the same with `9:39:00`.
   - `when,v`, then `9:39 AM,79` down to `9:00 AM,40`.
   - `Recorded,v`, then `2027-01-09 09:39 AM,79` and so on. Under `time,v`, such times are read rightly.

   Right: "v has been climbing since 09:00, from 40 to 79." It said "v has been falling since line 2, from 79 to 40.", and where I pressed s, "The latest v is 40 at line 41."

   With the oldest row first, the times are lost too. Rows from `9:40` to `10:19` run "from line 2 to 10:19". Under `date,time,v`, rows such as `2027-01-09,9:00 AM,40` run "from 9 January to 9 January", with a false warning of mixed stories. With no header, `9:00 AM,40%` or `9:00,40%` is taken for one, though it has a time: the first reading is lost, and I heard "40% has been climbing since line 2, from 41% to 79%." With plain numbers, all 40 are read (rule 13).
2. **A swing's length is wrong if it has regular spikes or dips.** Under `date,orders`, give 123 days from 2026-09-07 that repeat 100, 102, 104, 106, 108, 20, 20. Right: about 7 days to a swing, and about 18 swings, since the file repeats exactly every week. It said "orders has been swinging between 100 and 108 since 7 September 2026, about 5 days to a swing.", and d said "It's about 25 swings, of about 5 days each." Four noisy weeks of that shape all gave 5 days. An hourly sine wave with a spike every ten minutes gave "about 54 minutes to a swing".
3. **A step that's overturned isn't corrected.** Start with 40 rows of 100. Add 900, and then 20 rows of 300, a row at a time. It said "v stepped up from 100 to 900 at 09:40.", then "v had a lone spike to 900 at 09:40, and came back to 300." and "v has been steady at 300 since 09:41." Right: a correction of the step to 900, by SPEC.md and rule 4. There was none, even from c. c and w have "v stepped up from 100 to 300 at 09:41.", which was never told as news. It's the same with noise.
4. **A brief excursion is left as a step, and its return isn't told.** Start with 40 rows of 100, add these a row at a time, and then go on at 100. Both are the same with noise.
   - 0, 200, as when a count misses a sample and catches up. Right: a correction, since NOTES.md says that a jump is "corrected to a spike if it's over within two readings". It said "v stepped down from 100 to 0 at 09:40." At 09:42, when v was back at 100, it said "v stepped up from 0 to 200 at 09:41." Neither is ever corrected, and w has no way down from 200.
   - 500, 900, 500. Right: some word that it came down, since a halving is a step, and silence means that the story is the same (rule 6). It said "v stepped up from 100 to 500 at 09:40.", and nothing more until "v has been steady at 100 since 09:44." at 09:51, or 09:58 with noise. w has no way down either.
5. **A heading is told as a reading.** Under `time,2xx,5xx`, give 40 rows of 900 and 0, then the line `Time,2xx,5xx`, and 20 more rows. Right: a bad line, as README.md says of a header that renames the time or every other column, and as happens with headings that are words. It gave no bad line, and said "2xx had a lone dip to 2xx at line 42" and "the highest is 5xx at line 42" (rule 1). So did `time,1m,5m` followed by `when,1m,5m`, or by `time,15m,30m`.
6. **A steady stretch is said to have ended while it goes on.** Give 106 rows of 10, with 300 at 09:05 and every ten minutes after, so that the last row is one of the spikes. The opening and s said "v was steady at 10 for 104 minutes, until 10:44." Right: it has been steady since 09:00 (rule 3), as s says after 34 more rows. Nothing takes the end back (rule 4), and c says "Its story is the same."
7. **A flat line is announced as falling.** Start with 180 rows of 200, but for 201 from 10:40 to 11:09, and add more of 200 a row at a time. Right: silence, since nothing has moved for 70 minutes (rules 3 and 8). At 12:20 it corrected the steady stretch, and said "v has been falling since 10:39, from 201 to 200." At 12:21 it took that back.

### Known gaps that could hurt, for the owner to decide
README.md or NOTES.md allows each of these. I saw each, and none gave a warning unless it says so.
- **Unusable cells before a column's first number are dropped.** Twenty rows of losses from `($200)` and then `$0` to `$190` gave "The lowest is $0". Twenty of `<1ms` and then `50ms` gave "Every one is 50ms." Should those lines be reported once the column has a number?
- **A lone column under a heading of several words misreads thousands.** `Total sales`, falling from `"1,200"` to `420`, gave "The lowest is 1,000 … the highest is 980" and "stepped up from 1,000 to 980". With kg after each number it's right, against rule 13.
- **Other marks for thousands misread too.** With semicolons, `$980` to `$1,000`, or `980` to `1.000`, "stepped down". With no header, `09:00 1,200` is read as 200, and a lone `$1,200` as two columns.
- **A number with no unit is taken to be in the story's.** `990` to `1.0kB` or `1.0Ki`, and `990m` to `1`, "stepped down", with a false low. g put `900m` above `2`. In a file that's split at spaces, so did `990 ms` to `1.0 s` step down.
- **One odd first cell fixes the unit.** After `0`, every row of `4K`, `8K` and so on is a bad line, as is every `4MB` after `0B`. That's reported, but the column can't be followed.
- **Dates that aren't ISO are passed over.** A newest-first export dated `12/30/2026` was told as falling when it climbed. With such a date beside a time column, a climb of 20 days "climbed for 20 minutes". Unix time under a heading such as `created_at` is passed over too, with the same false fall.
- **A last line with no newline is never read.** A finished export that ends in `09:40,500`, after 40 rows of 50, gave "Every one is 50."
- **A correction can be skipped for good.** With 13 columns on 24 rows, I paused after a step, let it turn out to be a spike, and pressed s. The correction was on the answer's second page, so p passed over it. c then told the spike, but didn't take back the step.
- **A change in the middle of a file isn't seen.** When a 900 among 400 rows was mended to 100, w went on quoting the 900.
- **Some rows are taken for something else.** A group whose rows begin `#general` vanishes. The header `month,2025,2026` is a row, so "the highest is 2025". A last row `Total,3435` is a step up. In `date,duration,v`, a duration of `16:01` is told as the time of day.
