# Notes

## Open questions
None.

## Rules that always hold
1. Every high, low and time that I hear comes from an actual reading, and a high or a low really is one. A pattern's length is borne out by the readings and their times.
2. Text never changes beneath my reading cursor.
3. I'm not told twice about a trend or a pattern that hasn't changed, and never that it stopped while it goes on. When it does change, I'm told.
4. When new data overturns something that I was told, I'm told so plainly. A step that has been undone is never left standing.
5. Nothing that changed is lost while I read or am away.
6. Silence means that the story is the same. If the file can't be read, or stops growing, I'm told.
7. A stretch that plainly climbs, falls, steps or swings is never called steady, in news, a correction or the answer to a key. A value that keeps moving one way is never left as steady. README.md says where the line is drawn.
8. Noise alone isn't news. A jump out of a plateau is told at once, so one step and its correction don't count against that. Nor does what's said of a flicker before README.md's rule knows it for noise. A lone 1 in a count that's nearly always 0 isn't noise.
9. If I hear that a value went from A to B, it was at A first.
10. Each kept row counts once, in its own group and under its own column's name, across new headers and however the file is saved.
11. However the rows are mixed, s and w tell each group's story as they would from a file of its rows alone, but for names, dates and line numbers. That holds however many rows it has, and a long file is told the same way with or without --by and --only.
12. A host that died yesterday doesn't sound current. With or without groups, a time's date is left out only if it's the latest date of any reading in any story.
13. If I put one unit after every number in a column, its story is the same, but for how values are quoted. That yields to how headers and lines are read, within README.md's limits.
14. If a column has a time's name, I hear times, or I'm told why not.
15. If a value that stood still begins to flicker, or a flicker ends, I'm told, even if I was away. A flicker that only goes on isn't told again.

## Other rules
What's said:
- A change has to stand out from the noise, and from the range of the last 300 readings, as it would on a moving graph. But if readings aren't steady, and are dwarfed by an earlier change, they're judged as if the graph began with them. A plateau that only gets noisier is still the same plateau, unless it had stood still and now flickers.
- Readings are fitted as if they were evenly spaced. Their times are used only in the wording.
- No trend is described before there are eight readings.
- It takes more to be called steady than to stay so: a score of a half, where README.md's rule asks for a sixth. Straight after another steady stretch, with no step between, it also takes 40 readings, unless the value has stuck, or a flicker has begun or ended.
- A steady stretch ends where it stops meeting that rule, or where three of eight readings miss its band by more than the band's width. That isn't announced until there's something to say of what follows, which may take 40 readings or more if the movement is slight. Until then s says that it's too early to tell. After a swing, it takes about 32 at most.
- Sixteen equal readings are enough to be stuck, even for a value that often stands still. The rare false alarm doesn't count against rule 8.
- A step from a standstill into a flicker stands only if the old number is outside the flicker's band. A reading in that flicker stays a lone spike only if it misses the band by more than the band's width.
- The first move of a value that had stuck is told as a step, however small. It's a lone spike if it's back at that very number within two readings. For 30 readings after it, the value is taken to be as noisy as it was before it stuck.
- A stretch that isn't steady is a rise or a fall, however slight, if a straight line accounts for most of it.
- A jump is called a step at once, and corrected to a spike if it's over within two readings. If those are on both sides of where it began, such as 0 and 200 from 100, I hear each step and the way back instead. If the readings after it look like noise, that correction waits until they don't, or there are twenty. Soon after a spike, a jump has to last three readings before it's told.
- A jump that stands far out of the noise, and at least doubles or halves the value, is a step however large the changes before it were. So is a smaller one that ends a steady stretch, unless it belongs to steps or moves that are being told as one trend. If those changes dwarf it, it's told once it has lasted three readings, and not at all if it doesn't last. It takes about six calm readings after a steep or ragged change to know the noise, and a regular swing has to be seen to have stopped. A jump that comes sooner may be told late, or as a rise or a fall.
- A swing is called regular after about three repeats, and spikes or dips after four. Regular spikes are then told only if they stop, or one is off the beat or of another size. Four regular ones in a row of another size or beat are a new pattern.
- "From A to B" in a rise or a fall is its largest move that way. That's from its low to its high, or the reverse, unless those came in the other order. d gives the low and the high.
- A rise or a fall that changes its pace is the same trend, unless it gets far faster, as README.md says. So is a swing that climbs or falls faster or slower than it did. A swing that levels is "no longer climbing" or "no longer falling".
- A swing whose middle shifts hasn't stopped. It's told again about two swings later, or four if the shift is slight. One that leaves its band at another pace, or at twice its usual speed, is told as rises and falls until it's recognized again.
- A swing that only grows or shrinks isn't news while it still reaches the top and bottom quarters of its band, and stays within half its height of that band.
- In a swing, a jump is a step if it lands half the swing's height outside its band. So is a lasting one that the swing makes no move like, if it's as large as that height, or two thirds of it in a swing that climbs or falls. One or two readings that stand out by a third of the height are a lone spike, unless the swing's own peaks are as sharp.
- Steps that are told as one trend take in the flat readings before the first, unless those are a long plateau. If they stop, they end at the last. After a jump that doesn't belong to a pattern, the pattern has to be recognized again.
- A value that moves now and then has been climbing or falling since the reading before its first move, if it was steady until then. If it stops, that ends at its last move.
- A trend's high and low leave out spikes, and a whole column's include them. The peaks of regular spikes leave out any that are told as lone ones.
- The ends of a trend may move by up to eight readings without a correction. Its high and low are as of when they were said.
- Of a burst of news, each story tells its corrections and its last three events, and counts the rest. Those count as reported, so a correction may name them. At the start it tells only the last, if there are more than two stories.
- I last listened when I last caught up in this run, or else at the opening description.
- Catching up gives the story as it now stands. It doesn't replay a description that was both made and corrected since the last time.
- Values are quoted as the file wrote them, unit and all. Times are as the file's clock showed them, to the second and in 24 hours. The year is left out if it's that of the latest date. Unix time is said in the local zone. Durations are computed, and say "about" if they're rounded.

Groups, and rows that are left out:
- --by and --only find a column as the other options do. One that's given by number keeps the name that it had then, under a new header, and in any later save whose first header has that name. A save that's grouped by another column starts over.
- The grouping column isn't followed or taken for the time, even if I ask for that. A column that --only names may be either.
- Cells are matched without their quotes or the spaces around them. NA and - are groups like any other, and `--only note=` keeps the rows whose note is empty.
- A line with the wrong count of cells or unpaired quotes is bad even with --only, since there's no telling whose it is. Nothing else is said of a row that's ignored, or whose group is past the first 200.
- Under a new header that leaves out the grouping column, each row is a bad line. Under one that leaves out a column that --only names, each is ignored, so I hear that readings have stopped.
- A value counts as seen once any row has it, even one that another --only leaves out.
- The file has one time column, which its first row shows, whatever group that's in. Whether a save carries on also goes by all the rows, kept or not.
- Which way a file is read goes by the kept rows of every group, even past the first 200. If no row is kept, it goes by the rest. A time that's only a count, in any group, has it read from the top.
- I'm told only of the first place where the time goes back, in whichever group.
- Text in a column is a bad line only once that group has had a number there. Each group may have its own unit. If g ranks units apart, a group that has had only plain zeros goes with any plain numbers, or else with the last unit.
- A group is named with its column, as in "sensor 7", only if its cell is a plain number. 5xx and 2b are names.
- A story is a column of a group that has had a reading. One with no new event counts as the same for c, which says "All 8 stories are the same." if none has changed.
- Readings stop or resume together if they're found to at the same look at the file, or while I'm reading.
- If there come to be more than 200 groups after the opening, the next c says so too.
- After an opening that describes no story, Tab, d, r, w and g begin with the first. A story that I asked about before the opening still has its news told.
- When the story starts over, so do the groups, the values that no row has and the warning of mixing.

The screen:
- The reading cursor is the terminal's. While it's on the blank row after the text, sentences go on blank rows, and a full page is replaced by a fresh one.
- A page stays for three seconds after its last text before it turns by itself.
- Asking a question while reading, or getting an answer that's longer than a page, puts the cursor on the answer. News then waits until she goes back to listening.
- A resize wraps the text again, and keeps the cursor in the same sentence.

The file:
- It has to be a regular file, and to exist at the start. It's checked four times a second.
- A line counts only once its newline has been written.
- The first line is a header if it has no plain number or time in it, and is neither all gaps nor all numbers, or if it names a time column. A plain number has no unit, and no commas for thousands. An hour alone, such as 9am, doesn't count as a time there. A t after a number or a time isn't such a name. Blank lines, lines that begin with # and repeats of the header are skipped.
- A column that a new header leaves out has stopped, like any other that gets no readings. It carries on if a later header has it again. Columns with the same name are matched in their order, and one that I asked for by number keeps the name that it had then.
- The separator is the first of a tab, a semicolon, a comma and a bar that the first line has, or else spaces, unless the first row fits the header only by another.
- The time is a column called time, timestamp, date, datetime, epoch, t or ts that holds one, or else the first that holds one, or else the first with such a name. A date and a time of day are joined if they're side by side or have such names. If I name that column among those to follow, it's still the time if it holds a date or a clock time, and otherwise it's data.
- No key repeats the warning that a column isn't giving the times. It's given even if that column is followed as data, or is the grouping column.
- A column is left alone until it holds a number, and I'm told so if I asked for it. An empty cell, -, NA, N/A, NaN, null and none are gaps. A file that's split at semicolons may use decimal commas, and has none for thousands.
- A line is bad if it has the wrong count of cells, unpaired quotes, text in a column of numbers, a unit that isn't its story's or a number beyond 1e100, whose square the fit couldn't safely hold. The first is reported, and then each time that there are ten times as many.
- Unless the newest is first, rows are taken in the file's order. The first time that a group's clock goes back by ten seconds or more, or a count that serves as the time goes back at all, I'm told. A stretch across any such place is measured in readings, and not in time.
- A time of day with no date is the next day's if it's twelve hours or more behind its group's latest.
- A file with its newest row first carries on if it also drops its oldest, like any that keeps only its latest.
- If the first or last kilobyte of what was read has changed, the file counts as saved anew, and the story starts over unless README.md says that it carries on. A change that's only between those isn't seen. If the old one was renamed, it's first read to its end.
- A line's number is the one that it had when it was read. d says so, once a save may have moved it.
- A column has stopped when it's had no reading for 30 seconds, and for three times its usual gap. That's the longest but one of its last eight gaps, which at the start are taken from the file's times.
- Values are compared to about 15 digits, and ones under about 1e-150 are too small for a slope to be seen.
- Every reading is kept in memory, at about 130 bytes each, or 270 in a file with a time and one column. A file with its newest row first keeps its text too.
