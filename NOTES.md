# Notes

## Open questions
None.

## Rules that always hold
1. Every high, low and time that I hear comes from an actual reading. A high or a low really is one, a value that went from A to B was at A first, and a pattern's length is borne out by the readings and their times.
2. Text never changes beneath my reading cursor.
3. When a trend or a pattern changes, I'm told, and nothing that changed is lost while I read or am away. It's a change when a value that stood still begins to flicker, and when a flicker ends. I'm not told twice about one that only goes on, and never that it has stopped.
4. When new data overturns something that I was told, I'm told so plainly. A step that has been undone is never left standing.
5. Silence means that the story is the same. If the file can't be read, or stops growing, I'm told.
6. A stretch that plainly climbs, falls, steps or swings is never called steady, in news, a correction or the answer to a key. A value that keeps moving one way is never left as steady. README.md says where the line is drawn.
7. Noise alone isn't news. A jump out of a plateau is told at once, so one step and its correction don't count against that. Nor does a value that sticks by chance, or what's said of a flicker before README.md's rule knows it for noise. A lone 1 in a count that's nearly always 0 isn't noise.
8. Each kept row counts once, in its own group and under its own column's name, across new headers and however the file is saved.
9. However the rows are mixed, and however many there are, s and w tell each group's story as they would from a file of its rows alone, with or without --by and --only. Only names, dates and line numbers may differ.
10. If a column has a time's name, I hear times, or I'm told why not. A time's date is left out only if it's the latest date of any reading in any story, so a host that died yesterday doesn't sound current.
11. If I put one unit after every number in a column, its story is the same, but for how values are quoted. That yields to how headers and lines are read, within README.md's limits.

## Other rules
Trends:
- Readings are fitted as if they were evenly spaced, and no trend is described before there are eight.
- A change has to stand out from the noise, and from the range of the last 300 readings, as it would on a moving graph. But if readings aren't steady, and are dwarfed by an earlier change, they're judged as if the graph began with them.
- It takes a score of a half to be called steady, where README.md's rule asks for a sixth to stay so. Straight after another steady stretch, with no step between, it also takes 40 readings, unless the value has stuck, or a flicker has begun or ended.
- A steady stretch also ends where three of eight readings miss its band by more than the band's width. Its end isn't announced until there's something to say of what follows, which may take 40 readings or more if the movement is slight. After a swing, it takes about 32 at most.
- A stretch that isn't steady is a rise or a fall, however slight, if a straight line accounts for most of it. A change of pace short of README.md's "faster" is the same trend.
- Steps that are told as one trend take in the flat readings before the first, unless those are a long plateau. A value that moves now and then has been climbing or falling since the reading before its first move, if it was steady until then. If either stops, it ends at its last move.

Jumps:
- A jump is called a step at once, and corrected to a spike if it's over within two readings. If those are on both sides of where it began, such as 0 and 200 from 100, I hear each step and the way back instead. If the readings after it look like noise, that correction waits until they don't, or there are twenty. Soon after a spike, a jump has to last three readings before it's told.
- A jump that stands far out of the noise, and at least doubles or halves the value, is a step however large the changes before it were. So is a smaller one that ends a steady stretch, unless it belongs to steps or moves that are being told as one trend. If those changes dwarf it, it's told once it has lasted three readings, and not at all if it doesn't last. It takes about six calm readings after a steep or ragged change to know the noise, and a regular swing has to be seen to have stopped. A jump that comes sooner may be told late, or as a rise or a fall.
- The first move of a value that had stuck is told as a step, however small. It's a lone spike if it's back at that very number within two readings. For 30 readings after it, the value is taken to be as noisy as it was before it stuck.
- A step from a standstill into a flicker stands only if the old number is outside the flicker's band. A reading in that flicker stays a lone spike only if it misses the band by more than the band's width.
- In a swing, a jump is a step if it lands half the swing's height outside its band. So is a lasting one that the swing makes no move like, if it's as large as that height, or two thirds of it in a swing that climbs or falls. One or two readings that stand out by a third of the height are a lone spike, unless the swing's own peaks are as sharp.

Patterns:
- A swing is called regular after about three repeats, and spikes or dips after four. After a jump that doesn't belong to a pattern, the pattern has to be recognized again.
- Regular spikes are told again only if they stop, or one is off the beat or of another size. Their peaks leave out any that are told as lone ones. Four regular ones in a row of another size or beat are a new pattern.
- A swing isn't news if it only climbs or falls faster or slower than it did. Nor is one that only grows or shrinks, while it still reaches the top and bottom quarters of its band, and stays within half its height of that band. One that levels is "no longer climbing" or "no longer falling".
- A swing whose middle shifts is told again as a swing, about two swings later. One that leaves its band at another pace, or at twice its usual speed, is told as rises and falls until it's recognized again.

What's said:
- A trend's high and low are as of when they were said, and d gives them even for a rise or a fall.
- Of a burst of news, each story tells its corrections and its last three events, and counts the rest. Those count as reported, so a correction may name them. At the start it tells only the last, if there are more than two stories.
- Until I first press c in a run, it catches up from the opening. It gives the story as it now stands, and doesn't replay a description that was both made and corrected since the last time.
- Times are as the file's clock showed them, to the second and in 24 hours. The year is left out if it's that of the latest date. Unix time is said in the local zone. Durations are computed, and say "about" if they're rounded.

Groups, and rows that are left out:
- The grouping column isn't followed or taken for the time, even if I ask for that. A column that --only names may be either.
- Cells are matched without their quotes or the spaces around them. NA and - are groups like any other, and `--only note=` keeps the rows whose note is empty. A value counts as seen once any row has it, even one that another --only leaves out.
- A line with the wrong count of cells or unpaired quotes is bad even with --only, since there's no telling whose it is. Nothing else is said of a row whose group is past the first 200.
- Under a new header that leaves out the grouping column, each row is a bad line. Under one that leaves out a column that --only names, each is ignored, so I hear that readings have stopped.
- The file has one time column, which its first row shows, whatever group that's in. Whether a save carries on also goes by all the rows, kept or not.
- Which way a file is read goes by the kept rows of every group, even past the first 200. If no row is kept, it goes by the rest. A time that's only a count, in any group, has it read from the top.
- If g ranks units apart, a group that has had only plain zeros goes with any plain numbers, or else with the last unit.
- A story is a column of a group that has had a reading. One with no new event counts as the same for c, which says "All 8 stories are the same." if none has changed. If there come to be more than 200 groups after the opening, the next c says so too.
- After an opening that describes no story, Tab, d, r, w and g begin with the first. A story that I asked about before the opening still has its news told.
- A save that's grouped by another column starts the story over. When it starts over, so do the groups, the values that no row has and the warning of mixing.

The screen:
- The reading cursor is the terminal's. While it's on the blank row after the text, sentences go on blank rows, and a full page is replaced by a fresh one, three seconds after its last text.
- Asking a question while reading, or getting an answer that's longer than a page, puts the cursor on the answer. News then waits until I go back to listening.
- A resize wraps the text again, and keeps the cursor in the same sentence.

The file:
- It has to be a regular file, and to exist at the start. It's checked four times a second.
- It counts as saved anew if the first or last kilobyte of what was read has changed. If the old one was renamed, it's first read to its end. A line's number is the one that it had when it was read, and d says so once a save may have moved it.
- The first line is a header if it has no plain number or time in it, and is neither all gaps nor all numbers, or if it names a time column. A plain number has no unit, and no commas for thousands. An hour alone, such as 9am, doesn't count as a time there. A t after a number or a time isn't such a name. Blank lines, lines that begin with # and repeats of the header are skipped.
- The separator is the first of a tab, a semicolon, a comma and a bar that the first line has, or else spaces, unless the first row fits the header only by another.
- Every option finds a column by its name, or else by its number. One that's given by number keeps the name that it had then under a new header, and for --by and --only, in any later save whose first header has that name. Columns with the same name are matched in their order. One that a new header left out carries on if a later header has it again.
- The time is a column with one of README.md's names for a time that holds one, or else the first that holds one, or else the first with such a name. A date and a time of day are joined if they're side by side or have such names. If I name that column among those to follow, it's still the time if it holds a date or a clock time, and otherwise it's data. I'm warned that it isn't giving the times even if it's data or the grouping column, and no key repeats that.
- A time of day with no date is the next day's if it's twelve hours or more behind its group's latest.
- Unless the newest is first, rows are taken in the file's order. I'm told of the first place, in whichever group, where the clock goes back by ten seconds or more, or a count that serves as the time goes back at all. A stretch across any such place is measured in readings, and not in time.
- A group's column is left alone until it holds a number, and I'm told so if I asked for it. An empty cell, -, NA, N/A, NaN, null and none are gaps.
- A line is also bad if it has text in a column that has held a number in its group, or a number beyond 1e100. The first bad line is reported, and then each time that there are ten times as many.
- A column has stopped when it's had no reading for 30 seconds, and for three times its usual gap. That's the longest but one of its last eight gaps, which at the start are taken from the file's times. Readings stop or resume together if they're found to at the same look at the file, or while I'm reading.
- Values are compared to about 15 digits, and ones under about 1e-150 are too small for a slope to be seen.
- Every reading is kept in memory, at about 130 bytes each, or 270 in a file with a time and one column. A file with its newest row first keeps its text too.
