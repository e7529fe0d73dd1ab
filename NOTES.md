# Notes

## Open questions
- **What is the reading cursor?** A program can't see a screen reader's own review cursor, so here it's the terminal's cursor. While that's on text, the screen is frozen. While it's on the blank row after the text, sentences go on blank rows, and a full page is replaced by a fresh one. Someone who uses the review cursor should pause first.
- **When did she last listen?** A program can't tell what was heard, so it's the last time that she asked to catch up, or else the opening description. That may repeat something, but can't lose it. Nothing is kept between runs.

## Rules that always hold
1. Every high, low and time that I hear comes from an actual reading, and a high or a low really is one.
2. Text never changes beneath my reading cursor.
3. I'm not told twice about a trend that hasn't changed.
4. When new data overturns something that I was told, I'm told so plainly.
5. Nothing that changed is lost while I read or am away.
6. Silence means that the story is the same. If the file can't be read, or stops growing, I'm told.
