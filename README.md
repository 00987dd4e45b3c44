# Collar Track Checker

This page helps a field biologist to clean the positions from an animal's tracking collar. It marks the doubtful ones, shows how much each one inflates the animal's apparent range, and lets you keep or exclude them. It has no server, so your data stays in your browser.

A **fix** is one position that the collar reported, with its time. One bad fix can hand a lynx an extra valley. Many collars also give each fix a **DOP**, or dilution of precision, which is high when the satellites were poorly placed and the position is less sure.

## Try it

The page is written in Stet, whose pages are experimental, and it has been tried only in Chromium. With Node 22.15 or later, run `stet run --watch` and open http://127.0.0.1:8080. It opens on an invented lynx.

1. Press "Paste your data", paste these rows, and press "Check this track".

   ```
   time,lat,lon,HDOP
   2026-05-02 00:00,61.4000,11.0000,1.2
   2026-05-02 04:00,61.4200,11.0000,2.0
   2026-05-02 08:00,61.4800,11.0200,9.5
   2026-05-02 12:00,61.4200,11.0400,1.4
   2026-05-02 16:00,61.4000,11.0400,1.1
   ```

   The headline says "This range covers 11.8 km²".

2. Type `5` in "Highest DOP", and press Enter. Line 4 is marked, and the headline says "1 doubtful fix stretches this range from 4.7 to 11.8 km²".

3. Press "Exclude 1 undecided". The outline tightens, and the headline says "This range covers 4.7 km², down from 11.8 as pasted".

4. Press "Copy out", and then "Copy". You get this:

   ```
   time,lat,lon,HDOP,source_line,status,marks,reason
   2026-05-02 00:00,61.4000,11.0000,1.2,2,kept,,
   2026-05-02 04:00,61.4200,11.0000,2.0,3,kept,,
   2026-05-02 08:00,61.4800,11.0200,9.5,4,excluded,High DOP: the collar reported 9.5.,High DOP: the collar reported 9.5.
   2026-05-02 12:00,61.4200,11.0400,1.4,5,kept,,
   2026-05-02 16:00,61.4000,11.0400,1.1,6,kept,,
   ```

With your own data, also set a believable top speed, helped by the chart of each step's speed. If the download has fixes from the office, set the **deployment,** which is when the collar was on the animal.

## What's proved, in brief

It's proved that a lone wild fix takes the blame by itself, that a still fix is never doubted, and that the outline holds every kept fix. It's also proved that every row ends up kept, excluded or unreadable, and that a copy has each of its rows once.

Each proof covers one stage, and none rules out a panic. They depend on three things that are only tested:
- **Reading the text** into a heading, columns, cells, times and numbers. If the heading is mistaken, DOPs can be missed or misread, and a copy can have the wrong column names.
- **Measuring** distances, hours, speeds and areas, and projecting the map.
- **The page itself,** which joins the stages, and words, draws and saves the result. Its tests include two tabs, failed saves, older saved work and 17,500 fixes.

## The rules

Each rule in bold must always hold, and is followed by how it's checked.

### Reading the text

The page reads one animal at a time. Each line needs a date and time, and a latitude and longitude in decimal degrees (not UTM). The page guesses the columns and the order of day and month, and you can correct them.

- Dates have to be in numbers, a time with no offset is UTC, and 0, 0 is a failed fix. AM or PM can be alone in the cell just after the time of day, if the hour is 1 to 12 and the time ends its own cell.
- A file is read as UTF-8 or else Windows-1252. If all of its lines end in CR, they're given LF.
- Tabs, commas, semicolons or bars can separate cells. A cell that begins with a quotation mark, spaces aside, has to be properly quoted, or its row is unreadable. In any other cell, that's an ordinary character.
- Spaces separate cells only if at least half of the rows use none of those, going by a sample in long text. Even then, a line with a tab between its values is split only at its tabs.
- Between spaces, a lone N or S belongs only to the latitude just before it, E or W only to the longitude, and a time of day only to a date. Anywhere else, each is a cell of its own.
- Between spaces, a row with fewer cells than the heading or the widest fix has no DOP, and is unreadable unless both coordinates have at least three decimals.

The heading is the first of these that the text has. A title above it is an unreadable row.
1. A line among the first 50 that has no time, and names both coordinates in words that the page knows, such as `lat`, `GPS Longitude` or `y`.
2. Line 1, if it has no digit, and has as many cells as line 2, which is three or more.
3. The nearest line above the first readable fix that has a name, beginning with a letter, over each of that fix's values. `NA` and the like aren't names, and a line is passed over if the fix couldn't be read under it.

If no heading names the coordinates, they're usually the first two columns that hold decimal degrees in any row.

**The pasted text is never altered.**
- Proved: each row holds its line exactly, even when it's cut for wrapping, and the table and the copies are made from those lines.
- Checked by the compiler: only the paste box replaces the text.
- Only tested: that the paste box gives it back unchanged, and that a long row wraps between its cells unless one is too wide.

**Every row ends up kept, excluded or reported unreadable.**
- Proved: every line but the heading and the blank ones becomes one row, in order, even a line of empty cells. The track is just the readable rows, once each, in order of time. The three counts add up, and a fix is excluded just if you decided so or it's outside the deployment.
- Proved: a fix's coordinates come from the chosen columns, are in range, and aren't 0, 0. A blank coordinate makes its row unreadable.
- Only tested: that a sound row is accepted, and noticing an empty cell between spaces.

**The same cells get the same answer, whether tabs, commas, semicolons or bars separate them.** An empty cell never moves a value to another column. This is only tested, on generated downloads, some of them between spaces.

**With no heading, you can choose any column, wherever the failed fixes fall.** Each is named by a value that it holds, from a readable row if possible, or else by its number. This is only tested, on generated rows.

**New text is refused if it has two different headings with a fix between them,** since one download would be read from the other's columns. A failed fix doesn't count. The paste box names both lines, and saved work that has them still opens. This is only tested, on generated downloads.

A later line is a heading if it has no time, and names both coordinates in cells of their own, in the first heading's words or any that the page knows. It can use any separator that some row does. Headings are the same if only their case, spaces or quoting differ, and such a repeat is an unreadable row.

### The deployment

Its start and end each take a UTC time such as `2026-05-02 16:00`, with or without seconds, or a date alone. An empty field sets no bound. A chosen fix's "Start here" and "End here" use its exact time, so seconds can have a fraction. Any other entry, even one with a T or an offset, is refused with a sentence, as is a start later than the end, and the field goes back to its bound.

An outside fix has no Keep, Exclude or reason field, but you can choose it in the table or step to it, and start or end there. Its reason is "Before the deployment." or "After the deployment.", unless you had excluded it with your own reason. An unreadable row stays unreadable.

"As pasted" means every readable fix, so that area never changes, and its outline may run off the map. If no fix is inside, the headline says so, and the map has just that outline.

**A fix outside the deployment has no say in any mark, rank or area, except the area as pasted.** The map frames and draws just the fixes inside, which keep their line numbers. The later rules for marks and outlines speak only of those.
- Proved: a fix is outside just if it's earlier than the start or later than the end, and a date takes in its whole day. Two bounds are refused just if no time could be inside them. Just the fixes inside are checked, in order, and an outside row is excluded and unmarked.
- Only tested: reading and showing a bound, and that the page is the same as if the outside fixes had never been pasted.

**Changing the deployment never loses a decision or a reason.** A decision about an outside fix waits until the fix is inside again, and is carried to new text like any other. Deciding ticked rows passes over it, but an Undo that's still on offer reaches it. This is only tested.

**The deployment is never applied to unrelated text,** and the page never sets one for you.
- Proved: it's carried unchanged to new text that has a fix spelled as a row of the old, and is otherwise cleared.
- Checked by the compiler: for the same text, only its two fields and two buttons change it.
- Only tested: that it's saved with its text, and that you're asked before it's cleared, unless the old text is the sample.

### The marks

| Mark | What it means | Starts at |
|-|-|-|
| Impossible leap (doubtful) | One to three fixes go out and back faster than the top speed, or are cut off at an end of the track. A step under 50 m is never too fast. | 4 km/h |
| Repeated time (doubtful) | Another fix, its *twin,* has the same time and fits the track at least as well. Being in reach of the fixes around it counts first, and then being near them. | |
| High DOP (doubtful) | The fix's DOP is over your limit, and it's no leap or repeat. | no limit |
| Long silence | This fix ends a long gap. | over 36 hours |
| Stillness | Three or more undoubted fixes stay near the first of them, in a *spell.* A fix that's farther off is a stray, and gets no mark from it. Two strays in a row end a spell, but a silence doesn't. The earliest spell is taken, and the next is sought after its last fix. | 100 m for 24 hours |
| Fast step | The step from one undoubted fix to the next is too fast, but nothing says which end is wrong. | |

Your decisions don't change the marks. So excluding fixes never makes a silence, and a doubtful fix that you keep doesn't count toward a spell.

**A lone wild fix takes the blame by itself.** That's a fix whose steps out and back are too fast, while the step that skips it and the next step on each side are believable, repeats aside. Its neighbors can still end a silence or be in a spell.
- Proved: it's a leap, and neither neighbor is doubted or gets a Fast step, whatever the DOPs. If all the other fixes are in reach of each other and no time is repeated, none of them gets a Fast step or is doubted, except for its own DOP.
- Proved: any leap is out of reach of some fix that's neither a leap nor a repeat, though that fix may be the wrong one.
- Only tested: wild fixes in a row, at an end, beside another fast step, or with only one fast step. In that last case a fix is blamed only if the track is at least as slow without it as without the step's other end.

**Every repeated time, fast step and long silence is marked.**
- Proved: of the fixes at one time, all but one are repeats. Fast steps and silences are marked just where the table says, and even a doubtful fix ends a gap. Each row shows its own fix's marks.
- Only tested: which fix is the twin.

**No stillness is missed among the undoubted fixes.**
- Proved: any fix at which a spell could start falls within the time of a flagged spell. Each of those has three or more fixes, lasts long enough, and runs until two strays in a row or the track's end. No two overlap, and just their own fixes are flagged.
- Only tested: that each spell is listed once, as a plain search finds it, and has one caption at most.

**Stillness is only ever flagged,** though you can exclude a still fix yourself.
- Proved: neither stillness nor silence causes a doubt, and a still fix is never doubted.
- Checked by the compiler: only a fix's own buttons, those for ticked rows, "Exclude undecided" and Undo keep or exclude a fix.
- Only tested: that the buttons record the right decisions.

### The highest DOP

The field takes a number above 0, with a decimal point or comma, or nothing for no limit. Any other entry is refused with a sentence, and the field goes back to its limit.

The DOP column is the first whose heading ends in "dop", in any case, and it's named beside the field. If there's none, a sentence takes the field's place, and the limit has no effect. Spaces after that heading or around a DOP are ignored, even no-break ones. A DOP can have a decimal comma wherever a coordinate can.

**A fix with no DOP, or one at or under the limit, is never marked High DOP.**
- Proved: a fix's DOP comes from its own row, in that one column, and a High DOP gives that value, which is over the limit. The limit never changes which fixes are leaps or repeats.
- Only tested: that a cell that's empty, missing or not a number gives no DOP, and leaves its row readable.

**Changing the highest DOP never makes, changes or loses a decision.**
- Checked by the compiler: saving the limits never saves decisions.
- Only tested: that the field does nothing else.

### The spared fixes

**A fix over the highest DOP is doubted unless it's spared.** The spared ones are listed under the field, for you to exclude if you like. Repeats aside, they are:
1. A fix that's in a spell when no limit is set. A den or a carcass hides the sky, so the limit could hide a death.
2. Three fixes in a row that make a spell by themselves. If all three would be leaps, they're spared that too, since the collar may have been carried off. If an earlier spell takes in just some of them, the rest can go unflagged.
3. A lone wild fix's two neighbors.
4. The last fix before such a neighbor, leaps aside, if doubting it would only pass a Fast step on to the neighbor. A leap just before the neighbor is spared for the same cause, and keeps the Fast step.

It's proved that the first three kinds are spared, and that any other spared fix or leap comes just before a neighbor. The page's list is only tested, and so is that the fourth kind is spared only when it has to be.

### The outline and the ranking

The outline is the minimum convex polygon, on an equal-area projection of a spherical Earth. A doubtful fix is ranked by the area that it adds, by itself, to the outline of the sound fixes, so those areas needn't add up to the total. Choose a fix to see what excluding it would take off right now.

**The outline holds every kept fix, and excluding a fix never enlarges it.** A doubtful fix is kept until you exclude it. While any are undecided, the map calls this outline "With undecided fixes", and "Range" leaves them out.
- Proved, of places on the map: that rule, and that every corner is a kept fix. "Range" and the outline of the sound fixes hold their own fixes in the same way. The ranking has just the doubtful fixes, once each, weighed by their own places, with the largest area first.
- Only tested: that the figure in km² never rises as fixes are excluded, and agrees with areas that are measured in other ways.
- Checked on every call: that each fix has one place on the map.

### Deciding

You can choose any fix on the map or in the table, and keep or exclude it, with a reason if you like. Press the button again to take that back. Undo is offered for ten seconds after a press that erases a reason or decides rows together.

**A decision stays with its own row.** In new text, that's the row that's spelled exactly the same, and identical rows are matched in order.
- Proved: making, explaining or taking back a decision changes no other. In new text, it goes unchanged to its own row alone, and is dropped only if that row is gone. Adding rows at the end keeps every decision, and leaves the new rows undecided.
- Proved: Undo restores the decision and reason of a row that you haven't changed since. It never erases a later reason, overrules a later Keep or Exclude, or touches another row.
- Only tested: asking before a decision about your own data is dropped, when Undo is offered, and that a reason taken from a mark cites no line.

**"Exclude undecided" never takes the last fix at a time merely for being a repeat, unless it repeats a leap.** It leaves a repeat whose twin is a High DOP or is excluded, unless the twin is a leap or the repeat is itself over the highest DOP. That repeat stays doubtful, ranked and undecided, and its entry says why. The button doesn't count it, and isn't shown when it has nothing to take.
- Proved: that rule, and that it takes every other undecided doubtful fix, once, and nothing else. Just the repeats that it leaves get a reason.
- Only tested: the button, and the sentence in the entry.

### Copying out and saving

A copy uses your separator, or commas in place of spaces, and may quote a cell differently. A line that can't be split is copied whole, in one cell.

**A copy has each of its rows once, with its own cells, status and reason.**
- Proved: it's valid CSV, with the heading that was found and then the rows in order, all padded to one width before the four added cells. "Kept only" has just the kept rows, and "Left out" has the rest, each with a reason. Your reasons come back exactly, except one for keeping a fix that's outside the deployment.
- Only tested: the names that are made up for columns with no heading, the clipboard and the download.

Your work is saved in the browser. Your limits stay when the text changes, and your corrections to the columns follow a longer download. If new text is too long to save, you're told, and a reload brings back the earlier text with its decisions.

Older saved work opens with its decisions and its columns. If it was split at spaces but has another separator, the columns are guessed again. Saved text with no heading is searched by the third rule for headings.

## Where reading can guess wrong

The paste box shows the earliest fix, so look at that before you check the track.

**The heading**
- A title, a row of units or a log line is taken for the heading if it fits a rule. That happens to `Luchs Nora;;;` on line 1, to a title of several words between spaces, and, with no heading, to a log line that names both coordinates.
- The third rule misses a heading with a name that's empty or doesn't begin with a letter, such as `3D`.
- Two animals under the heading `ID` get no warning.

**Joined downloads**
- A note or a row of units that names both coordinates is refused as a second heading. You can delete it.
- Downloads are read as one if either has no heading, if the first has only failed fixes, or if the later heading is in other words that the page doesn't know. The same can happen if a title was taken for the first heading.

**The position**
- With no names for them, the wrong columns can be taken, as when DOP comes first or every fix failed. In the lists for correcting that, two columns can have the same name, and a name can come from a failed fix.
- A longitude over 180 is unreadable.
- These are misread: a hemisphere in its own cell or in the heading, `POINT_X` before `POINT_Y`, and a last line that's cut short.

**The time**
- One fix from the office can swap day and month for a short track, and the paste box doesn't say that the order changed.
- A date with a midnight in it can't be joined to a separate time of day.
- A two-digit year that comes first is misread, and so is an offset in its own cell.

**Between spaces**
- An `N` for mortality just after a latitude with no minus sign is taken as north, and a duration just after a lone date as its time of day. Either leaves the row short, with no DOP.
- AM, PM, UTC and GMT join whatever cell is before them.
- A letter before its coordinate is a cell of its own, and is ignored.
- A date is known by its three parts, so `20260502 08:00` is two cells.
- A heading with two names for the date and time, such as `Date Hour` or `Datum Zeit`, puts the later names over the wrong columns.
- If every row is shorter than the heading, as under `Temp (C)` or an empty last column, the page names the DOP column but the limit does nothing.
- A missing coordinate beside a reading with three decimals is misread.

## Other limits

- Blame looks only a few fixes each way. Four wild fixes in one place get only Fast steps, and a sound fix between two wild pairs can be blamed in their stead. In either case, if three or fewer sound fixes lie between the wild ones and an end of the track, they can be blamed too.
- Fixes that get only Fast steps aren't ranked, however much they add to the range.
- A spared fix is copied as kept with no warning, however high its DOP is, unless you exclude it yourself.
- "Exclude undecided" goes by the marks, so it can take a good repeat of a fix that's wrongly called a leap, or whose high DOP is spared.
- A dense track of an animal that keeps returning to one spot can freeze the page for minutes, as with 69,000 fixes five seconds apart.
- A decision is dropped if its row is spelled differently in new text.
- Deleting a title above the heading undoes corrections that you haven't yet checked.
- The top speed takes a decimal comma only if the browser's language does.
- Cells and reasons are copied exactly, even after "=", which a spreadsheet would run. Your columns keep their names, even `status` or `reason`.
- Pasting a copy back doesn't restore your decisions, and the next copy has two `status` columns.

## The code

`stet test` runs the tests, `stet prove` proves the claims, and `stet release` writes the site to site/dist. The code is in site/src.

- **`reading/`** turns text into rows. `guess` finds the layout from the columns' `names` and `values`, the three rules in `heading`, and `trials` of each layout. `sheet` reads the rows, and `joins` notices a second download.
- **`rules/`** marks, measures and decides. `marks` has the parts `doubts`, `high_dops` and `notices`. `decisions` has verdicts and Undo, `undecided` has "Exclude undecided", `fates` gives each row its status, and `carrying` takes decisions to new text. Claims stand with their functions, and the longer proofs are in `rules/proofs/`.
- **`drawing/`** lays out the map, `ledger` accounts for each row, `report` writes the copies, and `wording` words the marks. None of the above has any state.
- **`session`** has what's saved, `older_work` repairs what older versions saved, `undo` offers Undo, and `views/` shows it all.

A file's tests are beside it. Page tests share the helpers in `views/steps.tests`. Those of how text is read go in `views/reading.tests`, and those of correcting the columns in `views/columns.tests`. `app.tests` runs the example above. Never merge a spec function or a plain model with the code that it checks.

Of Stet's parts, the page uses the look, data_table, zoomable, dialog, tabs, toasts, uploads and icons. These were left:
- **panes,** since the page scrolls like an article, with the map held beside it.
- **code_view,** since the text isn't code, and the table already shows its line numbers and marks.
- **undo,** since it goes back to a whole earlier version, while the Undo on a toast has to leave alone what was decided since, here or in another tab.
- **date_picker,** since this copy of Stet leaves it out. The deployment's fields are plain text, which takes a date or an exact time.
- **tooltips and shortcuts,** since what needs explaining is written on the page, and there are few commands.
