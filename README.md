# Collar Track Checker

One bad satellite fix can hand a lynx an extra valley. This page marks the doubtful positions in a collar's data, and shows how much each one inflates the animal's apparent range. It has no server, and the data stays in your browser.

It's written in Stet, whose pages are experimental. It has been tried only in Chromium.

    stet run --watch    # serves it at http://127.0.0.1:8080 (needs Node 22.15 or later)
    stet test
    stet prove
    stet release        # writes the site to site/dist

## Using it

The page opens on an invented lynx.

1. **Paste your data,** or open a file. Each row needs a date and time, a latitude and a longitude. The page guesses the columns and the order of day and month, and lets you correct them.
2. **Say when the collar was on the animal,** if the download has fixes from the office. See "The deployment", below.
3. **Set a believable top speed.** The chart under the slider shows how fast each step was. If your collar reports a DOP, you can set the highest that you trust too.
4. **Keep or exclude** each doubtful fix, with a reason if you like, and watch the outline tighten. Press the button again to take a decision back. Undo is offered for ten seconds after a press that erases a reason or decides rows together. Any other fix can be chosen on the map or in the table. To exclude the doubtful ones at once, see "Exclude undecided", below.
5. **Copy out** every row, just the kept ones, or just those left out. Your cells come back with `source_line`, `status`, `marks` and `reason` after them.

Your work is saved in the browser. If you paste a longer download later, your corrections to the columns stay, your decisions follow their rows, and you're asked before any about your own data is dropped. If it's too long to save, you're told, and a reload brings back the earlier text with its decisions. If saved text was split at spaces but has another separator, its columns are guessed again when the page opens, and your decisions stay.

| Mark | What it means | Starts at |
|-|-|-|
| Impossible leap (doubtful) | One to three fixes go out and back faster than the top speed, or are cut off at an end of the track. A step under 50 m is never too fast. Three in a row that make a spell of stillness by themselves aren't doubted, since the collar may have been carried off. | 4 km/h |
| Repeated time (doubtful) | Another fix has the same time, and fits the track at least as well. Being in reach of the fixes around it counts first, and then being near them. | |
| High DOP (doubtful) | The fix's DOP is over your limit. A leap or a repeated time keeps its own mark instead. | no limit |
| Long silence | This fix ends a long gap. | over 36 hours |
| Stillness | Three or more undoubted fixes stay near the first of them. A fix that's farther off is a stray, and gets no mark from that spell. Two strays in a row end a spell, but a silence doesn't. The earliest spell is taken, and the next is sought after its last fix. | 100 m for 24 hours |
| Fast step | A step is too fast, but nothing says which end is wrong. | |

The outline is the minimum convex polygon, on an equal-area projection of a spherical Earth. A doubtful fix is ranked by the area that it adds, by itself, to the outline of the sound fixes, so two wild fixes in one valley can't hide each other. Those areas needn't add up to the total. Choose a fix to see what excluding it would take off right now.

## Reading the text

It reads one animal at a time, one row to a line, in decimal degrees (not UTM). Dates have to be in numbers, a time with no offset is taken as UTC, and 0, 0 is taken as a failed fix. AM or PM can be alone in the cell just after the time of day, if the hour is 1 to 12 and nothing follows the time in its own cell. A file is read as UTF-8 or else Windows-1252, and if all of its lines end in CR, they're given LF.

Cells can be separated by tabs, commas, semicolons or bars, and the copies use the same. The table and the box under the map wrap a long row between its cells, unless a cell is too wide to fit. A quotation mark is an ordinary character in a cell that doesn't begin with one, spaces aside. Spaces separate cells only if at least half of the rows use none of those, going by a sample in long text. Where text mixes tabs and spaces, **a line with a tab between its values is split only at its tabs.** Spaces can't show which cell is empty, so between them, a row with fewer cells than the heading or the widest fix is unreadable unless both coordinates have at least three decimals.

Between spaces, **a lone N or S belongs only to the latitude just before it, E or W only to the longitude, and a time of day only to a date.** Anywhere else, each is a cell of its own. Work that was saved before this rule keeps its columns and its decisions. It can still guess wrong: an `N` for mortality just after a latitude with no minus sign is taken as north, and a duration just after a lone date as its time of day. Either leaves the row short, with no DOP. A letter before its coordinate is a cell of its own, and is ignored. A date is known by its three parts, so `20260502 08:00` is two cells. AM, PM, UTC and GMT still join whatever cell is before them.

**The heading** is the first of these that the text has. A title above it is an unreadable row.
1. A line among the first 50 that has no time, and names the latitude and the longitude in words that the page knows, such as `lat`, `GPS Longitude` or `y`.
2. Line 1, if it has no digit, and has as many cells as line 2, which is three or more.
3. The nearest line above the first readable fix that has a name, beginning with a letter, over each of that fix's values. `NA` and the like aren't names, and a line is passed over if the fix couldn't be read under it. This is also sought when saved text with no heading opens.

That can guess wrong. A title, a row of units or a log line is taken for the heading if it fits, as `Luchs Nora;;;` does on line 1, or a title of several words does between spaces. Rule 3 misses a heading with a name that's empty or doesn't begin with a letter, such as `3D`.

**Text is refused if it has two different headings with a fix between them,** since one download's values would be read from the other's columns. The paste box names both lines, and the text can't be checked, though saved work that has it still opens. A later line is a heading if it has no time, and names both coordinates in cells of their own, in the first heading's words or any that the page knows. It can use any separator that some row does. Headings are the same if only their case, spaces or quoting differ, and such a repeat is an unreadable row. A failed fix between them doesn't count.

That can guess wrong too. A note or a row of units that names both coordinates is refused as a heading, and you can delete it. Downloads are still read as one if either has no heading, if the first has only failed fixes, or if the later heading is in other words that the page doesn't know. The same can happen if a title was taken for the first heading.

If no heading names the latitude and longitude, they're guessed, usually as the first two columns that hold decimal degrees in any row. The paste box shows the earliest position, so that you can correct a wrong guess, as when DOP comes first or every fix failed. With no heading at all, its lists offer every column that any row has. Each is named by a value that it holds, from a readable row where there's one, or by its number if it's always empty. So two columns can have the same name, and while the guess is wrong, a name can come from a failed fix.

## The deployment

"Deployment starts" and "Deployment ends" each take a UTC time such as `2026-05-02 16:00`, with or without seconds, or a date alone, which takes in that whole day. An empty field sets no bound, and a fix exactly on a bound is inside. A chosen fix offers "Start here" and "End here", which use its exact time, so seconds can have a fraction. Any other entry, even one with a T or an offset, is refused with a sentence that says why, and so is a start later than the end. The field then shows the bound that still holds. The page never sets a deployment for you.

- **Fixes inside** are checked as though the others had never been pasted, and keep their line numbers. The map is framed on them and draws no others.
- **Fixes outside** are excluded, and have no marks. Their reason is "Before the deployment." or "After the deployment.", unless you had excluded the fix with a reason in your own words. An unreadable row stays unreadable, whatever its time.
- **Your decisions about them wait,** and apply again once the fix is inside. Until then it has no Keep, Exclude or reason field, and deciding ticked rows passes over it. An Undo that's still on offer does reach it, since that may be the only way back to an erased reason. You can choose it in the table, or step to it from another fix, and start or end there.
- **"As pasted"** means every readable fix, so its area is the same under any deployment, and its outline may run off the map. If no fix is inside, the headline says so, and the map has just that outline.
- **It's saved with its text,** and carries over to new text that has a fix whose row is spelled as in the old. Otherwise it's cleared, since this may be another animal. You're asked first, unless the old text is the sample. Waiting decisions are carried or dropped like any others.

## The highest DOP

"Highest DOP" takes a number above 0, with a decimal point or comma, and an empty field sets no limit. Any other entry is refused with a sentence, and the field then shows the limit that still holds. It's saved with the other limits, so it stays when the text changes. Changing it never makes, changes or loses a decision.

- **The column** is the first whose heading ends in "dop", in any case, and with any spaces after it. A no-break space counts as one, there and around a DOP. The page names it beside the field. If there's none, a sentence takes the field's place, and the limit has no effect.
- **A cell** can have a decimal comma wherever a coordinate can. One that's empty, missing or not a number gives no DOP, and its row is still read. Between spaces, a row with fewer cells than the heading has no DOP, since another reading may have moved into that column.
- **A fix over the limit** is doubtful like any other, so Fast steps and stillness are sought without it. Leaps and repeated times are found as though there were no limit.
- **Some fixes over the limit are spared,** since a high DOP doesn't outrank the rules for stillness or for a lone wild fix's neighbors. Their lines are listed under the field, and you can exclude them yourself.
  - A fix that's in a spell of stillness with no limit set, or is one of three in a row that make a spell by themselves. A den or a carcass hides the sky, so the limit could otherwise hide a death.
  - A lone wild fix's two neighbors.
  - The last fix before such a neighbor, leaps and repeats aside, if doubting it would leave that neighbor with a Fast step.

## "Exclude undecided"

It takes every undecided doubtful fix, but **passes over a repeat if the fix that stands for that time is a High DOP or is excluded.** It still takes the repeat if that fix is a leap, excluded or not, or if the repeat is itself over the limit. A repeat that's passed over stays doubtful, ranked and undecided, and its entry says why it's left for you. The button doesn't count it, and isn't shown when it has nothing to take.

It goes by the marks, so it can still take a good repeat of a fix that's wrongly called a leap, or whose high DOP is spared.

## Its limits

- Blame looks only a few fixes each way. Four wild fixes in one place get only Fast steps, and a sound fix between two wild pairs can be blamed in their stead. In either case, if three or fewer sound fixes lie between the wild ones and an end of the track, they can be blamed too.
- A spared fix isn't doubted however high its DOP is, so "Exclude undecided" leaves it in, and the copy has it as kept with no warning.
- Fixes that get only Fast steps aren't ranked, however much they add to the range. Excluding fixes never makes a silence.
- A dense track of an animal that keeps returning to one spot can freeze the page for minutes, as with 69,000 fixes five seconds apart.
- Between spaces, if every row is shorter than the heading, as under `Temp (C)` or an empty last column, the page names the DOP column but the limit does nothing. A heading with two names for the date and time, such as `Date Hour` or `Datum Zeit`, puts the later names over the wrong columns.
- One fix from the office can swap day and month for a short track, and the paste box doesn't say that the order changed.
- Two animals under the heading `ID` get no warning.
- A date with a midnight in it can't be joined to a separate time of day.
- Deleting a title above the heading undoes corrections that you haven't yet checked.
- Pasting a copy back doesn't restore your decisions, and the next copy has two `status` columns.
- The top speed takes a decimal comma only if the browser's language does.
- A decision follows only a row that's spelled the same.
- Cells and reasons are copied exactly, even after "=", which a spreadsheet would run. Your columns keep their names, even `status` or `reason`.
- A longitude over 180 is unreadable. These are misread: a two-digit year that comes first, an offset in its own cell, a hemisphere in its own cell or in the heading, `POINT_X` before `POINT_Y`, a last line that's cut short, and, between spaces, a missing coordinate beside a reading with three decimals. With no heading, a log line that names both coordinates is taken for one.

## The rules, and how they're checked

Each proof is about one stage: reading the rows, putting them in order, picking those inside the deployment, marking them, drawing the outline, or writing the table and its copies. No proof rules out a panic. These are only tested, and the rules below depend on them:
- **Reading the text:** opening a file, finding the heading and the columns, splitting a line into cells, and reading a time or a number. If the wrong line is taken for the heading, or none is, the proofs still hold, but DOPs can be missed or misread, and a copy can have the wrong column names.
- **Measuring:** distances, hours, speeds, the map's projection, and areas in km². The areas are compared with ones that are measured in other ways.
- **The page itself:** that it passes your limits and each stage's answer to the next, and words, draws and saves the result. That includes reloading, two tabs, saves that fail, and work that an older version saved. The largest track that's tested has 17,500 fixes.

**A fix outside the deployment has no say in any mark, rank or area, except the area as pasted.** The later rules about marks and outlines speak only of the fixes inside.
- Proved: a fix is outside just if it's earlier than the start or later than the end. One that's exactly on a bound is inside, and a date takes in its whole day. Two bounds are refused just if no time could be inside them.
- Proved: just the fixes inside are picked for checking, in order. An outside row is excluded and has no marks.
- Only tested: reading and showing a bound, and that the ranking, areas, chart, captions and map use the picked fixes alone. For that, the page is compared with one where the others were never pasted.

**Changing the deployment never loses a decision or a reason.**
- Only tested: that decisions wait and come back, and that deciding ticked rows passes over outside fixes.

**The deployment is never applied to unrelated text.**
- Proved: it's carried unchanged to new text that has a fix spelled as a row of the old, and is otherwise cleared.
- Checked by the compiler: for the same text, only the two fields, "Start here" and "End here" call the function that changes it.
- Only tested: asking before it's cleared.

**A fix with no DOP, or one at or under the limit, is never marked High DOP.**
- Proved: a fix's DOP is read from its own row, in the one column that was found for the whole text. With no such column, or in a short row between spaces, it has none.
- Proved: a High DOP gives that value, which is over the limit. The limit never changes which fixes are leaps or repeats.
- Proved: a fix that's over the limit is doubted, unless it's one of the three kinds that "The highest DOP" lists as spared.
- Only tested: that a bad DOP cell leaves its row readable, the page's list of spared fixes, and that the fix before a neighbor is spared only when it has to be.

**Changing the highest DOP never makes, changes or loses a decision.**
- Checked by the compiler: the function that saves the limits never calls the one that saves decisions.
- Only tested: that the field does nothing else.

**A lone wild fix takes the blame by itself.** That's a fix whose steps out and back are too fast, while the step that skips it and the next step on each side are believable. Repeats are passed over in finding those steps.
- Proved: it's marked as a leap, and neither neighbor is doubted or gets a Fast step, whatever the DOPs. If all the other fixes are in reach of each other and no time is repeated, none of them gets a Fast step or is doubted, except for its own DOP.
- Proved of any leap: it's out of reach of some fix that's neither a leap nor a repeat. That other fix may be the wrong one, so this doesn't show that the blame is right. See "Its limits".
- Only tested: the harder cases, which are wild fixes in a row, at an end, beside another fast step, or with only one fast step of their own. In that last case a fix is blamed only if the track is at least as slow without it as without the step's other end.
- Decided: a neighbor can still end a silence or be part of a stillness, since neither blames it. Where blaming the fix before a neighbor would only pass a fast step on to that neighbor, that fix isn't blamed, and the Fast step stays on it.

**Every repeated time, fast step and long silence is marked.** Your decisions don't change the marks, so a gap that you make by excluding fixes isn't a silence.
- Proved: of the fixes at one time, all but one are repeats. A Fast step is marked just where the step from one undoubted fix to the next is too fast. A silence is marked just where the gap between two fixes, doubtful or not, is over the limit. Each row of the table has its own fix's marks.
- Only tested: which fix stands for a repeated time.

**No stillness is missed among the undoubted fixes.** A doubtful fix doesn't count toward a spell, even if you keep it.
- Proved: if a spell could start at an undoubted fix, that fix falls within the time of a flagged spell. Each flagged spell has three or more fixes, lasts the stillness hours, and runs until there are two strays in a row or the track ends. No two overlap. Just the fixes of a spell are flagged as still.
- Only tested: that each spell is listed once and has one caption at most. The marks and the list are compared with a plain search.

**Stillness is only ever flagged.** You can still exclude a still fix yourself.
- Proved: neither stillness nor silence causes a doubt. A fix that's flagged as still is never doubted. If it's flagged while there's no highest DOP, setting one never makes it doubted.
- Proved: "Exclude undecided" offers only undecided doubtful fixes.
- Proved: three fixes in a row that would be leaps aren't doubted if they make a spell by themselves. Repeats are passed over in counting them. No other leap is let off, unless it's just before a lone wild fix's neighbor.
- Checked by the compiler: only a fix's own buttons, those for ticked rows and "Exclude undecided" call the function that keeps or excludes a fix, and the list of silences and stillness never does. Only Undo calls the one that brings a decision back.
- Only tested: that the buttons record the right decisions.
- Decided, and only tested: a leap just before a lone wild fix's neighbor is let off only if that neighbor would otherwise get a Fast step from those three still fixes. The three are searched for stillness like any others, so if an earlier spell takes in just some of them, the rest can go unflagged.

**"Exclude undecided" never takes the last fix at a time merely for being a repeat, unless it repeats a leap.**
- Proved: if it takes a repeat that isn't over the limit, then a fix at that time is a leap, or is neither excluded nor taken.
- Proved: it offers every undecided doubtful fix, once, and no other, except that it passes over a repeat that isn't over the limit just if the fix that stands for that time is no leap, and is a High DOP or excluded.
- Only tested: that the button counts and takes those fixes, and the sentence in the repeat's entry.

**The pasted text is never altered.**
- Proved: each row holds its line exactly as it was pasted, and the table and the copies are made from those lines. Cutting a line into cells for the table to wrap keeps every character.
- Checked by the compiler: only the paste box calls the function that replaces the text.
- Only tested: that the text comes back unchanged in the paste box, and where the table wraps a row.

**Every row ends up kept, excluded or reported unreadable.**
- Proved: every line but the heading and the blank ones becomes one row, in order. A line of empty cells doesn't count as blank. The track has each readable row once, in order of time, and nothing else.
- Proved: each row has one of the three statuses, and the three counts add up. A fix is excluded just if you decided so, or it's outside the deployment. "Kept only" has just the kept rows, and "Left out" has the rest.
- Proved: a row whose latitude or longitude cell is empty, or only spaces, is unreadable. A fix's coordinates are read from the chosen columns, are in range, and aren't 0, 0.
- Only tested: that a sound row is accepted, and noticing an empty cell where spaces separate them.

**A copy has each of its rows once, with its own cells, status and reason.**
- Proved: the copied text is valid CSV. Read back, it has the heading that was found and then each row once, in order, all of one width. A row has its own cells, then empty ones if it's short, and then its line, status, marks and reason.
- Proved: a reason that you wrote for a fix comes back exactly, except that one for keeping it waits while it's outside the deployment. A row that's left out always has a reason.
- Only tested: the names that are made up for columns with no heading, the clipboard and the download.
- Decided: a copy may quote a cell differently, or put commas where spaces separated the cells. A line can't be split if a cell begins with a quotation mark and isn't properly quoted, so it's unreadable, and is copied out whole in one cell.

**A decision stays with its own row.** In new text, that's the row that's spelled exactly the same. Identical rows are matched in order.
- Proved: making, explaining or taking back a decision changes no other. Carried to new text, a decision goes unchanged to its own row and to no other, and is dropped only if that row is gone. Adding rows at the end keeps every decision, and leaves the new rows undecided.
- Proved: if you haven't changed a row since, Undo brings back its earlier decision and reason. It never erases a reason that you've written since, overrules a later Keep or Exclude, or touches another row.
- Only tested: asking before a decision is dropped, when Undo is offered, and that a reason taken from a mark cites no line.

**The outline holds every kept fix, and excluding a fix never enlarges it.** A doubtful fix is kept until you exclude it. So while any are undecided, this is the outline that the map calls "With undecided fixes", and the one called "Range" leaves them out.
- Proved, of the fixes' places on the map: every kept fix is inside the outline or on it, and every corner is a kept fix. After more are excluded, the outline has no ground that it didn't have before. "Range", and the outline of the sound fixes that the ranking uses, hold their own fixes in the same way.
- Proved: the ranking has every doubtful fix once, and no other. Each is weighed by its own place, and the largest added area is first.
- Only tested: that the figure in km² never rises as fixes are excluded.
- Checked on every call: that there's one place on the map for each fix.

**Two downloads whose headings differ are never newly checked as one.** That's by the rule in "Reading the text".
- Only tested, on generated downloads with different columns, words, separators and titles.

**With no heading, you can choose any column, wherever the failed fixes fall.**
- Only tested, on generated rows of any width.

**The same cells get the same answer, whether tabs, commas, semicolons or bars separate them.** An empty cell never moves a value to another column.
- Only tested, on generated downloads with empty cells anywhere, with and without a heading. Rows between spaces are generated too, with compass letters and durations in any column.

## The code

It's all in site/src. `reading/` turns text into rows, `rules/` marks, measures and decides, and `drawing/` lays out the map. None of those has any state. Claims stand at the top of their functions, and the longer proofs are in `rules/proofs/`. `session.stet` has what's saved, `undo.stet` offers Undo, and `views/` shows it.

Of Stet's parts, the page uses the look, data_table, zoomable, dialog, tabs, toasts, uploads and icons. These were left:
- **panes,** since the page scrolls like an article, with the map held beside it.
- **code_view,** since the text isn't code, and the table already shows its line numbers and marks.
- **undo,** since it goes back to a whole earlier version, while the Undo on a toast has to leave alone what was decided since, here or in another tab.
- **date_picker,** since this copy of Stet leaves it out. The deployment's fields are plain text, which takes a date or an exact time.
- **tooltips and shortcuts,** since what needs explaining is written on the page, and there are few commands.
