# Collar Track Checker

One bad satellite fix can hand a lynx an extra valley. This page marks the doubtful positions in a collar's data, and shows how much each one inflates the animal's apparent range. It has no server, and the data stays in your browser.

It's written in Stet, whose pages are experimental. It has been tried only in Chromium.

    stet run --watch    # serves it at http://127.0.0.1:8080 (needs Node 22.15 or later)
    stet test
    stet prove
    stet release        # writes the site to site/dist

## Using it

The page opens on an invented lynx.

1. **Paste your data,** or open a file. Each row needs a date and time, a latitude and a longitude. The page guesses the columns and the order of day and month, and lets you correct them.
2. **Set a believable top speed.** The chart under the slider shows how fast each step was.
3. **Keep or exclude** each doubtful fix, with a reason if you like, and watch the outline tighten. Press the button again to take a decision back. Any other fix can be chosen on the map or in the table.
4. **Copy out** every row, just the kept ones, or just those left out. Your cells come back with `source_line`, `status`, `marks` and `reason` after them.

Your work is saved in the browser. If you paste a longer download later, your decisions follow their rows. If saved text was split at spaces but has another separator, its columns are guessed again when the page opens, and your decisions stay.

| Mark | What it means | Starts at |
|-|-|-|
| Impossible leap (doubtful) | One to three fixes go out and back faster than the top speed, or are cut off at an end of the track. A step under 50 m is never too fast. | 4 km/h |
| Repeated time (doubtful) | Another fix has the same time, and fits the track at least as well. | |
| Long silence | This fix ends a long gap. | over 36 hours |
| Stillness | Three or more fixes stay near the first of them, with no silence between. | 100 m for 24 hours |
| Fast step | A step is too fast, but nothing says which end is wrong. | |

The outline is the minimum convex polygon, on an equal-area projection of a spherical Earth. A doubtful fix is ranked by the area that it adds, by itself, to the outline of the sound fixes, so two wild fixes in one valley can't hide each other. Those areas needn't add up to the total. Choose a fix to see what excluding it would take off right now.

It reads one animal at a time, one row to a line, in decimal degrees (not UTM). Dates have to be in numbers, a time with no offset is taken as UTC, and 0, 0 is taken as a failed fix.

Cells can be separated by tabs, commas, semicolons or bars, and the copies use the same. Spaces separate them only if at least half of the rows use none of those, going by a sample in long text. Where text mixes tabs and spaces, **a line with a tab between its values is split only at its tabs.**

If no heading names the latitude and longitude, they're guessed, usually as the first two columns that hold decimal degrees in any row. The paste box shows the earliest position, so that you can correct a wrong guess, as when DOP comes first or every fix failed.

## The rules, and how they're checked

**A lone wild fix takes the blame by itself.**
- Proved: if the steps to and from a fix are too fast, while the step that skips it and the next step on each side are believable, the leap finder blames that fix and neither neighbor.
- Only tested: the distances and speeds, turning blame into marks, and the harder cases, which are wild fixes in a row, at an end, beside a silence or at a repeated time.

**Stillness is only ever flagged.**
- Proved: the limits for stillness and silence have no effect on which fixes are doubted. Only doubtful fixes are ranked, and only undecided doubtful ones are offered for excluding all at once. No row is excluded without a decision to exclude it.
- Only tested: finding stillness, that a still fix isn't doubted for some other cause, and that the buttons record the right decisions. You can still exclude a still fix yourself.

**The pasted text is never altered.**
- Proved: each row holds its line exactly as it was pasted, and so does the ledger that the table and the copies are made from.
- Only tested: that the text comes back unchanged in the paste box, and the writing of the copies. They keep each cell's value, but may quote it differently, pad a short row, or put commas where spaces separated the cells.

**Every row ends up kept, excluded or reported unreadable.**
- Proved: every line but the heading and the blank ones becomes one row, in order. A line of empty cells doesn't count as blank. Each row has one of the three fates, the three counts add up, and each belongs to exactly one of "Kept only" and "Left out".
- Only tested: finding the heading and the columns, and reading times and coordinates.

**The same cells get the same answer, whether tabs, commas, semicolons or bars separate them.** An empty cell never moves a value to another column, so a row with an empty latitude or longitude is unreadable.
- Only tested, on generated downloads with empty cells anywhere, with and without a heading. A line with a stray quotation mark can't be split, so it's unreadable, and is copied out whole in one cell.

It's also proved that the ranking has the largest added area first. The areas themselves are only tested, against answers that were worked out separately. So are saving and all that the page draws. The largest track that's tested has 17,500 fixes.

## The code

It's all in site/src. `reading/` turns text into rows, `rules/` marks, measures and decides, and `drawing/` lays out the map. None of those has any state. `session.stet` has what's saved, and `views/` shows it.

Of Stet's parts, the page uses the look, data_table, zoomable, dialog, tabs, toasts, uploads and icons. These were left:
- **panes,** since the page scrolls like an article, with the map held beside it.
- **code_view,** since the text isn't code, and the table already shows its line numbers and marks.
- **undo,** since a decision's own button takes it back, and excluding all at once has Undo on its toast.
- **tooltips and shortcuts,** since what needs explaining is written on the page, and there are few commands.
