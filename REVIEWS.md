# Reviews

## 2027-01-08, of commit 6908100

Two bugs were found, both in how a heading is read. Everything below was seen in Chromium, in the site that `stet build` makes.

**Tried:** some 30 odd headings, separators and DOP cells; offsets, and years from 0 to 9999; files with a BOM or CRLF; the same download twice, two joined, one cut short, and the page's own copy pasted back; odd entries in the limits and the deployment, with a reload after each; two tabs; full storage; Undo; a phone's width. About 1,400 random tracks were checked for who takes the blame, and 479 of those against a separate model of repeats, Fast steps, DOP marks and areas. No proved rule failed. 60,000 fixes load in 4 s, and each decision then takes about half a second.

"The ticket's rows" are these. With a highest DOP of 5, lines 4 and 11 are High DOP, and three doubtful fixes stretch the range from 5.9 to 107.7 km².

    time,lat,lon,HDOP
    2026-05-02 00:00,61.4000,11.0000,1.2
    2026-05-02 04:00,61.4200,11.0000,5.0
    2026-05-02 08:00,61.4800,11.0200,9.5
    2026-05-02 12:00,61.4200,11.0400,
    2026-05-02 16:00,61.4150,11.0400,2.0
    2026-05-02 20:00,61.4100,11.4000,14.0
    2026-05-03 00:00,61.4000,11.0400,n/a
    2026-05-03 04:00,61.3900,11.0200,1.8
    2026-05-03 08:00,,,25.0
    2026-05-03 12:00,61.4100,11.0200,7.1

### Bug 1. Adding a second download with other columns silently turns off the first one's DOPs

**Input:** a highest DOP of 5, and the ticket's rows followed by these two lines.

    time,lat,lon,temp,HDOP
    2026-05-03 16:00,61.4100,11.0300,12.0,1.1

**Right:** lines 4 and 11 are still High DOP, since they're over the limit under their own heading, and no rule spares them. Failing that, she's told that the text has two different headings. Either way, a copy doesn't put her values under another column's name.

**Seen:** only line 7 is marked, and the headline is "1 doubtful fix stretches this range from 13.0 to 107.7 km²". The page still says "in the column “HDOP”", and lists no spared fix. The copies are headed by line 12, with the first download's HDOP values under `temp` and nothing under `HDOP`. The only sign is that line 1 is unreadable, for "No readable date and time."

It goes wrong the other way too. After 60 rows under `time,lat,lon,HDOP,temp`, add the heading `time,lat,lon,temp,HDOP` and rows that end in `12,1.1` and `3,20`. The fix with a DOP of 1.1 is marked "High DOP: the collar reported 12", and the one with 20 isn't marked. The ticket says that a fix at or under the limit is never marked.

### Bug 2. The page says that there's no DOP column when the heading has one

**Input:** a highest DOP of 5, and the ticket's rows under the heading `Zeit,Breite (WGS84),Länge (WGS84),HDOP`.

**Right:** the same marks as under `Zeit,Breite,Länge,HDOP`, which works. The ticket and README.md take the first column whose heading ends in "dop", and README.md says that her columns keep their names in a copy.

**Seen:** every fix is read, but the page says "There’s no DOP column, since no heading ends in “dop”." The field is gone, lines 4 and 11 aren't marked, and nothing in the paste box can correct it. Her heading is an unreadable row, and "Kept only" is headed `timestamp,latitude,longitude,column_4`.

The same happens:
- with `time,GPSLat,GPSLon,HDOP,Act1`, and a fifth cell in each row.
- with `Zeit;Breite;Länge;HDOP`, if a blank line or a title comes before it, or if each row below it ends in a semicolon.

The page gives the same false sentence if `time,lat,lon,HDOP` is followed by a no-break space, though then her heading is kept.

### For the owner to decide

These follow from rules or gaps that README.md names, or that no rule covers. Each could hurt a user, and the worst is first.

1. **Two wild pairs can get every sound fix blamed, and no wild one.** README.md spoke of one sound fix, but up to three at each end of the track go with it. Take fixes four hours apart at `61.40,11.00` `61.42,11.00` `61.42,11.04` **`61.41,12.00` `61.42,12.01`** `61.40,11.04` **`61.41,12.02` `61.40,12.01`** `61.41,11.02` `61.40,11.01` `61.41,11.01`. The seven that aren't bold are "Impossible leap", and "Exclude 7 undecided" keeps just the four that are 53 km away. In the middle of a longer track, the one between the pairs is blamed, and the pairs stay in.
2. **A spared fix can double the cleaned range.** This is README.md's open question. In the ticket's rows, end line 6 with `61.4700,11.0400,30`, set a limit of 5, and exclude the undecided. The range is 11.8 km², against 5.9 without line 6. Only the note under the field mentions it. The copy box gives no warning, and the row is copied as kept, with no mark.
3. **Between spaces, the limit can do nothing while the page names its column.** Under `time lat lon HDOP Temp (C)`, or with a last column of notes that's empty, every row is shorter than the heading. A DOP of 20 is then neither marked nor listed as spared.
4. **Four wild fixes in one valley aren't ranked.** Amid a range of a few km², the headline is "This range covers 120.6 km²", with two Fast steps further down the page. If they follow just three sound fixes, those three are blamed.
5. **A repeated time can cost her the good fix.** Add `2026-05-03 12:00,61.4101,11.0200,1.0` to the ticket's rows. It's the repeat, and line 11, which stands for that time, is a High DOP. Both are offered for excluding.
6. **Excluding fixes never makes a silence.** With 18 High DOP fixes in a row excluded, the cleaned track has a gap of 76 hours, and the page says that no long silence was found.
7. **Some text is misread with no warning but the paste box's earliest fix.**
   - `time,POINT_X,POINT_Y` is read with latitude first, which turns 107.7 km² into 220.9.
   - `26-05-02` is read as 26 May 2002.
   - With the offset in its own cell, the hour when the clocks go back gives a false Repeated time.
   - Between spaces, `2026-05-02 04:00 11.0100 3.611`, which lacks its latitude, is a fix 5,637 km away.
   - A last line that's cut short at `61.4100,11.` is kept, 1 km from its real place.
8. **Pasting "Every row" back doesn't restore her work.** She's asked before the decisions are dropped. The next copy then has two `status` columns, which say both excluded and kept of one row.
9. **A reason such as `=1+1` is copied as it is,** so a spreadsheet would run it.

## 2027-01-08, a second review, of commit bf4d653

Three more bugs were found, and are numbered on from those above. The code hasn't changed since that review. Everything below was seen in Chromium, in the site that `stet build` makes.

**Tried:** correcting the columns and the date order, and then editing or lengthening the text; other readings beside the position; odd times and degrees; ticked rows with a search, Undo, and typing into a reason; the clipboard and the downloads; unsaved text beside a second tab; the date line, a pole and the far side of the globe; short windows; and tracks that are dense, wide or half doubtful. Of 500 tracks with uneven gaps and one wild fix, ends included, each blamed just that fix. Some 3,600 random presses and entries in two tabs gave no panic. The tabs differed once, just after a press, and not when that run was repeated. No proved rule failed.

### Bug 3. Between spaces, an "N" is glued to the cell before it, which hides high DOPs and spoils the copy

**Input:** these rows, and a highest DOP of 5.

    time lat lon HDOP mortality
    2026-05-02 00:00 61.4000 11.0000 1.2 N
    2026-05-02 04:00 61.4200 11.0000 2.0 N
    2026-05-02 08:00 61.4800 11.0200 9.5 N
    2026-05-02 12:00 61.4200 11.0400 1.4 N
    2026-05-02 16:00 61.4000 11.0400 1.1 N

**Right:** line 4 is a High DOP that stretches the range from 4.7 to 11.8 km², and a copy has each value under its own heading. That's what `No` for `N` gives. No cell is missing here, so README.md's rule for short rows doesn't apply, as it did in the first review's gap 3.

**Seen:** "This range covers 11.8 km²". The page says "in the column “HDOP”", but nothing is marked or listed as spared, and there's no warning. "Kept only" has `9.5 N` under `HDOP`, and nothing under `mortality`.

Whole rows between spaces go wrong in these ways too:
- A last column of durations such as `0:45` does the same as the `N`.
- Under `time lat lon temp mortality HDOP`, a row that ends in `12 N 9.5` isn't marked, and its DOP is copied under `mortality`.
- With the `N` just after the longitude, no row can be read.
- Under `Date Hour Lat Lon`, rows such as `2026-05-02 00:00 61.4000 11.0000` have "Too few columns". They can be read by choosing "Hour" as the latitude, but the copy then has latitudes under `Hour` and longitudes under `Lat`.

### Bug 4. One short row in the middle of the text can make a wrong guess impossible to correct

**Input:** these rows, which have no heading, and a DOP before the position.

    2026-05-02 00:00,1.2,61.4000,11.0000
    2026-05-02 04:00,2.0,61.4200,11.0000
    2026-05-02 08:00,No fix
    2026-05-02 12:00,1.4,61.4200,11.0400
    2026-05-02 16:00,1.1,61.4000,11.0400

**Right:** she can choose the third and fourth columns, and gets 4.7 km² with no marks. README.md says that she can correct a wrong guess, "as when DOP comes first". With the failed fix moved to the top, she can.

**Seen:** the guess is 1.2° N, 61.4° E, and the lists offer only "2026-05-02 08:00", "No fix" and "(missing)". The fourth column can't be chosen. If she goes on, two sound fixes are Impossible leaps, the range is 86.5 km², and the copy has her DOPs under `latitude`.

The same happens if the middle row is only a time, or has a stray quotation mark. If it's `2026-05-02 08:00,,,`, the columns are all offered, but three have blank names.

### Bug 5. A dense track of an animal that returns to its roost freezes the page for minutes

**Input:** four days of fixes five seconds apart, with the starting limits. The animal rests in one place for 16 hours of each day. This prints the 69,120 rows, which are 2.6 MB:

    import datetime as d
    print("time,lat,lon")
    for s in range(0, 5 * 69120, 5):
        away = max(0, min(s % 86400 - 57600, 86400 - s % 86400))
        print(f"{d.datetime(2026, 5, 1) + d.timedelta(seconds=s)},{61.4 + away * 5e-6:.5f},11.00000")

**Right:** a few seconds. As many rows a minute apart are checked in 4 s. With stillness set to 12 hours, these very rows take half a second for a stop of the slider.

**Seen:** the page is frozen for 40 s after "Check this track", and again at each reload. Moving the top speed by three stops took 112 s. A like track of 60,000 fixes ten seconds apart took 20 s for each change, and one of 100,000 a second apart took 102 s to load. It takes a tag that reports far more often than a lynx's collar does, but nothing in SPEC.md or README.md rules that out.

### More for the owner to decide

These follow from rules that README.md gives, or that no rule covers. The worst is first.

10. **A longer download can cost her both fixes at a repeated time.** Take fixes four hours apart at `61.400,11.000` `61.420,11.000` `61.420,11.040` `61.410,11.050`, and `61.410,11.051` at the same time as the last. Exclude the undecided. Add `61.410,11.080` `61.400,11.090` `61.410,11.100`, and now the other of the two is the repeat. "Exclude 1 undecided" takes that too, and nothing says that its twin is already out.
11. **One fix from the office can swap day and month for the whole track.** Eight daily fixes from `12/01/2026` to `12/08/2026` are read as December. Start the deployment at `2026-12-01`, and add a fix from `02/03/2026`. They're now read as 12 January to 12 August, and "No fix is inside the deployment". The paste box shows the new order, but doesn't say that it changed.
12. **Two animals under the heading `ID` get no warning.** The paste box has one, but not for that heading. With fixes at the same times, half are Repeated times, and excluding those leaves a mix of both animals.
13. **A date with a midnight in it can't be joined to its time.** Under `Date,Time,lat,lon`, rows such as `2026-05-02 00:00:00,04:00,61.42,11.00` are all put at midnight, so all but one a day are repeats. Choosing "Time" as the time of day makes every row unreadable.
14. **Deleting a title above the heading undoes her corrections,** if she hasn't yet checked the track. A latitude and longitude that she had swapped go back, and only the lists and the earliest position show it.
15. **A hemisphere in its own cell is ignored.** `61.4000,S,11.0000,W` is read as north and east, as is a longitude under the heading `Longitude (W)`. The areas are the same, but the map is turned or mirrored.
16. **The top speed refuses `1,5`,** in an English browser, with just "This isn't valid." "Highest DOP", below it, takes a decimal comma.
