# Reviews

## 2027-01-08, of commit 6908100

Two bugs were found, both in how a heading is read. Everything below was seen in Chromium, in the site that `stet build` makes.

**Tried:** some 30 odd headings, separators and DOP cells; offsets, and years from 0 to 9999; files with a BOM or CRLF; the same download twice, two joined, one cut short, and the page's own copy pasted back; odd entries in the limits and the deployment, with a reload after each; two tabs; full storage; Undo; a phone's width. About 1,400 random tracks were checked for who takes the blame, and 479 of those against a separate model of repeats, Fast steps, DOP marks and areas. No proved rule failed. 60,000 fixes load in 4 s, and each decision then takes about half a second.

"The ticket's rows" are these. With a highest DOP of 5, lines 4 and 11 are High DOP, and three doubtful fixes stretch the range from 5.9 to 107.7 km².

    time,lat,lon,HDOP
    2026-05-02 00:00,61.4000,11.0000,1.2
    2026-05-02 04:00,61.4200,11.0000,5.0
    2026-05-02 08:00,61.4800,11.0200,9.5
    2026-05-02 12:00,61.4200,11.0400,
    2026-05-02 16:00,61.4150,11.0400,2.0
    2026-05-02 20:00,61.4100,11.4000,14.0
    2026-05-03 00:00,61.4000,11.0400,n/a
    2026-05-03 04:00,61.3900,11.0200,1.8
    2026-05-03 08:00,,,25.0
    2026-05-03 12:00,61.4100,11.0200,7.1

### Bug 1. Adding a second download with other columns silently turns off the first one's DOPs

**Input:** a highest DOP of 5, and the ticket's rows followed by these two lines.

    time,lat,lon,temp,HDOP
    2026-05-03 16:00,61.4100,11.0300,12.0,1.1

**Right:** lines 4 and 11 are still High DOP, since they're over the limit under their own heading, and no rule spares them. Failing that, she's told that the text has two different headings. Either way, a copy doesn't put her values under another column's name.

**Seen:** only line 7 is marked, and the headline is "1 doubtful fix stretches this range from 13.0 to 107.7 km²". The page still says "in the column “HDOP”", and lists no spared fix. The copies are headed by line 12, with the first download's HDOP values under `temp` and nothing under `HDOP`. The only sign is that line 1 is unreadable, for "No readable date and time."

It goes wrong the other way too. After 60 rows under `time,lat,lon,HDOP,temp`, add the heading `time,lat,lon,temp,HDOP` and rows that end in `12,1.1` and `3,20`. The fix with a DOP of 1.1 is marked "High DOP: the collar reported 12", and the one with 20 isn't marked. The ticket says that a fix at or under the limit is never marked.

### Bug 2. The page says that there's no DOP column when the heading has one

**Input:** a highest DOP of 5, and the ticket's rows under the heading `Zeit,Breite (WGS84),Länge (WGS84),HDOP`.

**Right:** the same marks as under `Zeit,Breite,Länge,HDOP`, which works. The ticket and README.md take the first column whose heading ends in "dop", and README.md says that her columns keep their names in a copy.

**Seen:** every fix is read, but the page says "There’s no DOP column, since no heading ends in “dop”." The field is gone, lines 4 and 11 aren't marked, and nothing in the paste box can correct it. Her heading is an unreadable row, and "Kept only" is headed `timestamp,latitude,longitude,column_4`.

The same happens:
- with `time,GPSLat,GPSLon,HDOP,Act1`, and a fifth cell in each row.
- with `Zeit;Breite;Länge;HDOP`, if a blank line or a title comes before it, or if each row below it ends in a semicolon.

The page gives the same false sentence if `time,lat,lon,HDOP` is followed by a no-break space, though then her heading is kept.

### For the owner to decide

These follow from rules or gaps that README.md names, or that no rule covers. Each could hurt a user, and the worst is first.

1. **Two wild pairs can get every sound fix blamed, and no wild one.** README.md spoke of one sound fix, but up to three at each end of the track go with it. Take fixes four hours apart at `61.40,11.00` `61.42,11.00` `61.42,11.04` **`61.41,12.00` `61.42,12.01`** `61.40,11.04` **`61.41,12.02` `61.40,12.01`** `61.41,11.02` `61.40,11.01` `61.41,11.01`. The seven that aren't bold are "Impossible leap", and "Exclude 7 undecided" keeps just the four that are 53 km away. In the middle of a longer track, the one between the pairs is blamed, and the pairs stay in.
2. **A spared fix can double the cleaned range.** This is README.md's open question. In the ticket's rows, end line 6 with `61.4700,11.0400,30`, set a limit of 5, and exclude the undecided. The range is 11.8 km², against 5.9 without line 6. Only the note under the field mentions it. The copy box gives no warning, and the row is copied as kept, with no mark.
3. **Between spaces, the limit can do nothing while the page names its column.** Under `time lat lon HDOP Temp (C)`, or with a last column of notes that's empty, every row is shorter than the heading. A DOP of 20 is then neither marked nor listed as spared.
4. **Four wild fixes in one valley aren't ranked.** Amid a range of a few km², the headline is "This range covers 120.6 km²", with two Fast steps further down the page. If they follow just three sound fixes, those three are blamed.
5. **A repeated time can cost her the good fix.** Add `2026-05-03 12:00,61.4101,11.0200,1.0` to the ticket's rows. It's the repeat, and line 11, which stands for that time, is a High DOP. Both are offered for excluding.
6. **Excluding fixes never makes a silence.** With 18 High DOP fixes in a row excluded, the cleaned track has a gap of 76 hours, and the page says that no long silence was found.
7. **Some text is misread with no warning but the paste box's earliest fix.**
   - `time,POINT_X,POINT_Y` is read with latitude first, which turns 107.7 km² into 220.9.
   - `26-05-02` is read as 26 May 2002.
   - With the offset in its own cell, the hour when the clocks go back gives a false Repeated time.
   - Between spaces, `2026-05-02 04:00 11.0100 3.611`, which lacks its latitude, is a fix 5,637 km away.
   - A last line that's cut short at `61.4100,11.` is kept, 1 km from its real place.
8. **Pasting "Every row" back doesn't restore her work.** She's asked before the decisions are dropped. The next copy then has two `status` columns, which say both excluded and kept of one row.
9. **A reason such as `=1+1` is copied as it is,** so a spreadsheet would run it.
