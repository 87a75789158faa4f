# Notes

## Open questions
None.

## Rules that must always hold
1. My antenna is never sent to a satellite that it can't see, at a switch or later in the link.
2. At every switch I get the satellite that stays visible longest, of those that no other antenna at
   my station is tracking.
3. If several of those set at the same second, I get the one whose name sorts first.
4. I'm never told there's a gap while a satellite is visible, and every other moment is a gap, on
   every antenna.
5. Each antenna's chain accounts for every second of its station's day, once and in order, and that
   includes every second at which it can see a satellite, also beyond midnight. With a shift, I'm
   shown each of the shift's seconds of that chain, once and in order.
6. A pass is only ever used and shown for its own station and its own satellite.
7. I never plan from part of a file. Every line after the header, unless it's empty, becomes one
   pass or one antenna, or the file is refused and I'm told the first bad line.
8. Another station's passes and antennas never change my station's chains or its figures.
9. Two antennas at one station never track the same satellite at once, and none is idle while a
   visible satellite goes untracked there.
10. A station with one antenna has the same chain whether or not it's listed, and is never idle.
11. No share, gap or tracked time counts a second outside my shift.
12. Without `--shift`, I'm shown each station's whole day, and every pass.
13. The screens never open with an option that I gave left unused.
14. However I divide 00:00-24:00 into shifts, their handovers and their missed passes add up to those
    of `--shift 00:00-24:00`, at every station.
15. A new search holds exactly what I typed.

## Other rules
- There's a switch only when the tracked satellite sets, or a gap or an idle stretch ends. The
  antenna doesn't leave a visible satellite for one that has just risen and will set later.
- A satellite is visible from its rise up to its set, but not in the second at which it sets. So one
  that sets at 100 hands over to one that rises at 100 with no gap.
- If two passes of one satellite over one station overlap or touch, it sets at the end of the later
  one.
- Names sort by Unicode code point, so `SAT-10` comes before `SAT-2`, and `Zeta` before `alpha`. The
  lists on the screen use the same order as the tie-break.
- A station's day runs from 00:00:00 to 24:00:00, stretched just far enough to take in its own
  passes, even those with no length. Such times are shown as `-00:01:00` or `24:05:00`. Its chains,
  its figures and its timelines under Stations are for that day, unless there's a shift.
- A shift changes what's shown, and not what's planned. So a link that's under way as the shift
  starts keeps its satellite, even if another that's visible then stays longer.
- Each of a shift's times has two digits, a colon and two digits, so `6:00-14:00` is refused.
- If a shift is bad, the message is about that, and not about an unknown option or the number of
  files, since those may be the rest of the shift, as in `--shift=06:00 14:00`.
- `--shift 00:00-24:00` is a shift like any other, so it leaves out what's beyond either midnight.
- The timelines of a shift are marked at round times, at most a quarter of the shift apart. If there
  are more columns than seconds, a second fills several.
- The last row needs no line break. So a file that was cut short opens if its last row still reads as
  a pass, as when `600,12000` is cut to `600,1200`.
- A line that isn't UTF-8 is bad, even in a column that's ignored.
- A file's own headings may be in any case, and each has to be there once. Others may repeat.
- The passes are read before the list of antennas, so if both are bad, the message is about the
  passes. Any message about the list starts with `antennas`, even if it can't be read at all.
- A listed station names its antennas and counts its missed passes even if it has just one antenna.
- Missed passes are counted as the file gives them, so a row that's there twice counts twice.
- A rise or set below -86400 or above 172800 makes its line bad. The message names the column, gives
  the limits, and says that times are seconds from the midnight that starts the day.
- A pass that sets as it rises is accepted and listed, but is never visible. It has no second in any
  shift, so it isn't listed with one. One that sets before it rises is a bad row.
- Spaces around a name are dropped. The search ignores case and accents, and takes `ß` for `ss`.
- In a name that doesn't fit, `…` takes the place of the middle, and a tab is shown as one space. The
  search marks the matching letters that are still shown.
- The search lists the name that was typed in full first, then those that have the typed text in one
  piece, and then those that only have its letters, with its words in any order.
- A new search selects its best match, even if the last search had the same text and another row was
  selected. Undo doesn't go back to the last search.
- A station with no row in the file isn't listed. A file with only a header opens with empty lists.
- A handover is a switch straight from one satellite to another, on one antenna. The share of the day
  that's tracked is rounded down, so 100.0% means that there's no gap, and for an antenna, no idle
  time either.
- Under Stations, the antenna that's shown is kept for as long as its station stays selected, even
  while you type or look at another screen. The key hints offer Ctrl-N if there's another antenna.
- The selected time is kept from one station or screen to the next. If it's before or after a
  station's chain, the first or last link is selected. Until a time is chosen, it's the first.
- Compare's timelines share one scale, which is the shift, or else just takes in the compared
  stations' days. If the selected time is off that scale, the pointer and the time beside it show the
  nearest second that's on it. Where a station's chain doesn't reach, its timeline and its column are
  blank.
- A satellite's passes are listed as the file gives them, even if they overlap, in the order in which
  they rise. Each says how much of it the station tracks, and is dimmed if that's none.
- A pass that's only tracked after the shift names no antenna, and Enter on it opens the first
  antenna's chain, like any that isn't tracked. It isn't missed, in that shift or any other.
- Compare has a row for each time at which any of its antennas switches, and dims a link that carries
  on. Antennas that don't fit are on further pages, which follow the selected antenna and may divide
  a station. Nothing is saved on quitting.
- When the selected station is taken out of Compare, the antenna after its own is selected, or else
  the last.
- `Kiruna/KI-2` is cut as one name. Under Stations, an antenna's name gives way to its figures, down
  to eight columns.
- In a terminal of 12 rows or more, Compare's table has room for at least three rows. The timelines
  give way and scroll, from six at a time down to one.
- The exit code is 0 after Ctrl-Q, 130 after Ctrl-C, 1 if a file or the terminal can't be used, and
  2 for a wrong command line.
