# Notes

## Open questions
None.

## Rules that must always hold
1. My antenna is never sent to a satellite that it can't see, at a switch or later in the link.
2. At every switch I get the satellite that stays visible longest, of those that no other antenna at
   my station is tracking. If several set at the same second, I get the one whose name sorts first.
3. I'm never told there's a gap while a satellite is visible, and every other moment is a gap, on
   every antenna.
4. Each antenna's chain accounts for every second of its station's day, once and in order, and that
   includes every second at which it can see a satellite, also beyond midnight. Without `--shift`,
   I'm shown all of it, and every pass. With a shift, I'm shown each of the shift's seconds, once
   and in order, and no share, gap or tracked time counts a second outside it.
5. A pass is only ever used and shown for its own station and its own satellite, and another
   station's passes and antennas never change my station's chains or its figures.
6. I never plan from part of a file. Every line after the header, unless it's empty, becomes one
   pass or one antenna, or the file is refused and I'm told the first bad line.
7. Two antennas at one station never track the same satellite at once, and none is idle while a
   visible satellite goes untracked there. A station's only antenna is never idle, and has the same
   chain whether or not it's listed.
8. The screens never open with an option that I gave left unused.
9. However I divide 00:00-24:00 into shifts, their handovers and their missed passes add up to those
   of `--shift 00:00-24:00`, at every station.
10. A new search holds exactly what I typed.

## Other rules

### The command line and the files
- The exit code is 0 after Ctrl-Q, 130 after Ctrl-C, 1 if a file or the terminal can't be used, and
  2 for a wrong command line.
- If a shift is bad, the message is about that, and not about an unknown option or the number of
  files, since those may be the rest of the shift, as in `--shift=06:00 14:00`.
- The passes are read before the list of antennas, so if both are bad, the message is about the
  passes. Any message about the list starts with `antennas`, even if it can't be read at all.
- The last row needs no line break. So a file that was cut short opens if its last row still reads as
  a pass, as when `600,12000` is cut to `600,1200`.
- A line that isn't UTF-8 is bad, even in a column that's ignored.
- A file's own headings may be in any case, and each has to be there once. Others may repeat.
- Spaces around a name are dropped.
- The message about a time that's out of range names the column, gives the limits, and says that
  times are seconds from the midnight that starts the day.
- A pass that sets before it rises is a bad row. One that sets as it rises is accepted, but is never
  visible. It has no second in any shift, so it's only listed when there's none.
- A station with no row in the file isn't shown. A file with only a header opens with empty lists.

### Chains and figures
- A satellite is visible from its rise up to its set, but not in the second at which it sets. So one
  that sets at 100 hands over to one that rises at 100 with no gap.
- If two passes of one satellite over one station overlap or touch, it sets at the end of the later
  one.
- Names sort by Unicode code point, so `SAT-10` comes before `SAT-2`, and `Zeta` before `alpha`. The
  lists on the screen use the same order as the tie-break.
- Any of a station's passes stretches its day, even one that has no length or is wholly beyond
  midnight. Such times are shown as `-00:01:00` or `24:05:00`.
- A listed station names its antennas and counts its missed passes even if it has just one antenna.
- Passes are listed and counted as the file gives them, even if they overlap. So a missed pass whose
  row is there twice counts twice.
- A pass that's only tracked after the shift names no antenna, and Enter on it opens the first
  antenna's chain, like any that isn't tracked. It isn't missed, in that shift or any other.

### The search
- The search ignores case and accents, and takes `ß` for `ss`.
- It lists the name that was typed in full first, then those that have the typed text in one piece,
  and then those that only have its letters, with its words in any order.
- A new search selects its best match, even if the last search had the same text and another row was
  selected. Undo doesn't go back to the last search.

### The screens
- In a name that doesn't fit, a tab is shown as one space, and the search marks the matching letters
  that are still shown. `Kiruna/KI-2` is cut as one name. Under Stations, an antenna's name gives way
  to its figures, down to eight columns.
- The selected time is kept from one station or screen to the next. If it's before or after a
  station's chain, the first or last link is selected. Until a time is chosen, it's the first.
- Under Stations, the antenna that's shown is kept for as long as its station stays selected, even
  while you type or look at another screen. The key hints offer Ctrl-N if there's another antenna.
- Under Satellites, each pass says how much of it the station tracks, and is dimmed if that's none.
- The timelines of a shift are marked at round times, at most a quarter of the shift apart. If there
  are more columns than seconds, a second fills several.
- Compare's timelines share one scale, which is the shift, or else just takes in the compared
  stations' days. If the selected time is off that scale, the pointer and the time beside it show the
  nearest second that's on it.
- Compare's table dims a link that carries on, and is blank where a chain doesn't reach. Antennas
  that don't fit are on further pages, which may divide a station.
- When the selected station is taken out of Compare, the antenna after its own is selected, or else
  the last.
- In a terminal of 12 rows or more, Compare's table has room for at least three rows. The timelines
  give way and scroll, from six at a time down to one.
- Nothing is saved on quitting.
