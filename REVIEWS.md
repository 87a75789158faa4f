# Reviews

## 2027-01-07, at 84deb99
No bug was found.

### What was tried
All of it was on the built program.
- 90 generated files, each with 90 bursts of random keys and some resizes. After each burst, the
  screen and its selection were compared with a model written for this review. The files had many
  ties, passes that touch, overlap, have no length or cross midnight, up to eight antennas, and no
  shift or one from a minute to a day long.
- Odd files: empty, with a byte order mark, CRLF, a lone CR, bad UTF-8, a second header, times at and
  past the limits, every row twice, reached through a link or a named pipe, and replaced while open.
- Names in several scripts, and with tabs, escape codes and invisible characters. 150 searches among
  576 names.
- Wrong shifts and options, the mouse, Ctrl-Z, Ctrl-C, and terminals from one column to 400.
- Three million passes, spread over 800 stations, all of one satellite, and all at one station. They
  opened in 1 to 2.5 s, or 2.2 to 5.3 s with eight antennas at each station. Keys stayed quick.

### For the owner to decide
The program does what README.md, NOTES.md or the ticket says in the first five, but each could
mislead an operator.

1. **Different names can look the same at 80 columns.** With the stations `Goldstone DSS-14` and
   `Goldstone DSS-24`, each with an `Antenna 1`, Compare labels both timelines `Goldston…tenna 1`,
   and Satellites shows both as `Goldstone …/Antenna 1`. In Compare's table, a handover from
   `STARLINK-11072 [DTC]` to `STARLINK-11172 [DTC]` has `STARLIN…2 [DTC]` on both rows. Should a
   name that's cut keep the part that tells it from the others?
2. **A file that's cut short can open with no warning.** If the last row, `Kiruna,TERRA,600,12000`,
   is cut to `Kiruna,TERRA,600,1200`, Kiruna has a false gap from 00:20:00, and any later rows are
   lost. Should a last row with no line break be refused, or pointed out?
3. **An invisible character splits a station in two.** Take `Kiruna,TERRA,0,600`,
   `Kiruna,AQUA,600,1200` and `Kiruna,SMOS,1200,1800`, with a zero-width space (U+200B) after the
   second `Kiruna`. The list has two stations that both read `Kiruna`, and the first has a gap from
   00:10:00 to 00:20:00, while AQUA is visible. Should such a name be refused?
4. **A missed pass that sets after 24:00 counts in no shift.** With `Kiruna,A,85800,87000`,
   `Kiruna,B,86100,86700` and one listed antenna, the whole day has `1 pass missed`. Both
   `--shift 16:00-24:00` and `--shift 00:00-24:00` have `0 passes missed`, though they list B, from
   23:55:00, as not tracked. Should a shift that ends at 24:00 count it?
5. **A row that's there twice is missed twice.** With `Kiruna,A,0,1200` and `Kiruna,B,0,600` twice
   each, as when two exports overlap, one listed antenna has `2 passes missed`, though only B's one
   pass is. Should identical rows count once?
6. **If an option is given twice, the first is dropped with no warning.** No page says so. With
   `--antennas kiruna.csv --antennas troll.csv`, Kiruna is planned with one antenna, whatever its
   list says. `--shift 6-14 --shift 06:00-14:00` opens too. Should a repeat exit with 2?

## 2027-01-07, a second review, at 334bae9
Two small bugs were found. Neither gives a wrong chain or figure. The six cases above are still open.

### Bugs
1. **A name that's typed from the chain can come out scrambled.** Open examples/passes.csv, type `t`,
   press Home and Tab, and type `troll`.
   - The search should read `troll` and select Troll, since letters search by name (README.md). It
     does so if the earlier search was `k`.
   - It reads `rollt`, and says `Nothing matches.` Under Satellites, `t`, Home, Enter and `terra`
     give `errat`.
2. **A bad shift that's joined by `=` is blamed on the file.** Run
   `tmp/main examples/passes.csv --shift=06:00 14:00`, or end it with `--shift=06:00 - 14:00`.
   - The ticket says that a bad shift exits with 2, and that the message has the word `shift`. It
     does for `--shift 06:00 14:00`, and `--shift=06:00-14:00` is accepted.
   - It exits with 2, but says `handover: too many arguments for FILE: expected 1 (see --help)`.

### What was tried
All of it was on the built program, and was chosen to add to the review above.
- That every screen is as before without `--shift`. This build and that of 7433d11 were given 30
  generated files, with and without antennas, and 240 random keys for each. Their screens, with
  their colors, were the same after every fourth key.
- Options before the file, joined by `=` and after `--`, and about 25 bad shifts. Arguments that
  aren't UTF-8, the two files swapped, piped input and output, and no locale, `TERM` or color.
- Files in UTF-16, ending in NULs or Ctrl-Z, or with a byte order mark before a quote, an empty line
  or a later row. Names such as `gap`, `idle`, `station` and `Kiruna/KI-2`.
- 30 searches with letters such as `ø`, `ł`, `ı` and `đ`, other scripts, and curly quotes. Starting a
  new search from the chain, typing ahead, and 36,000 random keys, bytes, pastes, clicks and drags.
- SIGTERM, SIGHUP, SIGINT and SIGQUIT, which all put the terminal back. A terminal that's closed, one
  with no size, and one of 2000 by 1000.
- Three million passes of 60,000 satellites, with all 6,400 antennas of 800 stations in Compare. It
  opened in about 4 s and used 370 MB. Adding the last station took 84 ms, and moving in Compare
  about 10 to 20 ms a key. Sending all 800 additions at once froze the screen for 39 s.

### For the owner to decide
The program does what README.md, NOTES.md or the ticket says in each of these.

1. **A name in another case puts two antennas on one satellite.** With `Kiruna,TERRA,0,600`,
   `Kiruna,Terra,0,600` and `Kiruna,AQUA,0,500`, as when two exports are joined, KI-1 tracks `TERRA`,
   KI-2 tracks `Terra`, and AQUA is missed. Should names that differ only in case be pointed out?
2. **One row from the next day gives a long gap, and lowers the share.** With `Kiruna,GEO,0,86400`
   and `Kiruna,TERRA,129600,130200`, Kiruna has 66.8% tracked and a gap of 12 hours, though it's
   tracked from midnight to midnight. Perth, with just the GEO row, is listed below it with 100.0%.
   Should a pass that's wholly outside the day stretch it?
3. **A handover just as the shifts change counts in neither.** With `Kiruna,A,49800,50400` and
   `Kiruna,B,50400,51000`, the day has `1 handover`, at 14:00:00. Both `06:00-14:00` and
   `14:00-22:00` have `0 handovers`, so neither operator is shown it. Should the later shift count it?
