# Reviews

## 2027-01-07, at 84deb99
No bug was found.

### What was tried
All of it was on the built program.
- 90 generated files, each with 90 bursts of random keys and some resizes. After each burst, the
  screen and its selection were compared with a model written for this review. The files had many
  ties, passes that touch, overlap, have no length or cross midnight, up to eight antennas, and no
  shift or one from a minute to a day long.
- Odd files: empty, with a byte order mark, CRLF, a lone CR, bad UTF-8, a second header, times at and
  past the limits, every row twice, reached through a link or a named pipe, and replaced while open.
- Names in several scripts, and with tabs, escape codes and invisible characters. 150 searches among
  576 names.
- Wrong shifts and options, the mouse, Ctrl-Z, Ctrl-C, and terminals from one column to 400.
- Three million passes, spread over 800 stations, all of one satellite, and all at one station. They
  opened in 1 to 2.5 s, or 2.2 to 5.3 s with eight antennas at each station. Keys stayed quick.

### For the owner to decide
The program does what README.md, NOTES.md or the ticket says in the first five, but each could
mislead an operator.

1. **Different names can look the same at 80 columns.** With the stations `Goldstone DSS-14` and
   `Goldstone DSS-24`, each with an `Antenna 1`, Compare labels both timelines `Goldston…tenna 1`,
   and Satellites shows both as `Goldstone …/Antenna 1`. In Compare's table, a handover from
   `STARLINK-11072 [DTC]` to `STARLINK-11172 [DTC]` has `STARLIN…2 [DTC]` on both rows. Should a
   name that's cut keep the part that tells it from the others?
2. **A file that's cut short can open with no warning.** If the last row, `Kiruna,TERRA,600,12000`,
   is cut to `Kiruna,TERRA,600,1200`, Kiruna has a false gap from 00:20:00, and any later rows are
   lost. Should a last row with no line break be refused, or pointed out?
3. **An invisible character splits a station in two.** Take `Kiruna,TERRA,0,600`,
   `Kiruna,AQUA,600,1200` and `Kiruna,SMOS,1200,1800`, with a zero-width space (U+200B) after the
   second `Kiruna`. The list has two stations that both read `Kiruna`, and the first has a gap from
   00:10:00 to 00:20:00, while AQUA is visible. Should such a name be refused?
4. **A missed pass that sets after 24:00 counts in no shift.** With `Kiruna,A,85800,87000`,
   `Kiruna,B,86100,86700` and one listed antenna, the whole day has `1 pass missed`. Both
   `--shift 16:00-24:00` and `--shift 00:00-24:00` have `0 passes missed`, though they list B, from
   23:55:00, as not tracked. Should a shift that ends at 24:00 count it?
5. **A row that's there twice is missed twice.** With `Kiruna,A,0,1200` and `Kiruna,B,0,600` twice
   each, as when two exports overlap, one listed antenna has `2 passes missed`, though only B's one
   pass is. Should identical rows count once?
6. **If an option is given twice, the first is dropped with no warning.** No page says so. With
   `--antennas kiruna.csv --antennas troll.csv`, Kiruna is planned with one antenna, whatever its
   list says. `--shift 6-14 --shift 06:00-14:00` opens too. Should a repeat exit with 2?
