# Station Handover Browser

Type part of a ground station's name to see its handover chain: which satellite its antenna tracks
through the day, and the gaps when none is visible. Each switch goes to the satellite that stays
visible longest, and a tie to the name that sorts first. You can also compare stations side by side,
and look up a satellite's passes.

    stet build
    tmp/main examples/passes.csv

The example's passes are made up.

## The file
It's CSV in UTF-8, with these four columns, in any order. Other columns are ignored.

    station,satellite,rise,set
    Kiruna,TERRA,600,1200
    Kiruna,AQUA,1000,1500

Times are whole seconds from the midnight that starts the day. A bad row stops the program, with its
line number. A file of three million passes opens in about two seconds.

## Keys
| Where | Key | What it does |
|-|-|-|
| Everywhere | ← → | Go between Stations, Satellites and Compare |
| | ↑ ↓, Page Up, Page Down | Choose a row |
| | Tab | Go to the other panel |
| | Ctrl-Q | Quit |
| Stations, Satellites | Letters | Search by name |
| | Esc | Go back to the search, or clear it |
| The list of stations | Enter | Add the station to Compare, or take it out |
| A chain | Enter | Show that satellite's passes |
| A satellite's passes | Enter | Show that station's chain |
| Compare | Enter | Show the selected station's chain |
| | Delete, Backspace | Take the selected station out |

In a timeline, `█` is tracked throughout, `·` is all gap, and a lower bar is partly tracked.

## What's proved
For any passes, in any order, a chain that's built for a station is right for all of that station's
passes, and uses no others:
- Each link's satellite is visible from the switch to the end of the link.
- No satellite that's visible at the switch stays visible longer, and of those that stay as long,
  the chosen one's name sorts first.
- Nothing is visible during a gap, and one gap never follows another.
- The links cover the day, and all of every pass, in order, with no hole or overlap.

It's also proved that every pass refers to a station and a satellite that exist.

Reading the file and matching its names to stations and satellites are only tested. So are the
search, the coverage figures, a satellite's list of passes, the comparison and all that's drawn.
Overflow and indexes are checked at run time wherever the compiler can't rule out a mistake.

## The code
| In src/ | What it has |
|-|-|
| pass_file, catalog, times | Reading the file into stations, satellites and passes |
| visibility, chain | The handover rules and their proofs |
| plan, coverage | Every station's chain, and its measurements |
| app, picker, comparison | What the operator has chosen |
| view, station_view, satellite_view, compare_view, timeline, widgets | The screens and their keys |
