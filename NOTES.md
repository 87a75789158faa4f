# Notes

## Open questions
- **What does the file look like, and where do its seconds count from?** SPEC.md doesn't say. It's
  read as CSV, with seconds from the midnight that starts the planned day. Unix times would have to
  be converted first.
- **How do names sort?** By Unicode code point, so `SAT-10` comes before `SAT-2`, and `Zeta` before
  `alpha`. The lists on the screen use the same order as the tie-break.
- **When is there a switch?** Only when the tracked satellite sets, or a gap ends. The antenna
  doesn't leave a visible satellite for one that has just risen and will set later.
- **Is a satellite visible in the second at which it sets?** No. It's visible from its rise up to its
  set, so one that sets at 100 hands over to one that rises at 100 with no gap.
- **What if two passes of one satellite over one station overlap or touch?** The satellite never
  goes out of sight between them, so it sets at the end of the later one.

## Rules that must always hold
1. My antenna is never sent to a satellite that it can't see, at a switch or later in the link.
2. At every switch I get the satellite that stays visible longest.
3. If several set at the same second, I get the one whose name sorts first.
4. I'm never told there's a gap while a satellite is visible, and every other moment is a gap.
5. The chain accounts for every second of the day, once and in order.
6. A pass is only ever used and shown for its own station and its own satellite.
7. I never plan from part of a file: one bad row refuses all of it, and I'm told which line.
