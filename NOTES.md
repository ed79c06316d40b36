# Notes

## Open questions about the spec
- **How are bak'tuns numbered away from day zero?** The spec gives only 13.0.0.0.0. The program
  follows the inscriptions of Palenque. The bak'tun that opens at creation is 13, and the next is 1.
  Going back, they run 12, 11 … 1, 13, 12. Going forward, the 13 of 2012 is followed by 14 to 19,
  and then by 1.0.0.0.0.0. So a bak'tun read as 0 fits nothing until that sixth place appears.
- **Which signs "conflict"?** Often several sets of signs do. The program shows sets from which no
  sign can be spared, and apart from that, each sign whose misreading alone would explain it all.
- **Should a gap in a date mean "lost"?** Entering `9..11` over an older inscription keeps the old
  k'atun, and a short date keeps the old signs after it. That suits mending one sign, but a student
  who means a new date gets too few days.
- **Should there be an undo?** `x`, `c` and `p` replace the signs at once, and `s` and `p` replace a
  span that the student made. Neither can be got back.
- **Should a sixth place be refused?** The program shows `1.0.0.0.0.8`, but entered, that's a Long Count
  of five places and the day number 8.
- **Should the strips shrink during an entry?** At 80×24, long readings can leave no row for the matches
  or the conflict's words until the entry is closed. The count and the marks stay in sight.

## Rules that must always hold
1. Day zero is 13.0.0.0.0 4 Ajaw 8 Kumk'u, and from any day to the next, every cycle takes one step.
2. Every day in my span that fits my signs is in the list, once, and in order.
3. No day is in the list that's outside my span, or that goes against a sign I entered.
4. When nothing fits, I'm shown signs that really do conflict, and no bystander among them.
5. A correction that I'm offered really makes a day fit, and no one-sign correction is left out.
6. Picking a match turns every strip to that day.
7. What I see was worked out from the signs and the span that I have now.
8. A reading lands in the sign that I typed it for, and the other eight stay as they were.

## Other rules
- Names are in the modern Yucatec spelling. A month's days run from 0, its seating, to 19, or to 4 in
  Wayeb.
- The strips turn without end, and a span can be any length. A search takes time in proportion to its
  span, and the screen waits for it. A preset takes about a second at most. 1,000 bak'tuns take a second
  or two, or up to half a minute if most signs have wide ranges, and each sign entered is a new search.
- Only the five usual places of the Long Count can be entered. Higher ones are shown, and match anything.
- A span includes both its ends. It starts as day zero to 13.0.0.0.0 in 2012. Setting one end past the
  other moves both to that day.
- Gregorian dates use the GMT correlation of 584,283, carry the Gregorian rules back before 1582, and
  have no year 0.
- A value that a sign can never have, such as winal 18, is refused as it's entered. Values that can't
  go together, such as 9 Wayeb, are accepted and shown as a conflict.
- After a sign is refused, typing and pasting are ignored until Backspace, Delete or Esc is pressed.
- Spaces that follow a `.`, or the space that ended a typed sign, skip nothing, so `9. 12` is two signs.
- Keys go around from the month to the bak'tun. A paste starts at the open sign, and whatever follows
  its month is left out. Spaces beside its dots don't count.
- A range doesn't wrap around, so its earlier end comes first. A whole name wins over a longer one
  that it begins, so `yax` is Yax.
- Conflicts that are shown together share no sign, and a day in the span fits the signs left over.
  More than one needn't mean more than one slip, since a span that's too narrow can cause several.
- A conflict says "No day ever" if no span could reconcile its signs, and otherwise "No day in this span".
- A long diagnosis scrolls, and a new one always opens at its first conflict.
- When nothing in the span fits, but a day of the "Both eras" preset does, one such day is named.
- Changing the signs or the span selects the first match, and leaves the strips where they are. An
  exercise sets its own span.
- Nothing is saved between runs.
