# Restore a Maya Date

Turn the interlocking Maya calendar cycles, enter what survives of a damaged date, and see every day
it could have been. If nothing fits, it shows which signs conflict and how one might be misread.

    stet build
    tmp/main

It needs a UTF-8 terminal of 80×24 or more. Press `?` for the keys, and `q` to quit.

## Try it
Press `e`, type `9.10-15.?.?.? 6 etz 11 yax` and press Enter. Two days fit. Press Enter again, and
every strip rolls to the first, 9.12.11.5.18 6 Etz'nab 11 Yax. Now enter
`9.12.11.5.18 6 etz 12 yax`, and the day name and the month day are marked as a conflict, with 11
offered in place of 12. Press `p` for five invented inscriptions to practice on.

| Keys | What they do |
|-|-|
| `d` `w` `t` `k` `b` | Turn forward a day, winal, tun, k'atun or bak'tun. A capital turns back, and ← → turn a day |
| `z` `h` `r` | The same for 260 days, 365 days or a Calendar Round |
| `o` | Return to day zero, 13.0.0.0.0 4 Ajaw 8 Kumk'u |
| `e` | Enter signs. `.`, Space, Tab or → goes to the next, Enter finishes, and Esc drops what was typed for this sign |
| `c` `x` | Copy the day on the strips as the inscription, or clear the inscription |
| `s` | Search the next preset span |
| `[` `]` | Start or end the span at the day on the strips |
| ↑ ↓ Enter | Browse the days that fit, and turn the strips to one |

A sign is a value (`12`), lost (`?`), one of several (`11/13`, `ajaw/imix`) or a range (`10-14`).
The start of a name is enough, with no capital or apostrophe.

## What's proved
These hold for every inscription and span, whenever the search finishes.
- Day zero has the signs of the creation date. From any day to the next, the day number, the day
  name and the Haab each take one step, and the Long Count adds one and carries (src/calendar.stet).
- The list has every day of the span that fits, once and in order, and no other day
  (src/search.stet).
- A conflict is found exactly when nothing fits. No day in the span has all of a conflict's signs,
  and leaving out any one of them lets a day have the rest. Signs that are said never to meet don't
  meet on any day at all (src/conflicts.stet, src/diagnosis.stet).
- The corrections are exactly the changes to one sign that make a day in the span fit.
- The list and the conflicts always belong to the current signs and span, and picking a match sets
  the strips' day to it (src/app.stet).

## What's only tested
Reading what you type, the keys, and everything that's drawn, including the strips, the spelling of
names, the places above the bak'tun and the Gregorian dates. The calendar is compared with dates
from real monuments, and the searches with one that tries every day. An overflow or a bad index
outside the proofs is caught at run time.
