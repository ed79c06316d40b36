# Restore a Maya Date

Turn the interlocking Maya calendar cycles, enter what survives of a damaged date, and see every day
it could have been. If nothing fits, it shows which signs conflict and how one might be misread.

    stet build
    tmp/main

It needs a UTF-8 terminal of 80×24 or more. Press `?` for the keys, and `q` to quit.

## Try it
Press `e`, type `9.10-15.?.?.? 6 etz 11 yax` and press Enter. Two days fit. Press Enter again, and
every strip rolls to the first, 9.12.11.5.18 6 Etz'nab 11 Yax. Now enter
`9.12.11.5.18 6 etz 12 yax`, and the day name and the month day are marked as a conflict, with 11
offered in place of 12. Press `p` for five invented inscriptions to practice on.

| Keys | What they do |
|-|-|
| `d` `w` `t` `k` `b` | Turn forward a day, winal, tun, k'atun or bak'tun. A capital turns back, and ← → turn a day |
| `z` `h` `r` | The same for 260 days, 365 days or a Calendar Round |
| `o` | Return to day zero, 13.0.0.0.0 4 Ajaw 8 Kumk'u |
| `e` | Enter signs. `.`, Space, Tab or → goes to the next, Enter finishes, and Esc drops what was typed for this sign |
| `c` `x` | Copy the day on the strips as the inscription, or clear the inscription |
| `s` | Search the next preset span |
| `[` `]` | Start or end the span at the day on the strips |
| ↑ ↓ Enter | Browse the days that fit, and turn the strips to one |

A sign is a value (`12`), lost (`?`), one of several (`11/13`, `ajaw/imix`) or a range (`10-14`).
The start of a name is enough, with no capital or apostrophe. A sign that you pass over keeps its
readings, so press `x` before you enter a different date. While the entry is open, you can paste one.

## What's proved
These hold for every inscription and span. A search always ends, but it isn't proved to end without
an overflow or a bad index. Those are caught at run time, and the proofs are about the calls that return.

**The calendar** (src/calendar.stet). Day zero has the signs of the creation date. From any day to the
next, the day number, the day name and the Haab each take one step, and the Long Count adds one and
carries. The proof knows a name only by its position, and stops at the bak'tun.

**The matches** (src/search.stet). The list has every day of the span that fits, once and in order,
and no other day.

**The conflicts** (src/conflicts.stet, src/diagnosis.stet).
- A conflict is found exactly when nothing fits. No day in the span has all of a conflict's signs,
  and leaving out any one of them lets a day have the rest.
- Conflicts that are found together share no sign, and a day in the span fits the signs left over.
- A conflict's signs are said never to meet exactly when no day at all has them.
- The corrections are exactly the changes to one sign that make a day in the span fit.
- When nothing in the span fits, a day of "Both eras" that does fit is named whenever there is one.

Which conflict is chosen, when there are several to choose from, is only tested.

**The student's actions** (src/app.stet).
- The list and the conflicts always belong to the current signs and span.
- Changing the signs or the span selects the first match, and leaves the strips where they are.
- Starting or ending the span here puts that end on the strips' day, and moves the other end only if
  it would be on the wrong side.
- The exercises come in order, each with its own signs and span, and copying or clearing the
  inscription ends the practice.
- Browsing changes only the selection. Picking a match sets the strips' day to it, and neither that
  nor turning changes the list.

Which key takes which of these actions is only tested.

**Entry** (src/entry.stet, src/inscription_view.stet).
- When you leave a sign by `.`, Space, Tab, ←, → or Enter, the readings of what you typed become that
  sign's, and the other eight stay as they were. If it can't be read, nothing changes, the sign
  stays open, and it takes no more characters until it's mended.
- No key in an entry changes any sign but the open one, turns the strips or changes the span. Esc
  changes no sign, and Delete marks the open one as lost.
- No sign ever holds a value that it can't have, and text is read as lost only if it's blank or `?`.

These are only tested: that the entry gets each key before the shortcuts do, gathering keys into text,
which spaces skip nothing, Backspace, which texts can be read and what values they stand for, and
where the signs of a paste land.

## What's only tested
The proofs stop at the state, so everything that's drawn is only tested.
- **The screen** is read back after generated keys and compared with the state, in the presets as
  well as in short spans (src/screen.tests). That covers the heading, every row of the strips, the
  readings and their marks, the count, every row of the list, and the words of the conflicts and
  corrections. The help, the hints, the colors and the rolling have only examples, and a terminal
  smaller than 80×24 is only checked to draw without a panic.
- **The keys** are compared with a small model of what each should do (src/view.tests).
- **Spelling.** Names, the places above the bak'tun, Gregorian dates, and readings as they're typed
  and shown have tests of their own, and the calendar is compared with dates from real monuments. The
  ends of the presets and the answers to the exercises are checked by examples.
- **The built program** is run on the longest list and the slowest conflict of a preset (test/run.stet).

The searches are also compared with one that tries every day, on short spans.
