# Restore a Maya Date

Turn the interlocking Maya calendar cycles, enter what survives of a damaged date, and see every day
it could have been. Link up to six dates by Distance Numbers, and each narrows the others. If nothing
fits, it shows which signs conflict and how one might be misread.

    stet build
    tmp/main

It needs a UTF-8 terminal of 80×24 or more. Press `?` for the keys, and `q` to quit.

## Try it
Press `e`, type `9.10-15.?.?.? 6 etz 11 yax` and press Enter. Two days fit. Press Enter again, and
every strip rolls to the first, 9.12.11.5.18 6 Etz'nab 11 Yax. Now enter
`9.12.11.5.18 6 etz 12 yax`, and the day name and the month day are marked as a conflict, with 11
offered in place of 12.

To link dates, press `X` and enter `9.8.9.13.0`. Press `a`, type `+12.?.8` and press Enter. Date 2 has
18 days. Press `E` and enter `5 lamat`, and it has one. Now `v` shows that the Distance Number was
+12.9.8. Press `p` for six invented inscriptions to practice on.

| Keys | What they do |
|-|-|
| `d` `w` `t` `k` `b` | Turn forward a day, winal, tun, k'atun or bak'tun. A capital turns back, and ← → turn a day |
| `z` `h` `r` | The same for 260 days, 365 days or a Calendar Round |
| `o` | Return to day zero, 13.0.0.0.0 4 Ajaw 8 Kumk'u |
| `e` | Enter signs. Tab or → goes to the next, as `.` and Space do before the month. Enter finishes, and Esc drops what was typed for this sign |
| `E` | Enter signs from the day number, for a bare Calendar Round |
| `u` | Count each Puuc-style month day one higher, if that's offered |
| `c` `x` | Copy the day on the strips as the shown date, or clear that date |
| `a` `A` | Add a last date by a Distance Number, or remove the last date |
| `n` | Retype the Distance Number that leads to the shown date |
| `1` to `6` | Show that date |
| `v` | Show the whole text, until Esc |
| `X` `p` | Clear the text to one lost date, or replace it with the next exercise |
| `s` | Search the next preset span |
| `[` `]` | Start or end the span at the day on the strips |
| ↑ ↓ Enter | Browse the days that fit, and turn the strips to one |

A sign is a value (`12`), lost (`?`), one of several (`11/13`, `ajaw/imix`) or a range (`10-14`).
The start of a name is enough, with no capital or apostrophe. A sign that you pass over keeps its
readings, so press `x` before you enter a different date. In the month, Space and `.` are ignored, so
`yax k'in` is Yaxk'in, and only Tab and → go around to the bak'tun.

While the entry is open, you can paste a date. A paste goes no further than the month, and the entry
stays there. The month is the most words, before any dot, that can be read once their spaces are gone, as
in `Yax / Sak` or `Yax K'in`. Whatever follows is left out. Unless that's only spaces and dots, the entry
says so until the next key, on one line that's cut short to fit: "Left out: 29 Aug 683".

A Distance Number is `+` (forward), `-` (back) or `+/-` (either), and then one to five places parted by
dots, k'ins last, as in `+12.?.8/9`. Each place is typed like a sign. Type a place that has broken off as
`?`, since a correction never adds one.

## Puuc-style dates
Some scribes, above all in the Puuc hills, wrote the month day one lower than usual: 9 Ajaw 17 Mol for
9 Ajaw 18 Mol. A date *looks Puuc* when its day name and its month day each have one reading, and the
month day is one lower than one that the day name falls on. With Ajaw that's 2, 7, 12 or 17. A month day
of 19 never looks Puuc.

Press `X` and `E`, and enter `9 ajaw 17 mol`. It's searched just as you typed it, so nothing fits, but
after the conflict comes this line:

    Puuc style? A day fits if month day 17 counts as 18. Press u.

`u` raises that month day by one, whichever date is shown. If several dates of a text look Puuc, they're
offered together, and `u` raises them all:

    Puuc style? A day fits if the month days in dates 1 and 2 each count one higher. Press u.

The line only appears if a day really would fit. So there's none, and `u` does nothing, if another sign
or the span is wrong too. Mend the rest first, or retype the month day yourself.

## What's proved
A *text* is the dates that you've entered, with the Distance Numbers between them. The *span* is the
stretch of days that's searched. A *restoration* gives each date a day in the span that fits its signs,
such that each Distance Number can lead from one day to the next.

The rules below hold for every text and span. A search always ends. It isn't proved free of an overflow
or a bad index, but either would undo that key and say so, rather than give a wrong answer.

**The calendar** (src/calendar.stet). Day zero has the signs of the creation date. From any day to the
next, the day number, the day name and the Haab each take one step, and the Long Count adds one and
carries. How the names are spelled, and the places above the bak'tun, are only tested.

**The matches** (src/restorations.stet, src/search.stet). A date's list has every day that it has in some
restoration of the whole text, once and in order, and no other day.

**The conflicts** (src/conflicts.stet, src/diagnosis.stet), over the signs of all the dates and Distance
Numbers.
- A conflict is found exactly when there's no restoration. Its signs can't all be right in this span,
  but leave out any one, and its other signs can.
- Conflicts that are found together share no sign, and the signs left over have a restoration.
- A conflict counts as "No day ever" exactly when its signs are in one date, and no day in any span has
  them all.
- The corrections are exactly the changes to one sign that allow a restoration.
- Widening the span is offered exactly when the text has no restoration in your span, but has one in
  "Both eras", the widest preset. The day that it names is from such a restoration. Of that date's days
  there that are outside your span, it's the nearest to the span, and the earlier on a tie.

Which conflict or which date is chosen, when there are several to choose from, is only tested.

**Puuc-style dates** (src/puuc.stet, src/diagnosis.stet, src/app.stet).
- The usual count is offered exactly when the text has no restoration in the span, but has one once the
  month day of each date that looks Puuc is raised by one. The offer is for just those dates.
- Taking the offer raises just their month days by one, and the text then has a restoration. No other
  sign changes, and nor do the span, the strips, the exercise or which date is shown. With no offer,
  nothing changes.

**The student's actions** (src/app.stet).
- The lists and the conflicts always belong to the current text and span, whichever date is shown.
- Changing the text or the span, or showing another date, selects the first match, and leaves the
  strips where they are.
- Copying or clearing a date, adding or removing the last, or replacing a Distance Number leaves the rest
  of the text as it was. A text always has one to six dates.
- Starting or ending the span here puts that end on the strips' day, and moves the other end only if
  it would be on the wrong side.
- The exercises come in order, each with its own text and span, and copying a day or clearing a date or
  the text ends the practice.
- Browsing changes only the selection. Picking a match sets the strips' day to it, and neither that
  nor turning changes the list.
- With several dates, the shown one counts as fitting the strips exactly when their day is in its list.
  That the title says so is only tested.

Which key takes which action, including `u` for the Puuc offer, is only tested.

**Entry** (src/entry.stet, src/entry_keys.stet, src/distance_keys.stet).
- When you leave a sign by `.`, Space, Tab, ←, → or Enter, the readings of what you typed become that
  sign's, and the other eight stay as they were. If it can't be read, nothing changes, the sign
  stays open, and it takes no more characters until it's mended.
- No key in an entry changes any sign but the open one, turns the strips or changes the span. Esc
  changes no sign, and Delete marks the open one as lost.
- Typing and pasting never take the entry back or around, or change a sign before the open one. So once
  you're in the month, they change no other sign.
- Nothing that's typed or pasted for a date changes another date or a Distance Number.
- Typing a Distance Number changes nothing until Enter accepts it. It then leads to the date that it was
  typed for, and the rest of the text stays as it was. If it can't be read, it stays open with a reason.
- No sign ever holds a value that it can't have.
- What you type for a sign is read as lost only if it's blank or `?`. That's proved for a date's signs,
  and only tested for a Distance Number's places.

So the proofs say where your typing lands, but not that it's read as you meant. These are only tested:
- What you may type and which values it stands for, including a Distance Number's direction and the
  order of its places.
- How keys and Backspace build up what you type, and which spaces and dots are only padding.
- Which signs of the date a paste fills, where its month ends, and what it says was left out.
- Which Distance Number `a` and `n` open.
- That an open entry gets each key before the shortcuts do.

## What's only tested
The proofs stop at the state, so everything that's drawn is only tested.
- **The screen** is read back after generated keys and compared with the state, in the presets as
  well as in short spans (src/screen.tests). That covers the heading, every row of the strips, the
  title, the readings and their marks, what a paste left out, the count, every row of the list, and the
  words of the conflicts, the Puuc offer and the corrections. For linked dates, the count is checked there
  only in spans of up to 800 days. The help, the hints, the colors and the rolling have only examples,
  and a terminal smaller than 80×24 is only checked to draw without a panic.
- **The whole text** that `v` shows, with its restored Distance Numbers, is compared with a search that
  tries every day (src/view.tests).
- **The keys** are compared with a small model of what each should do (src/view.tests).
- **Spelling.** Names, the places above the bak'tun, Gregorian dates, and readings as they're typed
  and shown have tests of their own, and the calendar is compared with dates from real monuments. The
  ends of the presets and the answers to the exercises are checked by examples.
- **The built program** is run on the longest list and the slowest conflict of a lone date in a preset,
  on a very long paste, and on a conflict and Puuc offers in six dates of the Classic span (test/run.stet).

The searches are also compared with one that tries every day, on short spans.
