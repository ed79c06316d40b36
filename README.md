# Restore a Maya Date

This terminal program helps a student of Maya writing to read a damaged date. You enter the signs that
survive, and it lists every day that the date could have been. If nothing fits, it shows which signs
conflict and how one might have been misread. The calendar's cycles fill the top of the screen as rolling
strips, which you can turn to any day.

## Maya dates in brief
A full date, such as 9.12.11.5.18 6 Etz'nab 11 Yax, has nine *signs*, in two parts.

- The *Long Count*, 9.12.11.5.18, counts the days since creation in five places. From the right, they're
  k'ins (days), winals of 20 days, tuns of 360 days, k'atuns of 20 tuns and bak'tuns of 400 tuns. The day
  of creation, in 3114 BCE, is written 13.0.0.0.0 and counts as day zero.
- The *Calendar Round*, 6 Etz'nab 11 Yax, gives a day number and a day name from the 260-day Tzolk'in,
  and then a month day and a month from the 365-day Haab. The same four come back about every 52 years.

An inscription often links its dates by a *Distance Number*, which is the time from one to the next,
written in the Long Count's places. So +12.9.8 means 12 tuns, 9 winals and 8 days later. Here, a *text* is
one to six dates with the Distance Numbers between them.

## Restore a date
You need a UTF-8 terminal of 80×24 or more. Build the program, and run it:

    stet build
    tmp/main

1. Press `e`, type `9.10-15.?.?.? 6 etz 11 yax` and press Enter. That says that the k'atun is from 10 to
   15, and that the next three places are lost. Two days fit.
2. Press Enter again, and every strip rolls to the first of them, 9.12.11.5.18 6 Etz'nab 11 Yax.
3. To see a misreading, press `e`, type `9.12.11.5.18 6 etz 12 yax` and press Enter. The day name and the
   month day are marked as a conflict, and 11 is offered in place of 12.

Press `p` for six invented inscriptions to practice on, `?` for the keys, and `q` to quit.

A sign is a value (`12`), lost (`?`), one of several (`11/13`, `ajaw/imix`) or a range (`10-14`). The start
of a name is enough, with no capital or apostrophe. A sign that you pass over keeps its readings, so press
`x` before you enter a different date.

## Choose a span
The *span* is the stretch of days that's searched. The program opens in Creation to 2012, and `s` goes
through these four presets. To make a span of your own, turn the strips and press `[` or `]`.

| Preset | First day | Last day |
|-|-|-|
| Creation to 2012 | 13.0.0.0.0 (3114 BCE) | 13.0.0.0.0 (2012 CE) |
| Classic | 8.12.0.0.0 (278 CE) | 10.4.0.0.0 (909 CE) |
| Late Classic | 9.8.0.0.0 (593 CE) | 10.4.0.0.0 (909 CE) |
| Both eras | 13.0.0.0.0 (8239 BCE) | 19.19.19.17.19 (4772 CE) |

## Link dates
Each date of a text narrows the others.

1. Press `X` to clear the text. Press `e`, type `9.8.9.13.0` and press Enter.
2. Press `a`, type `+12.?.8` and press Enter. That adds date 2, and 18 days fit it.
3. Press `E`, type `5 lamat` and press Enter, and just one fits.
4. Press `v` to see that the Distance Number was +12.9.8, and then Esc.

A Distance Number is `+` (forward), `-` (back) or `+/-` (either), and then one to five places parted by
dots, k'ins last. Each place is typed like a sign. Type a place that has broken off as `?`, since a
correction never adds one.

## Puuc-style dates
Some scribes, above all in the Puuc hills, wrote the month day one lower than usual: 9 Ajaw 17 Mol for
9 Ajaw 18 Mol. A date *looks Puuc* when its day name and its month day each have one reading, and the
month day is one lower than one that the day name falls on. With Ajaw that's 2, 7, 12 or 17. A month day
of 19 never looks Puuc.

Press `X` and `E`, type `9 ajaw 17 mol` and press Enter. Nothing fits, but this line follows the conflict:

    Puuc style? A day fits if month day 17 counts as 18. Press u.

`u` raises that month day by one, whichever date is shown. If several dates look Puuc, they're offered
together, and `u` raises them all. There's no line, and `u` does nothing, if another sign or the span is
wrong too. Mend the rest first, or retype the month day yourself.

## The keys
| Keys | What they do |
|-|-|
| `d` `w` `t` `k` `b` | Turn forward a day, winal, tun, k'atun or bak'tun. A capital turns back, and ← → turn a day |
| `z` `h` `r` | The same for 260 days, 365 days or a Calendar Round |
| `o` | Return to day zero, 13.0.0.0.0 4 Ajaw 8 Kumk'u |
| `e` | Enter signs. Tab or → goes to the next, as `.` and Space do before the month. Delete marks a sign as lost, Enter finishes, and Esc drops what was typed for this sign |
| `E` | Enter signs from the day number, for a bare Calendar Round |
| `u` | Count each Puuc-style month day one higher, if that's offered |
| `c` `x` | Copy the day on the strips as the shown date, or clear that date |
| `a` `A` | Add a last date by a Distance Number, or remove the last date |
| `n` | Retype the Distance Number that leads to the shown date |
| `1` to `6` | Show that date |
| `v` | Show the whole text, until Esc |
| `X` `p` | Clear the text to one lost date, or replace it with the next exercise |
| `s` | Search the next preset span |
| `[` `]` | Start or end the span at the day on the strips |
| ↑ ↓ Enter | Browse the days that fit, and turn the strips to one |

Backspace mends what you're typing, but it isn't taken from a terminal that sends it as Ctrl-H.

After `e` or `E`, you can paste a date. A paste goes no further than the month, and the screen names any
words that follow, as in "Left out: 29 Aug 683". NOTES.md has the finer rules of typing and pasting.

## What's proved
A *restoration* gives each date of a text a day in the span that fits its signs, such that each Distance
Number can lead from one day to the next. The compiler proves these rules for every text and span.

- **The calendar.** Day zero has the signs of the creation date, and every cycle takes one step a day.
- **The matches.** A date's list has every day that it has in some restoration, once and in order, and no
  other day. The lists and the conflicts always belong to the current text and span.
- **The conflicts.** One is found exactly when there's no restoration. Its signs can't all be right, but
  leave out any one and the others can. Conflicts share no sign, and the signs left over have a restoration.
  One counts as "No day ever" exactly when its signs are in one date, and no day in any span has them all.
- **The ways out.** When nothing fits, the corrections are exactly the changes to one sign that allow a
  restoration. The Puuc count is offered exactly when it allows one, and taking it raises just those month
  days. A wider span is offered exactly when Both eras has one, and the day that's named is the nearest
  outside the span that its date has there.
- **Your actions.** Changing a date, a Distance Number or the span leaves the rest of the text and the
  strips alone. Browsing changes only the selection, and picking a match sets the strips' day to it.
- **Your typing.** What you type lands only in the sign or the Distance Number that's open, and one that
  can't be read is left as it was. A pasted date changes no other date, and no sign before the open one. No
  sign ever holds a value that it can't have.

A search always ends. It isn't proved free of an overflow or a bad index, but either would undo that key and
say so, rather than give a wrong answer. `stet prove --list-claims` prints every claim.

## What's only tested
- **Everything that's drawn.** The screen is read back after generated keys, and compared with the state.
  For linked dates, the count is checked there only in spans of up to 800 days. The help, the hints, the
  colors and the rolling have only examples, and a terminal smaller than 80×24 has little more than a check
  that it draws without a panic.
- **Which key takes which action.** That includes which Distance Number `a` and `n` open, and that an open
  entry gets each key before the shortcuts do.
- **That your typing is read as you meant.** That covers the values that it stands for, Backspace, spaces and
  dots, which signs a paste fills, where its month ends and what's left out.
- **Which conflict or date is chosen,** when there are several to choose from.
- **The details.** These are the spelling of names, the places above the bak'tun, Gregorian dates, the
  restored Distance Numbers that `v` shows, the ends of the presets and the answers to the exercises.

The tests also compare the calendar with real monuments, and the searches with one that tries every day of
a short span. They run the built program on long lists, slow conflicts and a very long paste. To check it
all, run `stet prove --thorough` and `stet test --thorough --scripts`.
