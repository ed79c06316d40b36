# Notes

## Rules that must always hold
1. Day zero is 13.0.0.0.0 4 Ajaw 8 Kumk'u, and from any day to the next, every cycle takes one step.
2. A date's list has every day that it has in some restoration of the whole text, once and in order, and
   no other: none that's outside my span, or that goes against a sign I entered.
3. When nothing fits, I'm shown signs of the text that really do conflict, and no bystander among them.
4. A correction that I'm offered really allows a restoration, and no one-sign correction is left out.
5. Picking a match turns every strip to that day.
6. What I see was worked out from the text and the span that I have now.
7. What I type or paste lands only in the sign or the Distance Number that it was for. What follows a month
   changes no other sign unless I move there, and no word of it is dropped without my being told.
8. A Puuc date is searched as I typed it until I press `u`. The Puuc line appears only if a day then fits,
   and `u` changes just the month days that it names: no other sign, nor the span or the strips.
9. The day that's named for widening the span is the nearest that its date has outside it, or the earlier
   of two that are as near.

## Other rules
### The calendar
- Names are in the modern Yucatec spelling. A month's days run from 0, its seating, to 19, or to 4 in
  Wayeb.
- Bak'tuns are numbered as at Palenque. The one that opens at creation is 13, and the next is 1. Going
  back, they run 12, 11 … 1, 13, 12. Going forward, the 13 of 2012 is followed by 14 to 19, and then
  by 1.0.0.0.0.0. So a bak'tun read as 0 fits nothing until that sixth place appears.
- Gregorian dates use the GMT correlation of 584,283, carry the Gregorian rules back before 1582, and
  have no year 0.

### Searching
- The strips turn without end, and a span can be any length. It includes both its ends. Setting one end
  past the other moves both to that day.
- Each sign entered is a new search. It takes time in proportion to its span, and the screen waits for it.
  A lone date takes about a second at most in a preset, and so do six dates in the Classic span. For a lone
  date, 1,000 bak'tuns take a second or two, or up to half a minute if most signs have wide ranges.
- Linked dates also take memory in proportion to the span. Six lost dates take half a second in Both eras,
  and half a minute and 1 GB in 1,000 bak'tuns. Their conflicts can take 20 seconds in Both eras.
- A distance of 0 goes both forward and back. `+/-` is a direction that's lost, so it's in no conflict.

### Typing and pasting
- Only the five usual places of the Long Count can be entered. Higher ones are shown, and match anything.
  Entered, `1.0.0.0.0.8` is a Long Count of five places and the day number 8.
- A value that a sign can never have, such as winal 18, is refused as it's entered. Values that can't
  go together, such as 9 Wayeb, are accepted and shown as a conflict.
- After a sign is refused, typing and pasting are ignored until Backspace, Delete or Esc is pressed.
- A range doesn't wrap around, so its earlier end comes first. A whole name wins over a longer one
  that it begins, so `yax` is Yax.
- Spaces that follow a `.`, or the space that ended a typed sign, skip nothing. Nor does the first dot
  after that space, even if one is typed and the other pasted. So `9. 12` and `9 . 12` are two signs.
- In the month, a typed Space or `.` is ignored, so `yax k'in` is Yaxk'in. Only Tab and → go around from
  there to the bak'tun, and ← and Shift-Tab go around the other way.
- A paste starts at the open sign, and its spaces never skip one. If it reaches the month, the entry stays
  there. The month is the most words, before any dot, that can be read once their spaces are gone, as in
  `Yax / Sak` or `Yax K'in`.
- A pasted month goes on from what's been typed for it. It's stored or refused at once if anything
  follows it, and otherwise stays open. What's refused is its first word.
- "Left out" gives what followed a pasted month, unless that's only spaces and dots. It takes the hint's
  place until the next key or paste, on one line that's cut short to fit. It's shown for a refused month too,
  and for a paste that's ignored because the month was refused.
- A Distance Number's line starts empty, even for `n`. Spaces around its direction and its places don't
  count, and a line break in a paste doesn't accept it. Nothing changes until Enter does. One that's refused
  stays open with the reason, and typing goes on where it was.

### When nothing fits
- Conflicts within one date are found first. More than one conflict needn't mean more than one slip, since
  a span that's too narrow can cause several. One that doesn't say "No day ever" says "in this span".
- In a text of several dates, conflicts and corrections say where each sign is, and are the same
  whichever date is shown. A Distance Number is named by the date that it leads to.
- The offer to widen the span names the first date that has no day inside the span, or else the first that
  has one outside.
- A long diagnosis scrolls, and a new one always opens at its first conflict.

### The screen
- Changing the text or the span, or showing another date, selects the first match, and leaves the strips
  where they are.
- An exercise sets its own span, and opens at its first date. `c`, `x` and `X` end it, but mending it by `e`,
  `E`, `a`, `A`, `n` or `u` doesn't.
- `A` keeps the date that's shown, unless that's the one that it removes.
- The title says "fits the day on the strips" if that day is in the shown date's list, or if it fits the
  signs of a lone date, whatever the span.
- A lost date's title says "press e to enter one", and only a lone date's adds "or p to practice".
- If the whole text is too tall for the screen, PgUp and PgDn scroll it.
- At 80×24 the matches or the conflicts always keep two rows, and the strips shrink if they have to.
- There's no undo, and nothing is saved between runs.
