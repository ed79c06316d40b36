# Reviews

## 2027-01-06, after Puuc-style dates (ff74d67)
**No bug found.** Everything below was run through the built program, on a terminal.

### What was tried
- 400 random texts of one to six dates, worn down from known days, some with a slip or a Puuc month day,
  half typed and half pasted. They were compared with a separate calendar and search: each date's count,
  its first and last match, picking, the restored Distance Numbers, every correction, the Puuc line (76
  offers) and the count after `u`. The spans were Late Classic, and short ones across creation, 2012 and
  1.0.0.0.0.0, often with a date on the span's very end. All agreed.
- The ticket's seven cases, 2 and 4 Wayeb, `17/17`, and `u` twice, in an exercise and behind a dialog.
- Odd text: tabs, line breaks, no-break spaces, curly apostrophes, a huge numeral, a paste made twice,
  malformed Distance Numbers, and keys with modifiers in an entry.
- Changing an earlier date or Distance Number, browsing after a dialog or a change of date, keys sent in
  one burst, resizing from 1×1 to 300×100, and a span of 1,000 bak'tuns.

### For the owner to decide
README.md or NOTES.md allows each of these, but each could hurt a student. The likeliest is first.

1. **A text with two Puuc dates gets no word about the style,** though a scribe who wrote one date that
   way may well have written the next so too. `9 Ajaw 17 Mol`, `+1.0.0`, `5 Ajaw 12 Mol` gives two conflicts
   and "No one change of reading makes a day in this span fit", and `u` does nothing. With 18 and 13, 99
   days fit. A Puuc date outside the span fares no better: in Late Classic, `9.0.0.0.0 8 Ajaw 12 Keh` has
   eight signs marked, no Puuc line and no offer to widen the span. The ticket asks for the line whenever
   "nothing fits and a date looks Puuc". This is the open question in NOTES.md.
2. **One key throws away a whole text,** with no question and no undo. After `9.8.9.13.0`, `+12.9.8` and
   `+1.0`, `p` replaces all three dates and the span. `X` clears the text too, and `x` and `c` replace a date.
3. **A paste is cut at the first space after its month, without warning.** Pasted after `E`,
   `6 Etz'nab 11 Yax / Sak` lists 99 days, where `Yax/Sak` lists 197. `10 Ajaw 8 Yax K'in` lists the days
   of Yax, and not of Yaxk'in.
4. **Typing can leave a sign that wasn't meant.** Over `9.12.11.5.18`, `9..12` keeps the old k'atun, and
   doesn't mark it as lost. Typing on past the month, as in `… 11 yax 11 aug`, makes the bak'tun 11.
5. **A long search can't be stopped.** Six dates with a conflict took 4 seconds to retype one Long Count in
   the opening span, and 8 in Both eras. In 1,000 bak'tuns, Ctrl-C took 67 seconds to end the program.

## 2027-01-06, a second review (f33bb91)
**No bug found.** This one looked where the one above didn't, again through the built program.

### What was tried
- 250 random lone dates in the Classic span, against a separate search. In the 183 that nothing fits, each
  conflict was real, had no bystander and had as many marks as signs. All 62 offers to widen the span
  fitted the signs, and none was missing.
- The heading, the Gregorian date, every row of the strips and the bars and dots, on 150 days up to 45
  bak'tuns either side of creation, against a separate calendar. All agreed.
- 1,600 random keys, clicks, turns of the wheel, pastes and resizes. There was no panic.
- The six exercises, the mouse in the list, and scrolling a long diagnosis and a tall whole text.
- A date pasted in two halves, dashes and commas from a book, control characters and bad UTF-8.
- Six linked dates with up to six conflicts, in each preset. No change of span took over 2 seconds.
- Ctrl-Z and `fg` in the middle of a sign, SIGTERM, SIGHUP, SIGINT, and starting with no terminal.

### For the owner to decide
The five above still stand. These are new, and the likeliest is first.

1. **The offer to widen the span names the first fit since creation, not the nearest.** In Late Classic,
   `?.?.?.0.0 8 Ajaw 13 Keh` gets "Or widen the span: 1.17.13.0.0 8 Ajaw 13 Keh (2372 BCE) fits". A student
   would dismiss that and mend a good sign, though 9.0.0.0.0 fits too, in the Classic span.
2. **A Distance Number that's a place short is never blamed.** `9.12.0.0.0`, `+?.?.?`, `9.13.5.0.0` marks
   the k'atun and tun of both dates, and offers three misreadings of them. The ticket settles that no
   correction adds a place, but the conflict doesn't mention the Distance Number either.
3. **`v` restores a Distance Number only when both its dates have one day.** `9 Ajaw 18 Mol`, `+?.0.0`,
   `5 Ajaw 13 Mol` still shows `+?.0.0`, though it can only be +1.0.0.
4. **Backspace does nothing on a terminal that sends it as Ctrl-H,** even after `stty erase ^H`. There,
   `9.1`, Backspace, `2.11.5.18` enters 9.12.11.5.18, not 9.2.11.5.18. The usual Backspace works.
