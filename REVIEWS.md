# Reviews

## 2027-01-06, after Puuc-style dates (ff74d67)
**No bug found.** Everything below was run through the built program, on a terminal.

### What was tried
- 400 random texts of one to six dates, worn down from known days, some with a slip or a Puuc month day,
  half typed and half pasted. They were compared with a separate calendar and search: each date's count,
  its first and last match, picking, the restored Distance Numbers, every correction, the Puuc line (76
  offers) and the count after `u`. The spans were Late Classic, and short ones across creation, 2012 and
  1.0.0.0.0.0, often with a date on the span's very end. All agreed.
- The ticket's seven cases, 2 and 4 Wayeb, `17/17`, and `u` twice, in an exercise and behind a dialog.
- Odd text: tabs, line breaks, no-break spaces, curly apostrophes, a huge numeral, a paste made twice,
  malformed Distance Numbers, and keys with modifiers in an entry.
- Changing an earlier date or Distance Number, browsing after a dialog or a change of date, keys sent in
  one burst, resizing from 1×1 to 300×100, and a span of 1,000 bak'tuns.

### For the owner to decide
README.md or NOTES.md allows each of these, but each could hurt a student. The likeliest is first.

1. **A text with two Puuc dates gets no word about the style,** though a scribe who wrote one date that
   way may well have written the next so too. `9 Ajaw 17 Mol`, `+1.0.0`, `5 Ajaw 12 Mol` gives two conflicts
   and "No one change of reading makes a day in this span fit", and `u` does nothing. With 18 and 13, 99
   days fit. A Puuc date outside the span fares no better: in Late Classic, `9.0.0.0.0 8 Ajaw 12 Keh` has
   eight signs marked, no Puuc line and no offer to widen the span. The ticket asks for the line whenever
   "nothing fits and a date looks Puuc". This is the open question in NOTES.md.
2. **One key throws away a whole text,** with no question and no undo. After `9.8.9.13.0`, `+12.9.8` and
   `+1.0`, `p` replaces all three dates and the span. `X` clears the text too, and `x` and `c` replace a date.
3. **A paste is cut at the first space after its month, without warning.** Pasted after `E`,
   `6 Etz'nab 11 Yax / Sak` lists 99 days, where `Yax/Sak` lists 197. `10 Ajaw 8 Yax K'in` lists the days
   of Yax, and not of Yaxk'in.
4. **Typing can leave a sign that wasn't meant.** Over `9.12.11.5.18`, `9..12` keeps the old k'atun, and
   doesn't mark it as lost. Typing on past the month, as in `… 11 yax 11 aug`, makes the bak'tun 11.
5. **A long search can't be stopped.** Six dates with a conflict took 4 seconds to retype one Long Count in
   the opening span, and 8 in Both eras. In 1,000 bak'tuns, Ctrl-C took 67 seconds to end the program.
