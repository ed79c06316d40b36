# Notes

## Open questions about the spec
- **How are bak'tuns numbered away from day zero?** The spec gives only 13.0.0.0.0. The program
  follows the inscriptions of Palenque. The bak'tun that opens at creation is 13, and the next is 1.
  Going back, they run 12, 11 … 1, 13, 12. Going forward, the 13 of 2012 is followed by 14 to 19,
  and then by 1.0.0.0.0.0. So a bak'tun read as 0 fits nothing until that sixth place appears.
- **Which signs "conflict"?** Often several sets of signs do. The program shows sets from which no
  sign can be spared, and apart from that, each sign whose misreading alone would explain it all.

## Rules that must always hold
1. Day zero is 13.0.0.0.0 4 Ajaw 8 Kumk'u, and from any day to the next, every cycle takes one step.
2. Every day in my span that fits my signs is in the list, once, and in order.
3. No day is in the list that's outside my span, or that goes against a sign I entered.
4. When nothing fits, I'm shown signs that really do conflict, and no bystander among them.
5. A correction that I'm offered really makes a day fit, and no one-sign correction is left out.
6. Picking a match turns every strip to that day.
7. What I see was worked out from the signs and the span that I have now.
