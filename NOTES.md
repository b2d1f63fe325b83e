# Notes

## Open questions
- **Is one charge a pattern that needs more evidence?** A yearly bill looks just like a one-off
  purchase until last year's page is read. So a charge that stands alone at its merchant does make
  the server ask for the year before it, and a history with one-off purchases is usually read back
  about two years. The other choice would be never to find a yearly bill from a short first page.
- **Should the server look for yearly bills that the first page shows no sign of?** It doesn't,
  since it may only ask when a pattern needs evidence. A caller who wants all of them should open
  with 13 months.
- **Should canceled subscriptions be listed?** They have no next date, so they aren't.

## Rules that must always hold
1. None of my transactions is counted in two series.
2. Every series shows me the transactions that it rests on, just as I sent them.
3. I never see anything from someone else's history, and their call can't change mine.
4. A bill that I pay on the last day of each month stays one series through February.
5. A weekend or a new price doesn't split my subscription, and its next date comes after its last
   charge.
6. My older pages are only asked for when a pattern needs them, and the asking comes to an end.
