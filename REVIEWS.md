# Reviews

## 8 January 2027, at 37b7827
Three bugs were found. Ann is a coach, and Olga, Omar and Otis are officials. The runners are girls born on 2010-03-15. Unless it says otherwise, a time is for 100 m at Sports Day on 2026-03-07, with a wind of +1.0.

### Bugs, worst first
**1. An official can confirm their own time, once it has been both amended and submitted afresh.** It happens in either order.
- Input, amended first: Olga submits Bea's 12.05. Omar amends it to 12.50, and Otis rejects that. Ann submits Bea's 12.50 afresh. Olga confirms it.
- Input, afresh first: Olga submits Cai's 12.05, and Omar rejects it. Ann submits it afresh. Omar amends just its wind, to -1.0. Olga confirms it.
- Right answer: Olga is refused. SPEC.md says "Nobody confirms a time that they submitted". NOTES.md says that holds "even if it was turned down and someone else has submitted it afresh", and that a submitter "counts as a submitter of every version of it".
- What it did: it accepted both, and Cai's 12.05 went on the board. A step earlier, it had refused Olga each time with "You submitted this time". Neither confirmed time's history shows that she submitted it.
- "Confirm all" does it too, with nobody meaning any harm. Olga enters a sheet with Eve 11.05 and Fay 12.70, and Omar amends Eve's to 11.50. Otis strikes out the race for a wrong start time, and Ann enters it again with 11.50 and 12.70. Olga's "Confirm all" leaves Fay's time for another official, but confirms Eve's, which takes the record.

**2. The board's "Latest record" isn't the latest when several fall on one day.**
- Input: on an empty board, enter and confirm three races on one day: Ava's 200 m at 09:00, Bea's 100 m at 12:00 and Cai's 400 m at 16:00. Open the board.
- Right answer: Cai's 400 m, since all three have start times, and hers was last.
- What it did: the first screen says "Latest record · Girls Class 2, 100 m", with Bea and "7 Mar 2026 · 12:00".

**3. Some kinds of apostrophe make a second runner, account or race of the same name.**
- Input: enter the runner `O'Neil`, and then `OʼNeil`, with U+02BC (the modifier letter apostrophe). U+FF07 (the full-width apostrophe) does the same, as do `` ` `` and `´` typed in its place.
- Right answer: the second is refused, as it is with `’`. NOTES.md says that no runner is given another's name, whatever its "kind of apostrophe", and that accounts and meets are compared in the same way.
- What it did: it saved both, and with an 11.90 confirmed for each, they share the record. With U+02BC, an admin also invited a second `Mr O'Neil`, and a sheet for `Boysʼ Champs` at +3.0 made a second race beside `Boys' Champs` at +1.0, with the same runner, date, event and start time.

### For the owner to decide
Each was tried. The program does what NOTES.md says or leaves open, but someone could be hurt by it.
- **An official can remove a coach's time alone, with no reason.** Olga amends Ann's time and withdraws the amendment, and nothing is waiting. If Ann then submits the figures that Olga chose, Olga gets no warning and can confirm them, though the old page still names her as their amender.
- **Amending can leave nobody to confirm.** With two officials, if one amends the other's time, it waits until an admin appoints a third. The form doesn't say so beforehand. Nor can an official mend a slip in their own amendment.
- **A race's missing minus sign can't be amended,** though it's one of the ticket's two examples. The form says to strike out the race, which is refused to an official who has amended any of its waiting times.
- **A visitor isn't told which coach sent an amended time,** though the rules page says "Both names are published". An amendment also hides an earlier renaming from them. Ann submits for Bea, Olga renames her Zed, Omar amends the time and Olga confirms it. Zed takes the record, and her page lists the correction for staff only.
- **A protester can strike a time out on its second try.** Olga's protest is upheld, Ann submits the time afresh and Omar confirms it. Olga can then strike it out alone. A submitter stays barred in that case, and a protester doesn't.
- **An equal heat and final can't both be entered** if their wind is equal too, as it always is for 400 m. Bea's 60.00 at 15:00 is refused after her 60.00 at 10:00.

### What was tried, and held
- On the built server, 3,600 random steps of every kind of act on times and races. After each, the line matched a separate model. No amendment changed the board, the line, the list of times, a runner's page or a race's page for a visitor, and staff always got its whole history. What a single confirmation promised for the line came true.
- Two amendments, a confirmation and a withdrawal at once, 120 times. Just one was ever accepted. A repeated amendment was saved once, and a kill and restart lost nothing.
- Odd times, winds, dates, names and page numbers. Nothing panicked.
- In Chromium: amending across a reload, a slow network, an outage, an ended session and a demotion, in German and on a phone's screen. A time amended while another official was being asked to confirm it. Removing and mending a sheet's rows.
- About 20,000 times in one class and event. The desk took 1.3 s, a restart 0.4 s, and the board, a history, a search and an amendment each under 0.1 s.
- Not tried: real mail, backups, and data from an earlier release.
