# Reviews
The four bugs below are fixed, and the owner has settled every question. [NOTES.md](NOTES.md) has the rules as they are today.

## 8 January 2027, at 37b7827
Three bugs were found. Ann is a coach, and Olga, Omar and Otis are officials. The runners are girls born on 2010-03-15. Unless it says otherwise, a time is for 100 m at Sports Day on 2026-03-07, with a wind of +1.0.

### Bugs, worst first
**1. An official can confirm their own time, once it has been both amended and submitted afresh.** It happens in either order.
- Input, amended first: Olga submits Bea's 12.05. Omar amends it to 12.50, and Otis rejects that. Ann submits Bea's 12.50 afresh. Olga confirms it.
- Input, afresh first: Olga submits Cai's 12.05, and Omar rejects it. Ann submits it afresh. Omar amends just its wind, to -1.0. Olga confirms it.
- Right answer: Olga is refused. SPEC.md says "Nobody confirms a time that they submitted". NOTES.md says that holds "even if it was turned down and someone else has submitted it afresh", and that a submitter "counts as a submitter of every version of it".
- What it did: it accepted both, and Cai's 12.05 went on the board. A step earlier, it had refused Olga each time with "You submitted this time". Neither confirmed time's history shows that she submitted it.
- "Confirm all" does it too, with nobody meaning any harm. Olga enters a sheet with Eve 11.05 and Fay 12.70, and Omar amends Eve's to 11.50. Otis strikes out the race for a wrong start time, and Ann enters it again with 11.50 and 12.70. Olga's "Confirm all" leaves Fay's time for another official, but confirms Eve's, which takes the record.

**2. The board's "Latest record" isn't the latest when several fall on one day.**
- Input: on an empty board, enter and confirm three races on one day: Ava's 200 m at 09:00, Bea's 100 m at 12:00 and Cai's 400 m at 16:00. Open the board.
- Right answer: Cai's 400 m, since all three have start times, and hers was last.
- What it did: the first screen says "Latest record · Girls Class 2, 100 m", with Bea and "7 Mar 2026 · 12:00".

**3. Some kinds of apostrophe make a second runner, account or race of the same name.**
- Input: enter the runner `O'Neil`, and then `OʼNeil`, with U+02BC (the modifier letter apostrophe). U+FF07 (the full-width apostrophe) does the same, as do `` ` `` and `´` typed in its place.
- Right answer: the second is refused, as it is with `’`. NOTES.md says that no runner is given another's name, whatever its "kind of apostrophe", and that accounts and meets are compared in the same way.
- What it did: it saved both, and with an 11.90 confirmed for each, they share the record. With U+02BC, an admin also invited a second `Mr O'Neil`, and a sheet for `Boysʼ Champs` at +3.0 made a second race beside `Boys' Champs` at +1.0, with the same runner, date, event and start time.

### For the owner to decide
Each was tried. The program does what NOTES.md says or leaves open, but someone could be hurt by it.
- **An official can remove a coach's time alone, with no reason.** Olga amends Ann's time and withdraws the amendment, and nothing is waiting. If Ann then submits the figures that Olga chose, Olga gets no warning and can confirm them, though the old page still names her as their amender.
- **Amending can leave nobody to confirm.** With two officials, if one amends the other's time, it waits until an admin appoints a third. The form doesn't say so beforehand. Nor can an official mend a slip in their own amendment.
- **A race's missing minus sign can't be amended,** though it's one of the ticket's two examples. The form says to strike out the race, which is refused to an official who has amended any of its waiting times.
- **A visitor isn't told which coach sent an amended time,** though the rules page says "Both names are published". An amendment also hides an earlier renaming from them. Ann submits for Bea, Olga renames her Zed, Omar amends the time and Olga confirms it. Zed takes the record, and her page lists the correction for staff only.
- **A protester can strike a time out on its second try.** Olga's protest is upheld, Ann submits the time afresh and Omar confirms it. Olga can then strike it out alone. A submitter stays barred in that case, and a protester doesn't.
- **An equal heat and final can't both be entered** if their wind is equal too, as it always is for 400 m. Bea's 60.00 at 15:00 is refused after her 60.00 at 10:00.

### What was tried, and held
- On the built server, 3,600 random steps of every kind of act on times and races. After each, the line matched a separate model. No amendment changed the board, the line, the list of times, a runner's page or a race's page for a visitor, and staff always got its whole history. What a single confirmation promised for the line came true.
- Two amendments, a confirmation and a withdrawal at once, 120 times. Just one was ever accepted. A repeated amendment was saved once, and a kill and restart lost nothing.
- Odd times, winds, dates, names and page numbers. Nothing panicked.
- In Chromium: amending across a reload, a slow network, an outage, an ended session and a demotion, in German and on a phone's screen. A time amended while another official was being asked to confirm it. Removing and mending a sheet's rows.
- About 20,000 times in one class and event. The desk took 1.3 s, a restart 0.4 s, and the board, a history, a search and an amendment each under 0.1 s.
- Not tried: real mail, backups, and data from an earlier release.

## 8 January 2027, a second review, at b056a85
The code is as it was for the review above, so its three bugs stand. This one looked elsewhere, and found one more, which is small. The people, runners and usual details of a time are as above.

### The bug
**4. Some invisible characters get into a name, which makes a twin or a record with no holder's name.** It's like bug 3, but breaks the rule on hidden characters.
- Input: enter the runner `Bea`. Enter `Bea` again followed by U+2800 (the blank Braille cell), and again followed by U+FFF9 (an annotation anchor). Enter a runner whose whole name is U+2800. Submit and confirm a 200 m of 24.00 for each Bea, and a 400 m of 55.00 for the last runner.
- Right answer: all but the first runner are refused, as `Bea` followed by U+200B is. NOTES.md says that a name "is refused if it has a hidden character", and that no runner is given another's name, whatever its "hidden characters". Chromium draws nothing for either.
- What it did: it saved them all. The board has "Bea", "Bea" and "Bea" sharing the 200 m record, and a 400 m record with no name. With U+2800, an admin also invited a second `Olga` and an official with no name, and a sheet at +3.0 made a second `Sports Day` race beside one at +1.0, with the same runner, date, event and start time. An official struck out a time with U+2800 as the whole reason.

### For the owner to decide
Each was tried, and none is in the list above.
- **Striking out a race can leave one of its times as the record.** Ann submits Bea's 12.05 singly, and then enters the race's sheet. Bea's row is refused as already submitted, so Ann leaves it off. Once both are confirmed, Omar strikes out the race for a faulty gauge. He's told that it "wouldn't change the records", and Bea keeps the record, with the same meet, date and wind.
- **One official can put another name on a record, even for a time that they submitted.** Olga submits 11.90 for Ann's runner Ava, and Omar confirms it. Olga renames Ava as Zed. The board has Zed, and the time's page says that Omar confirmed it. Only the foot of the runner's page shows the renaming. Olga changed the birth date in the same correction, and nothing shows that, or keeps the former date.
- **An official can confirm figures that they first typed,** in two ways that NOTES.md allows. Olga withdraws her 12.05, Ann submits it, and Olga confirms it. Or Olga's sheet at +0.1 is struck out, Ann enters the same times at -0.1, and Olga confirms one that takes the record.
- **The official who confirmed a time can dismiss the protest against it,** and that coach can't protest it again.
- **A hand time can take the record from an electronic one.** An 11.8 from 1976 is read as 11.80, and the desk says that it would take the record from an 11.90, with no warning. Hand times run about 0.2 s fast, and the Runners page asks for past students.
- **Hyphens and a missing space make twins.** `Shelly-Ann` can be entered again with U+2011 (the no-break hyphen), and the two look the same on the board. `DeAndre` can be entered beside `De Andre`, though NOTES.md says that "spacing" makes no difference.
- **"Latest record" names just one runner of a dead heat.** Bea and Cai both run 11.50 in one race. It names one of them, and doesn't say that the record is shared, though the plaque below has both.
- **An amended slip can be missing from "Your latest",** where the ticket says that the coach finds it. That lists the last ten times sent, so one more full sheet pushes it off. Nothing tells the coach of the amendment.
- **Going to enter a missing runner loses the sheet.** After "Runners" and Back, or a reload, the sheet is empty. A notice quotes the heading and the times, but not whose they were.
- **`12:50` typed for a 100 m is saved as 770.00,** with no warning.

### What was tried, and held
- Data saved by the first release (41a8ad2), opened by this one directly and by way of 378008a and cef361b. The line, histories, runners, sessions and an open invitation were kept. Going back a release was refused, and did no harm. An old time with a hidden character in its meet can't be amended.
- A log that was cut short or had a byte changed, and two servers on one folder. The server refused to start, except on a log cut after a kill, when it started with what was left and logged that.
- Mail through a relay on this machine: an outage and a kill before sending, a refused address, a reused link and a reset. Inviting again, disabling an invited person, restarting with other admin settings, and two admins demoting each other at once, 60 times.
- What 408 uses of "Confirm all" and 267 of "Strike out the race" promised, in races of mixed classes. Each promise about the line came true.
- In Chromium: Back, and someone else's change, while a dialog was open. Two corrections at once. Signing out, and an ended session, with a protest's grounds typed. Odd times and winds, three time zones and languages, dates from 1950, and long names at five widths from 320 px.
- 2,800 runners and 20,000 times. A search of 236 words that all match took 1.1 s. With the processor slowed four times, the first letter typed in a sheet's runner took under 2 s.
- Not tried: backups, since `stet deploy docker` needs a tool that this machine lacks, and mail over TLS.
