# Notes

## Open questions
There are none.

## Rules that always hold
### Records
- A time that counts is in the line of record holders unless a faster one that counts was run on an earlier date, or on the same date and isn't known to have started later. That's known only when both have start times. The order of confirming makes no difference.
- Within a day, the line goes slowest first. Equal times go by start time, with those that have none last.
- A time counts once it's confirmed, until it's struck out. A time with a tailwind over +2.0 m/s never counts. Exactly +2.0 counts, and so does any headwind.
- Times that are equal to the hundredth share the record.
- A waiting or confirmed time is always in the class that its runner's birth date gives.

### Classes
A class goes by the runner's age on the 1 September that began the school year of the race, for old races too. These are the school's own classes, in the style of Champs. **They haven't been checked against ISSA's rule book.** Each time is saved with its class.

| | Class 4 | Class 3 | Class 2 | Class 1 |
|-|-|-|-|-|
| Girls | 10–12 | 13–14 | 15–16 | 17–19 |
| Boys | | 10–13 | 14–15 | 16–19 |

### Times
- Nobody confirms, amends, rejects, strikes out or rules on a time that's theirs, however often it has been amended and submitted afresh. Only officials do those things.
- Two times are linked if one amends the other, or if they have the same runner, event, seconds, wind and date. A time is yours if any chain of links, however long, leads to one that you submitted or amended. A withdrawn time or amendment is nobody's, and links nothing.
- Nobody acts in someone else's name.
- No time is dated after today in Jamaica, and every 100 m and 200 m time has a wind reading.
- No new time, and no new or changed birth date, is dated before 1 January 1900.
- The same time is never waiting or confirmed twice. Two are the same if they have the same runner, event, seconds, wind and date, whatever the meet is called and whenever it started.
- A submitted time is never edited. Its submitter may withdraw it while it's waiting, and after that it's never deleted.
- A confirmation, a rejection and a striking out are never undone or rewritten.

### Races
- A race's times share one meet, date, start time, event and wind reading. Ten at most are waiting or confirmed, and no runner has two of those.
- A sheet joins the race that has its meet, date, event and start time, if that still has a waiting or confirmed time. Otherwise it makes a new one. Meets are compared as runners' names are. Of twin races that an earlier release saved, a sheet joins one with its wind, and then one with its spelling.
- No race starts later than the moment it's entered, by the clock in Jamaica.
- A single time has no race and no start time.
- A sheet or a decision on a race is saved whole or not at all, and lets nobody do what they couldn't do singly. Each time's history shows the decision as if it had been made singly.
- "Confirm all" confirms just the times that this official may confirm. "Strike out the race" strikes out every confirmed time and rejects every waiting one, or is refused and names the times in its way.
- Striking out a race changes no time outside it. Beforehand, the official is shown each waiting or confirmed single time with its date, event and wind, whatever the meet is called, and told that those have to be decided singly.
- "Confirm all" and "Strike out the race" are refused if the race has gained or lost a time since the official saw it, or any of its times or runners has changed.
- A visitor sees no sign of a race's times that were never confirmed. For them, a race whose times are all like that doesn't exist.

### Amendments
- An official may amend just the times that they could reject, so never one that has been confirmed. Only the seconds and the wind change.
- An amendment closes the wrong figures as "Amended", and submits the right ones as a new waiting time in the official's name. It's saved whole or not at all, and changes no record and no other time.
- Amended figures are never changed or deleted, so staff can always find what the coach first sent. A visitor sees no sign of them.

### Protests
- Only a confirmed time can be protested, and it has one open protest at most. Each person may protest a time once, including its submitter.
- Only an official rules on a protest, and never on one that they raised, or one against a time that's theirs.
- Whoever has protested a time never strikes it out or rules on a later protest against it, even after theirs is dismissed.
- Upholding a protest strikes the time out. While a protest is open, nothing else does.
- A protest's grounds and its ruling are never changed or deleted.

### Accounts
- No account is given a name that another has, even one that's disabled or only invited. Names are compared as runners' names are.
- The name on a submission, decision, protest, correction or runner's entry never changes or goes, even once its account is disabled.

### The desk
- A card says that every official is involved just when nobody who can sign in may decide it. Someone who is disabled, or hasn't accepted their invitation, doesn't count.

### Who may see and do what
| | Sees | Does |
|-|-|-|
| A visitor | The records and their lines, each time that was ever confirmed with its runner, its race and its history, who protested it, and the rulings | Nothing |
| A coach | Also every runner, waiting, rejected and amended times, the grounds of protests, and the birth dates of the runners whom they entered | Enters runners, submits times and races, and raises protests |
| An official | Also every birth date | Also confirms, amends, rejects and strikes out times, and rules on protests |
| An admin | Also everyone's email address | Also invites people, gives roles and disables accounts |

- A runner's coach or an official may correct their details. Once one of their times has been confirmed, only an official who didn't enter them may. Every correction is signed and kept.

## Other rules
- Nobody joins by themselves. An admin invites them.
- An invitation can be sent again under the same name, or under any free one. Withdrawing it frees the name.
- Runners, accounts and races that an earlier release saved with one name keep it, stay apart, and still work.
- Admins submit and confirm times, as other officials do.
- The events are 100 m, 200 m and 400 m. A 400 m time has no wind reading. Hand times aren't told apart from electronic ones.
- Any coach may submit a time for any runner, so that nobody is stranded when their coach leaves.
- No runner is given another's name, whatever its capitals, hidden characters, kind of apostrophe or hyphen, or the number and kind of spaces between its words. A missing space counts, so `DeAndre` and `De Andre` are different. So do accents, and look-alike letters from other alphabets.
- U+0027, U+0060, U+00B4, U+02B9, U+02BC, U+2018, U+2019, U+201B, U+2032 and U+FF07 are one apostrophe. U+002D, U+2010 to U+2015 and U+2212 are one hyphen.
- A name for a runner, a meet or a person is refused if it has a hidden character, which is any that draws nothing, such as a direction mark, the joiner in some emoji, U+2800 or U+FFF9 to U+FFFC. A name that an earlier release saved keeps it, and so does a time that amends one at that meet or joins its race.
- A reason, or a protest's grounds, is blank if it has only spaces and hidden characters, and is then refused.
- A date before 1900 that an earlier release saved stays as it is, and its time can still be decided.
- Wherever a time is typed, 1:02.35 means 62.35. The seconds after a colon have two digits, and are under 60.
- A sheet has one to ten runners, of any classes. If it's refused, what was typed stays, and every bad row says why. Once it's saved, the form keeps the meet, the date and the event.
- A sheet that joins a race takes that race's spelling of the meet.
- A time under 9 s for 100 m, 19 s for 200 m or 42 s for 400 m is refused as a slip.
- A time that was rejected or struck out may be submitted afresh, and the official is warned.
- A time with a different wind reading is a different time, since a heat and a final can be equal. The official is warned whenever a runner has both a legal and a wind-assisted time for one event and day.
- Nothing is kept of a withdrawn time. So an official may withdraw theirs, and confirm it once someone else has submitted it. A race that gains a time which is then withdrawn is as it was, and one that loses all its times is gone.
- An amendment is checked as a submission is, apart from its meet's name, so a time that an earlier release saved with a date before 1900 can't be amended. It's also refused if it changes nothing, or if the time has changed since the official opened the form. The form then says why and keeps what was typed, even if the time has left the screen.
- An amended time stays in its race, so its wind can't be amended if the race has any other time, even one that was turned down. If it has none, the race is entered afresh with the new wind, at a new address.
- Staff see the first submission and every amendment on the page of each version of a time. Amended figures stay in the lists and in "Your latest", marked "Amended", and their page links to the latest version. A visitor sees the confirmed figures as submitted by the official who last amended them.
- An official can't amend their own amendment, since it's a new time in their name. They can withdraw it, and the coach can't.
- If an official withdraws their amendment, the wrong figures don't come back, and their page still says what the amendment was.
- Amended figures cause no warning on the desk, unless the same figures are waiting again.
- An official may decide on a time for a runner whom they entered or renamed, if someone else submitted it.
- An official may strike out a time that isn't under protest, with a published reason, even if someone else's protest against it was dismissed.
- The official who confirmed a time may rule on a protest against it.
- If every official is involved in a time or its protest, it waits until an admin appoints another. A protest can't be withdrawn.
- A wind-assisted time can be confirmed. It's listed with a "w", and isn't a personal best.
- A time under protest keeps counting until the ruling, and is marked.
- A time in the line is marked "Equalled" if it's known to have been run after the one that set the record.
- A time is "fast enough, but not a record" if it was once confirmed and doesn't count, and would be in the line if it did.
- A runner's page lists the records that they hold, and each time of theirs that's a former record.
- The board's "Latest record" is the one that was last set or equalled. Within a day that goes by start time, with single times last, and a tie goes to the first on the board. It names each runner who ran that record's time in that race, and says "Shared" whenever its plaque does.
- A runner who equals their own record is in the line twice, and on the board once.
- A correction that would move a waiting or confirmed time to another class is refused. That time has to be withdrawn or struck out, and then submitted afresh.
- A runner's page lists each correction that was made after a time on that page was submitted, with any former name. A runner is never deleted.
- Once a runner has been corrected 50 times, only an official may correct them again.
- If a runner would equal a record that they alone hold, the official is told "It would equal their own record (12.60)." Otherwise just the other holders are named, each once. A race's card says this for each of its runners.
- A race's waiting times share one card on the desk, fastest first. It says which "Confirm all" would leave, and what confirming the rest together would do. What confirming one alone would do is said when the official is asked to confirm it.
- The desk shows 25 waiting cards and 25 protests at once, oldest first, with those on which the official can decide nothing last. A day's races go by start time, ahead of its single times. Its totals count times, and not cards. On an open desk, whether every official is involved can be two seconds behind.
