# Notes

## Open questions
There are none.

## Rules that always hold
### Records
- A time counts from when it's confirmed until it's struck out, even under protest, unless its tailwind is over +2.0 m/s. Exactly +2.0 counts, and so does any headwind.
- A time that counts is in the line of record holders unless a faster one that counts was run on an earlier date, or on the same date and isn't known to have started later. That's known only when both have start times. So equal times share the record, and the order of confirming makes no difference.
- Within a day, the line goes slowest first. Equal times go by start time, with those that have none last.

### Classes
A class goes by the runner's age on the 1 September that began the school year of the race, for old races too. A waiting or confirmed time is always in the class that this gives, so a correction that would move one is refused until that time is withdrawn or struck out.

| | Class 4 | Class 3 | Class 2 | Class 1 |
|-|-|-|-|-|
| Girls | 10–12 | 13–14 | 15–16 | 17–19 |
| Boys | | 10–13 | 14–15 | 16–19 |

### Who may see and do what
| | Sees | Does |
|-|-|-|
| A visitor | The records and their lines, each time that was ever confirmed with its runner, its race and its history, who protested it, and the rulings | Nothing |
| A coach | Also every runner, waiting, rejected and amended times, the grounds of protests, and the birth dates of the runners whom they entered | Enters runners, submits times and races for any runner, and raises protests |
| An official | Also every birth date | Also confirms, amends, rejects and strikes out times, and rules on protests |
| An admin | Also everyone's email address | Also gives roles, disables accounts and invites people, which is the only way to join |

- A visitor sees no sign of a time that was never confirmed, or of a race or a runner that has only those.
- Nobody confirms, amends, rejects, strikes out or rules on a time that's theirs. It's theirs if any chain of links, however long, leads to one that they submitted or amended. Two times are linked if one amends the other, or if they're the same time. A withdrawn time or amendment is nobody's, and links nothing.
- Nobody acts in someone else's name, and the name on a submission, decision, protest, correction or runner's entry never changes or goes, even once its account is disabled.
- A runner's coach or an official may correct their details. Once one of their times has been confirmed, only an official who didn't enter them may. Every correction is kept, and no runner is deleted.

### Times
- No time is dated after today in Jamaica, and no race starts later than the moment it's entered. No new time, and no new or changed birth date, is dated before 1900.
- Every 100 m and 200 m time has a wind reading, and no 400 m time has one.
- The same time is never waiting or confirmed twice. Two are the same if they have the same runner, event, seconds, wind and date, whatever the meet is called and whenever it started.
- A submitted time is never edited, and is only deleted if its submitter withdraws it while it's waiting. No decision, protest or ruling is changed or deleted.
- An official may amend the seconds or the wind of just the times that they could reject. One change closes the wrong figures as "Amended", and submits the right ones as a new waiting time in the official's name. It changes no record and no other time, and staff can always find what the coach first sent.

### Races
- A race's times share one meet, date, start time, event and wind reading. Ten at most are waiting or confirmed, and no runner has two of those. A single time has no race and no start time.
- A sheet joins the race that has its meet, date, event and start time, if that still has a waiting or confirmed time. Otherwise it makes a new one.
- A sheet or a decision on a race is saved whole or not at all, and lets nobody do what they couldn't do singly. Each time's history shows the decision as if it had been made singly.
- "Confirm all" confirms just the times that this official may confirm. "Strike out the race" strikes out every confirmed time and rejects every waiting one, or is refused and names the times in its way. It changes no time outside the race, and first shows the official each waiting or confirmed single time with its date, event and wind, whatever the meet is called.
- An action on a time or a race is refused if that, or any of its runners, has changed since the person saw it. A race changes when it gains or loses a time too.

### Protests
- Only a confirmed time can be protested, and it has one open protest at most. Each person may protest it once, including its submitter.
- Whoever has protested a time never strikes it out or rules on any protest against it, even after theirs is dismissed.
- A protest only ends in a ruling. Upholding it strikes the time out, and while it's open, nothing else does.

### Names
- No runner is given another runner's name, and no account is given another account's, even one that's disabled or only invited.
- Two names of runners, accounts or meets are the same if they differ only in capitals, hidden characters, the number and kind of spaces between words, or the kind of apostrophe or hyphen. The apostrophes are U+0027, U+0060, U+00B4, U+02B9, U+02BC, U+2018, U+2019, U+201B, U+2032 and U+FF07, and the hyphens are U+002D, U+2010 to U+2015 and U+2212. An accent makes a different name.
- No new name has a hidden character, which is any that draws nothing, such as a direction mark, the joiner in some emoji, U+2800 or U+FFF9 to U+FFFC. No new reason or grounds has only those and spaces.

### The desk
A card says that every official is involved just when nobody who can sign in may decide it. It then waits until an admin appoints another.

## Other rules
### Entering
- A runner's name has up to 80 characters, a meet's or an account's up to 100, and a reason up to 1,000.
- A time under 9 s for 100 m, 19 s for 200 m or 42 s for 400 m is refused as a slip. The seconds after a colon have two digits, and are under 60.
- A sheet has one to ten runners, of any classes, and takes the spelling of the race that it joins. If it's refused, what was typed stays, and every bad row says why. Once it's saved, the form keeps the meet, the date and the event.
- A time that was rejected or struck out may be submitted afresh, and starts with none of its history or protests.
- Nothing is kept of a withdrawn time, so a race that loses all its times is gone.
- Once a runner has been corrected 50 times, only an official may correct them again.
- An invitation can be sent again under the same name, or under any free one. Withdrawing it frees the name.

### Amending
- An amendment is checked as a submission is, and is also refused if it changes nothing. Whenever it's refused, the form says why and keeps what was typed, even if the time has left the screen.
- An amended time stays in its race. Its wind can only change if the race has no other time, even one that was turned down, and the race then gets a new address.
- Only the official who made an amendment can withdraw it, and the wrong figures don't come back.
- Staff see the first submission and every amendment on each version's page. The wrong figures stay in their lists, marked "Amended", and link to the latest version. A visitor sees the confirmed figures as submitted by the official who last amended them.

### Deciding
- An official may decide on a time for a runner whom they entered or renamed. They may strike out a time that isn't under protest, with a published reason, even if someone else's protest was dismissed.
- The desk shows 25 waiting cards and 25 protests at once, oldest first, with those on which the official can decide nothing last. A day's races go by start time, ahead of its single times. Its totals count times, and not cards. Whether every official is involved can be two seconds behind.
- A race's waiting times share one card, fastest first. It says which "Confirm all" would leave, and what confirming the rest together would do. What confirming one alone would do is said when the official is asked to confirm it.
- If a runner would equal a record that they alone hold, the official is told "It would equal their own record (12.60)." Otherwise just the other holders are named, each once. One who would beat their own record is said to take it from themselves.
- The official is warned if a time for that runner, event and day was turned down, or if the runner has both a legal and a wind-assisted one. Amended figures cause no warning, unless the same figures are waiting again.

### What's shown
- A wind-assisted time can be confirmed. It's listed with a "w", and isn't a personal best. A time under protest is marked.
- A time in the line is marked "Equalled" if it's known to have been run after the one that set the record. A runner who equals their own record is in the line twice, and on the board once.
- A time is "fast enough, but not a record" if it was once confirmed and doesn't count, and would be in the line if it did.
- The board's "Latest record" is the one that was last set or equalled. Within a day that goes by start time, with single times last, and a tie goes to the first on the board. It names each runner who ran that record's time in that race, and says "Shared" whenever its plaque does.
- A runner's page lists the records that they hold, their former records, and each correction that was made after a time on that page was submitted, with any former name.

### Old data
- Whatever an earlier release saved still works, even if it has twin names, a hidden character or a date before 1900. But a time from before 1900 can't be amended.
- Of twin races, a sheet joins one with its wind, and then one with its spelling. A meet's hidden character is carried into an amendment, or a time that joins its race.
