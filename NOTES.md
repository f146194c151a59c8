# Notes

## Open questions
The brief is silent on these. Each says what the app does until the school decides otherwise.

1. **Which age groups?** Classes in the style of Champs, by a runner's age on the 1 September that began the school year of the race. Girls: Class 4 is 10–12, Class 3 is 13–14, Class 2 is 15–16 and Class 1 is 17–19. Boys: Class 3 is 10–13, Class 2 is 14–15 and Class 1 is 16–19. They haven't been checked against ISSA's current rule book, and they apply to old races too. Settle this before entering times, since each time is saved with its class.
2. **How much tailwind is too much?** Over +2.0 m/s. Exactly +2.0 counts, and so does any headwind.
3. **Which sprints?** 100 m, 200 m and 400 m. Wind isn't measured over a full lap, so a 400 m time has no reading. Hand times aren't told apart from electronic ones.
4. **What if a record falls twice in one day?** A race has a date and no hour, so only the day's fastest time joins the line.
5. **May an official strike out a time that isn't under protest?** Yes, with a published reason, even if someone else's protest against it was dismissed.
6. **May the official who confirmed a time rule on a protest against it?** Yes, since a school has few officials.
7. **What if every official is involved in a time or its protest?** It waits until an admin appoints another. With two officials, that happens if one protests the other's time. The time keeps counting meanwhile, and a protest can't be withdrawn.
8. **Is a time with a different wind reading a different time?** Yes, since a heat and a final can be equal. So an 11.90 that was confirmed with +2.1 m/s can be submitted again with +2.0, and can become a record. The official is warned whenever a runner has both a legal and a wind-assisted time for one event and day. Refusing the second instead would lose a true record when a heat and a final are equal.
9. **Should an admin be able to submit and confirm times?** They can. Since they also invite people, an admin could open a second account, even under a colleague's name, and confirm their own times. The alternative is to have a second admin approve each new account.
10. **Is a withdrawn time still its submitter's?** No, since nothing is kept of it. So an official may withdraw their time, have a coach submit it, and then confirm it. The alternative is to keep withdrawn times, as rejected ones are.
11. **May an official decide on a time for a runner whom they entered or renamed?** Yes, if someone else submitted it. The renaming is published.
12. **How far back do the school's records go?** There's no limit. So if a coach types both years with two digits, a runner who was born in 0010 can have a race in 0027, and only the official's eye stops it. An earliest year would refuse that.

## Rules that always hold
### Records
- A time is in the line of record holders if it counts, and no time that counts was faster on or before its race date. The order of confirming makes no difference.
- A time counts once it's confirmed, until it's struck out. A time with too much tailwind never counts.
- Times that are equal to the hundredth share the record.
- A waiting or confirmed time is always in the class that its runner's birth date gives.

### Times
- Nobody confirms, rejects or strikes out a time that they submitted, even if it was turned down and someone else has submitted it afresh. Only officials do those things.
- Nobody acts in someone else's name.
- No time is dated after today in Jamaica, and every 100 m and 200 m time has a wind reading.
- The same time is never waiting or confirmed twice. Two are the same if they have the same runner, event, seconds, wind and date, whatever the meet is called.
- A submitted time is never edited. Its submitter may withdraw it while it's waiting, and after that it's never deleted.
- A confirmation, a rejection and a striking out are never undone or rewritten.

### Protests
- Only a confirmed time can be protested, and it has one open protest at most. Each person may protest a time once, including its submitter.
- Only an official rules on a protest, and never on one that they raised, or one against a time that they submitted.
- Whoever has protested a time never strikes it out or rules on a later protest against it, even after theirs is dismissed.
- Upholding a protest strikes the time out. While a protest is open, nothing else does.
- A protest's grounds and its ruling are never changed or deleted.

### Who may see and do what
| | Sees | Does |
|-|-|-|
| A visitor | The records and their lines, each time that was ever confirmed with its runner and its history, who protested it, and the rulings | Nothing |
| A coach | Also every runner, waiting and rejected times, the grounds of protests, and the birth dates of the runners whom they entered | Enters runners, submits times and raises protests |
| An official | Also every birth date | Also confirms, rejects and strikes out times, and rules on protests |
| An admin | Also everyone's email address | Also invites people, gives roles and disables accounts |

- A runner's coach or an official may correct their details. Once one of their times has been confirmed, only an official who didn't enter them may. Every correction is signed and kept.

## Other rules
- Nobody joins by themselves. An admin invites them.
- Any coach may submit a time for any runner, so that nobody is stranded when their coach leaves.
- No runner is given another's name, whatever its capitals, spacing, hidden characters or kind of apostrophe. Accents count, and so do look-alike letters from other alphabets.
- A name for a runner, a meet or a person is refused if it has a hidden character, such as a direction mark or the joiner in some emoji.
- A time under 9 s for 100 m, 19 s for 200 m or 42 s for 400 m is refused as a slip.
- A time that was rejected or struck out may be submitted afresh, and the official is warned.
- A wind-assisted time can be confirmed. It's listed with a "w", and isn't a personal best.
- A time under protest keeps counting until the ruling, and is marked.
- A runner who equals their own record is in the line twice, and on the board once.
- A correction that would move a waiting or confirmed time to another class is refused. That time has to be withdrawn or struck out, and then submitted afresh.
- A runner's page lists each correction that was made after a time on that page was submitted, with any former name. A runner is never deleted.
- Once a runner has been corrected 50 times, only an official may correct them again.
- The desk shows 25 waiting times and 25 protests at once, oldest race first, with those that the official can't decide last.
