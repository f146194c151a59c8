# Sprint Records

A Jamaican school's sprint record board. Coaches enter runners, and submit times singly or a whole race on one sheet. Officials confirm them, amend slips, strike out a race whose gauge was faulty, and rule on protests, and are told beforehand what each decision would do to the records. Visitors see the records, everyone who held each one before, and who decided what. The line of holders is never saved, but is worked out from the race dates and start times whenever it's shown.

[NOTES.md](NOTES.md) has the rules. The classes there haven't been checked against ISSA's rule book.

## Starting it

    ADMIN_NAME="Mrs Grant" ADMIN_EMAIL=you@example.com ADMIN_PASSWORD=a-long-password stet run --watch

Open http://127.0.0.1:8081, sign in, and invite coaches and officials from People, in the menu under your name. `stet run` prints each invitation's link in place of mailing it. It takes two people to get a time on the board. With no settings, the server shows an empty board that nobody can sign in to.

    stet prove --thorough
    stet test --thorough --scripts    # needs Python 3, Chromium, and Node 22.15 or later, as --watch does
    stet accept                       # after a change to the saved types

## What's proved
The proofs cover the server's queries and mutations. They take the library's word for the store, for who is signed in and for the clock, and they stop at the reply, so none covers the page. Unless it says otherwise, a proof says nothing of a call that panics.

Two gaps run through the rules below:
- **Which names are the same.** Which spellings count as one runner, account or meet, and which characters are hidden or leave a reason blank, is only tested.
- **Ten to a race.** The proofs rely on a count of each race's waiting and confirmed times. They don't prove that it counts the right ones.

**The records that a visitor is sent,** going by all the saved times:
- The board has every class and event once. Its holders are just the times that count and that no such time beats, each once, oldest first.
- A record's history has just the times that count and hadn't yet been beaten. A faster time that counts keeps one out, unless it's known to have been run later. So the order of confirming makes no difference to who is in it, and equal times share.
- The history has each time once, oldest first. It never gets slower, and it ends in the board's holders. A day's equal times go by start time, with those that have none last.
- Where no time has a start time, as in data from before there were races, the line has just the times that nobody had beaten by the end of their day.
- A time that's waiting, was rejected or struck out, or had a tailwind over +2.0 m/s is never a holder, and keeps nobody from being one.
- Each record in a history begins with its first holder's race and lasts until the next begins, and its margin is what it took off the one before.

**Classes and dates:**
- A runner's class goes by their age on the 1 September that began the race's school year, with the ages in NOTES.md.
- Today is the date five hours behind UTC.

**Every mutation,** including any that's added later:
- Only an official confirms, amends, rejects or strikes out a time or rules on a protest, and never on a time that's theirs. It's theirs if any chain of amendments and fresh submissions, however long, leads to one that they submitted or amended, and didn't withdraw.
- Nobody rules on their own protest, or strikes out a time that they have protested. A time that's submitted afresh starts with no protests.
- Each runner, submission, decision and protest is saved under the account that made it. No time is edited, and no decision is changed or deleted.
- Figures are only marked "Amended" when new waiting ones are saved with them, for the same runner, event, meet, date and start time. A confirmed time is never amended, and at most one version of a time is waiting or confirmed.
- What the coach first sent stays saved after an amendment. That staff are shown it is only tested.
- An account's name isn't changed or removed, even by an admin, once it's on a submission, decision, protest, correction or runner's entry. That someone who is only invited has done none of those is checked whenever their invitation is renamed or withdrawn. That the screens show the saved name is only tested.
- No new reason, and no new protest's grounds, has only spaces and hidden characters.
- A protest only ends in a ruling, which strikes the time out if it's upheld, and otherwise doesn't. Nobody protests a time twice.
- No time is saved with a date after today, no 100 m or 200 m time lacks its wind, and the same time is never waiting or confirmed twice.
- No new time, and no new or changed birth date, is dated before 1900.
- A race's times share one meet, date, start time, event and wind reading, and no runner has two that are waiting or confirmed. No time is added to a race that would then have over ten of those, or that hasn't started. For an amendment, the limit of ten is checked on every call.
- A waiting or confirmed time is in the class that its runner's details give, even after a correction.
- Only a runner's coach or an official corrects them. Once a time of theirs has been confirmed, only an official who didn't enter them does. Every correction is saved with who made it and any former name. No runner is deleted.
- No runner is given another runner's name, no account is given another account's, and no new name has a hidden character. A meet's name isn't new in an amendment, or in a time that joins a saved race.

**What's accepted:**
- A confirmation, rejection, striking out, withdrawal, protest or ruling is accepted just when NOTES.md allows it, any reason isn't blank, and the time hasn't changed since the person saw it. Correcting its runner counts as a change. The call then does just what was asked, and changes no other time.
- Apart from the store's code, those calls can only panic if the time's runner is missing, which no change can cause.
- The actions that the server offers a person for a time are just those that it allows them.
- A time is found to have nobody to decide it just when no account may confirm, reject or rule on it, leaving out those that are disabled or only invited. Fetching the accounts, and putting the answer on the desk's cards, is only tested.
- A submission is refused just when its runner is unknown or had no class, or it's too fast, has the wrong kind of wind reading or a hidden character in its meet, is dated before 1900 or after today, or is a duplicate. Otherwise it's saved as it was sent, with no race.
- A sheet is accepted just when each row could be submitted singly and is for a different runner, the race has started, and any race that it joins has the same wind, room for them and none of its runners. That's given that it matches one race at most, which holds unless an earlier release saved twin races. A sheet for those is only tested. Each row then becomes one waiting time, in the race that the sheet matches or else a new one, and no other time changes. Reading a typed time such as 1:02.35, and saying what's wrong with each row, is only tested.
- An amendment is accepted just when the official could reject the time as they saw it, and the new figures differ and could be submitted, whatever the meet is called. If the time is in a race, the race has to have started, and its wind can only change if it has no other time.
- An amendment marks the wrong figures "Amended", and saves the right ones as waiting, both in the official's name. They keep any start time, and stay in their race unless the wind changed. No other time changes, and no confirmed time comes or goes.
- "Confirm all" is accepted just when an official has seen the race as it is now and may confirm one of its times singly. It then confirms just those. "Strike out the race" is accepted just when they've seen it as it is now, it has a waiting or confirmed time, the reason isn't blank, and they could reject or strike out each of those singly. It then does so. Each time is saved as it would be singly, and no other changes. That a refused call saves nothing rests on the store.
- A search is refused just when it's too long, and the function that reads it is only ever given a short one. The limit is 1,000 bytes each for the words, the filters and the order, and the proof takes that figure from the code. That nothing else spends time on a long search is only tested, by test/long_search.py.

**A race's page:**
- It's sent with just the race's times that the viewer may see, which for a visitor are those that were ever confirmed. It's refused just when there are none. Their order, and that the refusal reads as for a race that never existed, is only tested.
- An official who may strike it out is also sent just the waiting and confirmed single times with its date, event and wind. That the page lists them is only tested.

**Birth dates:**
- Unless you're an official or the runner's coach, a birth date makes no difference to what you're sent for the board, a history, a search, a time's page, a race's page, a runner's page or your latest times, or to their refusals. The list of runners depends on it only through the runner's class today. src/privacy.stet needs a proof for each new query.
- The compiler checks that nothing unwraps one, except to show it to those people or to work out a class. New code could still find one out by comparing it with guesses, which only src/access.tests would catch.

## What's checked at run time
- Each rule about mutations is also checked on every change, which saves nothing if one fails. The exceptions are that no protester strikes a time out, that an amendment leaves just one version waiting, and that no birth date is set before 1900. Those are proved, and are left to the mutations themselves.
- That one race isn't entered as two is checked on every change. A new release doesn't check it as it starts, since an earlier one may have saved twins.
- The proofs don't cover rows that another release saved. A new release checks those as it starts, for ids, duplicates, second protests, classes and races.

## What's only tested
- All that the screens draw, including the chart, which record is the latest, which are marked "Equalled", and how long each stood.
- The rest of what the server works out: personal bests, the records and former records on a runner's page, whether a time's page calls it a record, the times that are "fast enough, but not records", and which waiting times carry a warning. src/season.tests compares those with a plain model, over generated seasons. So do src/latest_record.tests for the latest record, and src/effects.tests for which holders an official is told of. A time's history, its amendments, which corrections a runner's page lists, searching, the desk's cards and their order, and the other effects of a decision have examples alone.
- That no reply tells a visitor of a waiting, rejected or amended time, a runner with no confirmed time or a protest's grounds, or gives an email address to anyone but an admin. That no mutation's reply gives away a birth date, and that no id gives away a race's hidden times.
- That a valid runner or correction is accepted, and the rest of accounts and invitations, including that the server stops if a new admin's ADMIN_NAME is taken or has a hidden character.
- That old data still opens and works, with twin runners, accounts or races, hidden characters, a time that its own official confirmed, dates before 1900 or no races.
- Lost replies, crashes, and people acting at once. Each of ten such clashes is run about 200 times, with different delays and orders.

## Limits
Nobody can tell for sure which race a single time was in, so striking out a race leaves every single time as it is, even one that holds a record. The race's page lists those with its date, event and wind, and an official has to decide each singly.

Names are compared without regard to the kinds of apostrophe and hyphen that NOTES.md lists. Other look-alikes can get through, such as a Cyrillic `е` for a Latin `e`, or `DeAndre` beside `De Andre`. Twins that are already saved aren't merged.

The app knows accounts, and not people, so "nobody" above means no one account. It can't tell that two names are one person, so an admin could open a second account under another name, and confirm their own times. A runner's classes can reveal the school year in which they were born.

## Finding your way
- src/record_line.stet works out the records, and share/ has the classes, the events and the wind limit.
- src/state.stet and src/marks.stet have what's saved, and src/rules.stet says how it may change. src/validity.stet says what's true of all of it.
- src/sheets.stet enters a race, src/races.stet shows it, and src/decisions.stet decides it. A race has no row of its own, but is the times that share its id.
- src/amendments.stet amends a time, by closing it and adding another version that has the first one's id.
- src/access.stet says who may see and do what, and src/links.stet says whose time it is. Most other files in src/ export what the screens in site/src/ call.

The page uses Stet's look, data tables, dialogs, menus, toasts, tooltips and combobox. The board isn't a data table, since it's a fixed set of plaques with nothing to sort or filter. The events on a record's page are links and not tabs, so that each record has its own address, and so is the choice between one time and a race. The chart is plain SVG, since there's no part for one. A sheet's rows and a race's card are a form and a list of decisions, and not data tables. A sheet's runners use the plain combobox, since SearchableSelect would stop the form at an unlisted name before the other rows could say what's wrong with them.

## Putting it online
Stet's pages are experimental, and `stet doc KNOWN.pages` lists their known bugs.

For a hosting service, run `stet release --verify --target x86_64-linux-gnu` and then `stet deploy docker`, which adds a Dockerfile and out/backup. Ship everything in out/, and give it these settings. `stet doc DEPLOY BACKUPS` has the rest.
- HOST=0.0.0.0 serves other machines, and PORT is 8080 by default. HOSTS lists the names that people call it by, separated by commas, such as notes.example.com or a router's nas.lan or nas.fritz.box. The server refuses any other, apart from an address or a local name such as localhost.
- STET_BEHIND_PROXY=https says that a proxy in front of it handles TLS. With no proxy, as on a local network, set it to `none`. Passwords and cookies then travel unencrypted.
- DATA is the folder that it saves in, which has to be on a disk that lasts. After the first start, set DATA_THERE=1, so that it won't start empty if that disk is missing. Back it up with `out/backup --from FOLDER --to NEW_FOLDER`, and never with cp.
- A release from before there were amendments refuses to start on data that this one has saved, so back up before you upgrade.
- ADMIN_EMAIL and ADMIN_PASSWORD add an admin, and ADMIN_NAME is the name that's published with their decisions. Admins can demote or disable each other. Use an address that's yours, since its mail can reset the password. If no admin can sign in, a new address adds another. They need a name that no account has, or the server stops and asks for another ADMIN_NAME.
- SMTP is the mail relay's HOST:PORT, and SMTP_LOGIN is user:password@HOST if it needs a login. MAIL_FROM is the sender's address, and SITE_URL is where a mail's links lead.
