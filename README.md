# Sprint Records

This is the sprint record board of a Jamaican school, built so that nobody can argue with it. Coaches enter runners and submit their times for 100 m, 200 m and 400 m, singly or a whole race on one sheet. Officials confirm those times, amend slips and rule on protests. Anyone can see each age class's records, everyone who held them before, and who decided what.

[SPEC.md](SPEC.md) is the school's brief, and [NOTES.md](NOTES.md) has the rules.

## Setting your first record
Nobody confirms their own time, so this takes two people. You'll be both Mrs Grant, an admin, who is an official too, and Ann, a coach. Start the server in this folder, and wait for it to print `ready`.

    ADMIN_NAME="Mrs Grant" ADMIN_EMAIL=grant@example.com ADMIN_PASSWORD=a-long-password stet run

1. Open http://127.0.0.1:8080, press **Staff sign-in**, and sign in with that address and password.
2. Choose **People** from the menu under Mrs Grant's name. Enter `Ann` and `ann@example.com`, leave her role as coach, and press **Invite**.
3. The server prints the invitation in its log, in place of mailing it. Find the link under "You're invited", open it in a private window, set the password `another-long-password`, press **Sign in with it**, and sign in as `ann@example.com`.
4. As Ann, go to **Runners** and press **Enter a runner**. Enter `Ava Brown`, who runs with the Girls and was born on 15 March 2010, and press **Save runner**.
5. Go to **Submit**. Enter the meet `Sports Day` and the date 7 March 2026, and leave the event as 100 m. Type `Ava` and pick her from the list. Enter the time `12.60` and the wind `+1.0`, and press **Submit time**.
6. In Mrs Grant's window, go to **Desk**. Ava's card says "It would be the first record in this class and event." Press **Confirm**, and then **Confirm** again when you're asked.
7. Go to **Board**. The Girls' Class 2 record for 100 m is now 12.60, by Ava Brown, and visitors see it without signing in.

Everything is saved in data/. To start again, stop the server and delete that folder.

## What's proved, and what's only tested
These are proved of the server:
- The board and each record's history have just the right holders, oldest first, whatever order the times were confirmed in. A time that's waiting, rejected, struck out or wind-assisted is never one of them.
- Each waiting or confirmed time is in the class that its runner's birth date gives.
- Only officials decide, and never on their own time, however often it was amended or submitted afresh. Nobody rules on their own protest.
- Each runner, correction, submission, protest and decision is saved under the account that made it, whose name then never changes. No submitted time is edited, and no decision is changed or deleted.
- No time is dated after today, or is waiting or confirmed twice, and every 100 m and 200 m time has its wind. A race's times share its details.
- A submission, sheet, amendment, withdrawal, protest or decision is accepted just when the rules allow it, and then changes just the times that it should.
- A race's page is sent just the times that its viewer may see.
- The public pages, a coach's latest times and the list of runners give away nothing of a birth date but a class, except to officials and the runner's coach. Each new query needs its own proof of that, in src/privacy.stet.

The proofs have these gaps:
- They stop at the server's reply, and most say nothing of a call that panics. They take the library's word for the store, the clock and who is signed in.
- Which spellings are one name, which characters are hidden or leave a reason blank, and how a typed time such as 1:02.35 is read are only tested.
- The limit of ten times to a race rests on a count that isn't proved to count the right ones.
- Three rules are checked on every call that could break them, and not proved. They're that one race isn't entered as two, that an amendment doesn't overfill its race, and that someone whose invitation is renamed or withdrawn hasn't acted.
- They don't cover rows that another release saved. A new release checks those as it starts, for ids, duplicates, second protests, classes and races, but not for twin races. That old data works, including a sheet that matches twin races, is only tested.

Everything else is only tested, some of it against a plain model:
- That includes all that the screens draw, the latest record, personal bests, a runner's records, a time's history, search results, the desk with its warnings and forecasts, and the words of each refusal.
- It includes accounts and invitations, that a valid runner or correction is accepted, and that an overlong search is refused quickly.
- It includes that no other reply shows a visitor an unconfirmed time, its runner or a protest's grounds, that no id hints at a hidden time, that only admins see email addresses, and that no mutation's reply gives away a birth date.
- It includes lost replies, crashes, and people acting at once.

## Limits
The school has to trust its officials in these ways:
- One official can rename a record's holder, unless they entered that runner. Only the runner's page shows it.
- One official can remove a coach's waiting time without a reason, by amending it and then withdrawing the amendment.
- An official can confirm figures that they once submitted and withdrew, or that they typed with another wind, if someone else submits them.
- The official who confirmed a time may rule on a protest against it. One whose protest was upheld may strike the time out alone, if it's submitted afresh and confirmed.
- The app knows accounts, and not people. An admin could open a second account under another name, and confirm their own times.

Some results can't be recorded as they happened:
- Hand times rank with electronic ones, though they run about 0.2 s fast.
- A runner's equal heat and final can't both be entered if they have one wind, which is always so for 400 m.
- A race's wind can't be amended, unless the race has just one time. It has to be struck out and entered again.
- Striking out a race leaves every single time as it is, even one that was run in it. The race's page lists those with its date, event and wind, for an official to decide singly.
- The classes are the school's own, and haven't been checked against ISSA's rule book. A runner's classes can reveal the school year in which they were born.

Coaches should watch for these:
- A colon means minutes, so `12:50` is saved as 770.00, with no warning.
- Leaving a sheet loses it, so enter any missing runner first.
- "Your latest" has just ten times, and nothing else tells a coach of an amendment. Older times are under **Times**.
- Names that look alike can be entered as two runners, as with `DeAndre` and `De Andre`, or a Cyrillic `е` for a Latin `e`. Twins are never merged.

## Working on it

    stet run --watch                  # serves each edit at http://127.0.0.1:8081
    stet prove --thorough
    stet test --thorough --scripts    # needs Python 3, Chromium, and Node 22.15 or later, as --watch does
    stet accept                       # after a change to the saved types

- The code calls a submitted time a mark. src/state.stet and src/marks.stet have what's saved, src/rules.stet says how it may change, and src/validity.stet says what's true of all of it.
- src/record_line.stet works out the records whenever they're shown, so they're never saved. share/ has the classes, the events, the wind limit and the order of a day's times.
- src/times.stet, src/sheets.stet and src/amendments.stet add times, with the checks in src/run_checks.stet and src/meet_names.stet. src/decisions.stet and src/protests.stet decide them, as src/shown_times.stet showed them.
- src/access.stet says who may see and do what, and src/links.stet says whose time it is.
- The screens are in site/src/, and what several of them show is in files of its own, such as time_parts.stet, time_fields.stet and time_table.stet.
- src/helpers.tests has what the tests share, and src/old_releases.tests saves data as earlier releases did.

The page uses Stet's look, data tables, dialogs, menus, toasts, tooltips and combobox. The board, a sheet's rows and a race's card aren't data tables, since they have nothing to sort or filter. Events and the choice between one time and a race are links and not tabs, so that each has its own address. The chart is plain SVG, since there's no part for one. A sheet uses the plain combobox, since SearchableSelect would stop the form at an unlisted name before the other rows could say what's wrong with them.

## Putting it online
Stet's pages are experimental. For a hosting service, run `stet release --verify --target x86_64-linux-gnu` and then `stet deploy docker`, which adds a Dockerfile and out/backup. Neither that last step nor a backup has been tried for this app. Ship everything in out/, and give it these settings.
- HOST=0.0.0.0 serves other machines, and PORT is 8080 by default. HOSTS lists the names that people call it by, separated by commas. The server refuses any other, apart from an address or a local name such as localhost.
- STET_BEHIND_PROXY=https says that a proxy in front of it handles TLS. With no proxy, as on a local network, set it to `none`. Passwords and cookies then travel unencrypted.
- DATA is the folder that it saves in, which has to be on a disk that lasts. After the first start, set DATA_THERE=1, so that it won't start empty if that disk is missing. Back it up with `out/backup --from FOLDER --to NEW_FOLDER`, and never with cp. Do so before you upgrade, since a release from before there were amendments won't start on this one's data.
- ADMIN_EMAIL and ADMIN_PASSWORD add an admin, and without one nobody can sign in. Use an address that's yours, since its mail can reset the password. ADMIN_NAME is published with their decisions, and the server stops if another account has it. Admins can demote or disable each other, and if none can sign in, a new address adds another.
- SMTP is the mail relay's HOST:PORT, and SMTP_LOGIN is user:password@HOST if it needs a login. MAIL_FROM is the sender's address, and SITE_URL is where a mail's links lead.
