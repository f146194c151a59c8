# Sprint Records

A Jamaican school's sprint record board. Coaches enter runners and submit times. Officials confirm them and rule on protests, and are told beforehand what each decision would do to the records. Visitors see the records, everyone who held each one before, and who decided what. The line of holders is never saved, but is worked out from the race dates whenever it's shown.

[NOTES.md](NOTES.md) has the rules, and the questions that the school should settle first.

## Starting it

    ADMIN_NAME="Mrs Grant" ADMIN_EMAIL=you@example.com ADMIN_PASSWORD=a-long-password stet run --watch

Open http://127.0.0.1:8081, sign in, and invite coaches and officials from People, in the menu under your name. `stet run` prints each invitation's link in place of mailing it. It takes two people to get a time on the board. With no settings, the server shows an empty board that nobody can sign in to.

    stet prove --thorough
    stet test --thorough --scripts    # needs Node 22.15 or later, as --watch does
    stet accept                       # after a change to the saved types

## What's proved
For any set of times:
- The line has just the times that count and that no such time had beaten by the end of their race day, in date order. So the order of confirming makes no difference, and equal times share.
- A time that's waiting, was rejected or struck out, or had a tailwind over +2.0 m/s is never in the line, and keeps nobody out of it.
- The current holders are just the times that count and that no such time beats.

For every mutation, including any that's added later:
- Only an official confirms, rejects or strikes out a time or rules on a protest, and never on a time that they submitted. Nobody rules on their own protest.
- Each submission, decision and protest is saved under the account that made it. No time is edited, and no decision is changed or deleted.
- A protest only ends in a ruling, which strikes the time out if it's upheld, and otherwise doesn't.
- No time is saved with a date after today. Working out today's date in Jamaica is only tested.
- A time is saved in the one class whose ages include its runner's. Working out that age, and the ages of each class, are only tested.

The one function that hands out a birth date only gives it to an official or the runner's coach. The compiler checks that nothing else reads one, except to work out a class.

## What's only tested
- Fetching a class's times for the line, and all that the screens show, including margins, the chart, personal bests and the effects of a decision.
- That an allowed action succeeds and saves what was asked for, even with a stale screen, a lost reply, a crash or two people acting at once.
- That no reply gives a visitor a waiting time or a protest's grounds, or gives a birth date or an email address to someone who may not see it.
- Who may correct a runner, and that a correction moves no time to another class. Those two are also checked on every change.

The app knows accounts, and not people, so an admin could invite themselves under a second address and confirm their own times. A runner's classes can reveal the school year in which they were born.

## Finding your way
- src/record_line.stet works out the records, and share/ has the classes, the events and the wind limit.
- src/state.stet and src/marks.stet have what's saved, and src/rules.stet says how it may change.
- src/access.stet says who may see and do what. Most other files in src/ export what the screens in site/src/ call.

The page uses Stet's look, data tables, dialogs, menus, toasts, tooltips and combobox. The board isn't a data table, since it's a fixed set of plaques with nothing to sort or filter. The events on a record's page are links and not tabs, so that each record has its own address. The chart is plain SVG, since there's no part for one.

## Putting it online
Stet's pages are experimental, and `stet doc KNOWN.pages` lists their known bugs.

For a hosting service, run `stet release --verify --target x86_64-linux-gnu` and then `stet deploy docker`, which adds a Dockerfile and out/backup. Ship everything in out/, and give it these settings. `stet doc DEPLOY BACKUPS` has the rest.
- HOST=0.0.0.0 serves other machines, and PORT is 8080 by default. HOSTS lists the names that people call it by, separated by commas, such as notes.example.com or a router's nas.lan or nas.fritz.box. The server refuses any other, apart from an address or a local name such as localhost.
- STET_BEHIND_PROXY=https says that a proxy in front of it handles TLS. With no proxy, as on a local network, set it to `none`. Passwords and cookies then travel unencrypted.
- DATA is the folder that it saves in, which has to be on a disk that lasts. After the first start, set DATA_THERE=1, so that it won't start empty if that disk is missing. Back it up with `out/backup --from FOLDER --to NEW_FOLDER`, and never with cp.
- ADMIN_EMAIL and ADMIN_PASSWORD add an admin, and ADMIN_NAME is the name that's published with their decisions. Admins can demote or disable each other. Use an address that's yours, since its mail can reset the password. If no admin can sign in, a new address adds another.
- SMTP is the mail relay's HOST:PORT, and SMTP_LOGIN is user:password@HOST if it needs a login. MAIL_FROM is the sender's address, and SITE_URL is where a mail's links lead.
