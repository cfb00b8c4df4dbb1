# Income for Heating Help

Households hand in irregular earnings a month at a time, with pay stubs if they have them, and a caseworker accepts or returns each month. The app turns the last 1, 3 and 12 months into yearly figures, and uses the one that gets the household the most help with heating. It names the missing months that would open up another period, and says how little they'd have to come to for the help to rise. That result is an estimate until a caseworker grants it from a season's fund, on its case or with Grant all on the office's list, and the award's payments are then recorded. For an auditor, the history keeps what each decision and grant rested on, and staff can read every change to the bands and the seasons. NOTES.md has the rules and the open questions.

    ADMIN_EMAIL=you@example.com ADMIN_PASSWORD=a-long-password stet run --watch

That needs Node 22.15 or later. Open http://127.0.0.1:8081, sign in, set the **Income bands** and the **Seasons**, and invite caseworkers under **People**. Applicants create their own accounts, with a mailed code, which `stet run` prints. Any admin can demote or disable another.

share/ works out a result, beginning with periods.stet. src/ is the server: state.stet has what's saved, rules.stet and money_rules.stet what no change may break, and access.stet who may see what. site/ is the page. To check it all, run `stet prove --thorough` and `stet test --thorough --scripts`.

## What's proved
Of the calculation, for any twelve months and any bands that can be saved (share/):
- A period counts exactly when all its months are accepted, so a blank month is never part of a result. Its yearly figure is its total times 12, 4 or 1.
- The lowest figure is chosen, and a tie goes to the shorter period. Another accepted month never raises it.
- The help is that of the first band whose limit, for the household's size, the figure is within. A lower figure or a larger household never gets less.
- A result has each of the three periods once, with its own figure. Its missing months are exactly its blank and returned ones, and its waiting months exactly those that wait.
- Once there's a result, the room that a period's missing months are given is exact to the cent. If its waiting months are accepted as they are, staying within the room gets at least the help that was held out. Going over it, or completing a period that was given none, gains nothing by that period.
- The advice is only that nothing more is needed if no amounts for the rest of the twelve months could get more help. That says nothing about applying again.
- An application is in the season that has the month in which it was made, and has expired just when the month after that season's last has ended. The advice says that it has expired, or is outside every season, just when that's so.
- The season that's picked for the office's list is the latest that has begun, or else the next. That the list starts on it is only tested.

Of what the server works out and saves (the claims in src/):
- What an applicant or a caseworker is sent about a household comes from its own saved size and twelve months, latest first, and the saved bands. Each month has its saved amount, status and reason. The office's list has the same yearly figure and help, though its order and that it misses nobody are only tested.
- The awards and payments that an applicant or a caseworker is sent about a household are just its saved ones. An award has its latest lowering's reason just while its amount is what that lowering left. The office's list has the same award for its season, and what's paid is the sum of the payments that aren't voided. The three filters, the fund's figures on the screen, and when a result is called an estimate are only tested.
- The details, the amounts, the payments and the reasons for a lowering or a voiding that are saved are the ones that were sent. That's only tested of a season's months and fund.
- A grant on a case only goes through if the application hasn't expired, and its season and all that its line keeps are as the caseworker's page sent them. That a change to the present award, or a month that's accepted anew with the same amount, also stops it is only tested. A lowering only goes through if the award is as it was sent.
- Grant all's queue has just the households whose unexpired application is that season's, whose result gives more than their award, and whose award isn't lowered. It covers the earliest, with ties by name, and stops just at the first rise that the fund can't cover.
- Grant all never undoes a lowering. Nor does it grant a household while an earlier one in that queue goes without, unless that's the caseworker's own. It only goes through if the households and rises that it grants are the ones that the page sent, and it changes no other award. That it goes through when they are, that the page sends what it asked about, the figures in its question and its answer, and its mail are only tested.
- A caseworker can always record a payment that fits in another household's award, whatever has become of the application.
- A decision only goes through if the household's size and those months' amounts, notes, statuses and documents are still as the caseworker's page sent them, and it changes no other month. That the page sends what the caseworker had seen, and that Accept accepts and Return returns, are only tested.
- Each line of history that's sent has the amount, note and document names that were saved on it. Each record of the bands or a season that's sent is as it was saved, and goes only to staff. Their order, and that none is left out, are only tested.
- Any document that a line keeps is found by its month and number, for the applicant and for staff, whatever has become of the month. That its file stays on disk and is sent unchanged is only tested.
- Someone who hasn't applied can apply, and an applicant can read their household and hand in any of its months that isn't accepted, from a screen that's up to date and within the daily limit below. That other valid requests go through is only tested.

Of every change that the server can save (src/rules.stet and src/money_rules.stet):
- Only its applicant applies for a household, sets a month's amount or changes its documents.
- Only a caseworker or an admin accepts or returns a month, and never their own.
- Only an admin sets the bands. There are one to eight, each with higher limits and less help than the one before.
- Each change to the bands adds one record of who made it, when, and the whole bands before and after. There's no record unless a figure changed, and none is rewritten or removed.
- Only an admin adds or changes a season, and each change adds one true record, which is never rewritten. No season is removed or overlaps another, and one that has an award is only extended at the end.
- No change takes an award's payments over its amount, or a season's total over its fund. That total moves by just as much as the season's awards do.
- Only a caseworker or an admin changes an award or its payments, and never their own. Each change is one grant, lowering, payment or voiding, and has a line that tells all of it. So nothing else changes an award, and no payment is rewritten or removed.
- A grant raises the award to exactly the help that the saved size, accepted months and bands give, for the season in which the application was made. Its line keeps those figures.
- An accepted month and its documents don't change until it's returned, and a returned month isn't decided until it's handed in again.
- No month outside the application is handed in, decided or given documents, and an application's last month never moves back.
- Nobody changes the size of their own household while its last month is accepted.
- Each change to a household or to a month's income or status adds a line to the history, which says what changed, who changed it and when. No line is added for something that didn't happen, and none is rewritten. That no line comes twice is only tested.
- Each new acceptance or return keeps the month's amount, note and documents as they were. A document never changes, and a new one's number is higher than the last that its month gave out.
- Removing a document adds a line, which keeps it, just when its month has been decided on since it was attached. That other documents are deleted is only tested.
- An applicant can't hand in a month, change their details or remove a kept document while their history has gained 200 lines in the last 24 hours.

These rules are about changes, so they say nothing of rows that another release saved.

Of privacy (src/privacy.stet):
- A query can only look inside a household's details, months, documents, awards or history through one function, which opens them just for their applicant and for staff. The rows' keys aren't hidden from a query, and nor is the index of which lines are lowerings.
- No other household, and no fund, makes any difference to the reply or the refusal that an applicant gets when they read their own household or ask for a case, the office's list or its queue, another's history or document, or whether a document of their own is kept. Nor does it when they apply, apply again, change details, hand in a month, remove a document, or try to decide on a month, change an award, grant all or set a season. The lines in their own history are all their household's.
- An applicant's reply about the bands or their records depends only on the present bands, and one about the seasons, their funds or their records only on the seasons' months.

That trusts sign-in to say who is calling, and says nothing of how long a reply takes. Uploads, the sending of a document, the spreadsheet, the accounts' routes and any export that's added later are only tested for leaks, by src/access.tests.

## What isn't proved
These are checked on every save: an application's months have ended (to within a day, for time zones), and only staff set someone else's name.

The rest is only tested. That includes all that the page shows and how it words the advice, which month an application ends with, which month it is by the office's clock, people acting at once, lost replies and crashes, the spreadsheet, a download's name, the limits on saves and files, and the mail. src/model.tests also compares the running server with a plain model, on generated steps.

## Limits
- The office's list is worked out whole and paged in the browser. With 4,500 households that nearly all had an award, that took about 50 ms and 1.3 MB. The time grows in step with the list, which each change works out again for every caseworker who has it open. Past a few thousand, page it on the server.
- Grant all is one change, which other saves wait for. With 4,500 households, its question took 44 ms, and granting 4,420 of them took about 220 ms. From those sizes, its reply is too large to keep for a repeat past some 7,000 households under To grant. A lost reply would then go untold, though nobody is granted twice. One press can't grant more than some 45,000.
- An award's payments are saved and sent together, so each takes longer than the last. With 1,500 of the longest on one award, the next took 15 to 25 ms, and the household's screen was 1.6 MB.
- The app records payments and sends no money. It doesn't notice one that's entered twice, if both fit in the award.
- An account has 500 MB or 1,000 files. Kept documents count toward that for good, once each, even after they're removed from their month. So do all the documents of a month that has left the twelve. Nobody can free that room, so an account that fills it can attach no more.
- Decisions and bands from before they were kept can't be shown as they were. Such a decision's line has no amount, note or documents. All the documents that its month had at the upgrade count as kept, even one that came after the decision. If one is removed, it opens from the line that says so, and once the month has left the twelve, no screen lists the rest.
- Removing a document, or opening one that was removed, searches the household's history. With 73,000 lines, which is a year at the daily limit, that took up to 43 ms.
- An email address is enough to join, and every rule and limit goes by account. So the office has to see to it that its staff have one account each, or a caseworker could accept their own months. A stranger with many accounts could still fill the server.
- The history and the records of the bands and the seasons show people by name, and each admin that ADMIN_EMAIL adds is called Admin. So invite admins under their own names.
- Nothing stops one home from applying twice, and each account can have its own award. A caseworker can search by address, and return a duplicate's last month.
- A photo is kept as it came, so a caseworker may be able to tell where it was taken. The form says so.

## Stet's parts
The page uses the starter's look, data_table, dialog, menus, tabs, toasts, uploads, avatar and icons. There's no part for charts. It leaves:
- data_table for the twelve months, which are a fixed list with notes, links and forms in its rows, and nothing to sort or search.
- data_table's grid for editing the bands, which are only valid together, and so are one form.
- diff_view for the changes to the bands and the seasons. It compares lines or paragraphs, and these are figures, so each is marked where it stands.
- data_table for a change to a season, which is three figures, and for the seasons' months as an applicant sees them, which are a plain list.
- tooltips for the chart, whose figures are all in the list below it.
- zoomable for pay stubs. Many are PDFs, so all are left to the browser.
- relative_time, since a case's history needs exact dates.

## Putting it online
Stet's pages are experimental. After changing a saved type, run `stet accept`. Back up the data before an upgrade, since an earlier release refuses data that has a newer one's fields.

For a hosting service, run `stet release --verify --target x86_64-linux-gnu` and then `stet deploy docker`, which adds a Dockerfile and out/backup. Ship everything in out/, and give it these settings. `stet doc DEPLOY BACKUPS` has the rest.
- HOST=0.0.0.0 serves other machines, and PORT is 8080 by default. HOSTS lists the names that people call it by, separated by commas, such as notes.example.com or a router's nas.lan or nas.fritz.box. The server refuses any other, apart from an address or a local name such as localhost.
- STET_BEHIND_PROXY=https says that a proxy in front of it handles TLS. With no proxy, as on a local network, set it to `none`. Passwords and cookies then travel unencrypted.
- DATA is the folder that it saves in, which has to be on a disk that lasts. After the first start, set DATA_THERE=1, so that it won't start empty if that disk is missing. Back it up with `out/backup --from FOLDER --to NEW_FOLDER`, and never with cp.
- TZ is the office's time zone, such as America/Chicago, which decides when a month has ended, and so when an application expires.
- ADMIN_EMAIL and ADMIN_PASSWORD add an admin. Use an address that's yours, since its mail can reset the password. If no admin can sign in, a new address adds another.
- SMTP is the mail relay's HOST:PORT, and SMTP_LOGIN is user:password@HOST if it needs a login. MAIL_FROM is the sender's address, and SITE_URL is where a mail's links lead.
