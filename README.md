# Income for Heating Help

Households hand in irregular earnings a month at a time, with pay stubs if they have them, and a caseworker accepts or returns each month. The app turns the last 1, 3 and 12 months into yearly figures, and uses the one that gets the household the most help with heating. It names the missing months that would open up another period, and says how little they'd have to come to for the help to rise. That result is an estimate until a caseworker grants it from a season's fund, on its case or with Grant all on the office's list, and the award's payments are then recorded. For an auditor, the history keeps what each decision and grant rested on, and staff can read every change to the bands and the seasons. NOTES.md has the rules and the open questions.

    ADMIN_EMAIL=you@example.com ADMIN_PASSWORD=a-long-password stet run --watch

That needs Node 22.15 or later. Open http://127.0.0.1:8081, sign in, set the **Income bands** and the **Seasons**, and invite caseworkers under **People**. Applicants create their own accounts, with a mailed code, which `stet run` prints. Any admin can demote or disable another, which withdraws the invitations of theirs that haven't been accepted.

share/ works out a result, beginning with periods.stet. src/ is the server: state.stet has what's saved, rules.stet and money_rules.stet what no change may break, and access.stet who may see what. site/ is the page. To check it all, run `stet prove --thorough` and `stet test --thorough --scripts`.

## What's proved
These proofs are about the calculation and the server. They trust sign-in to say who is calling and in what role, and "their own" means the same account's. What the page shows and sends is only tested, as is the rest of [What isn't proved](#what-isnt-proved).

The calculation, for any twelve months and any bands that can be saved (share/):
- A period counts exactly when all its months are accepted, so a blank month is never part of a result. Its yearly figure is its total times 12, 4 or 1.
- The lowest figure is chosen, and a tie goes to the shorter period. Another accepted month never raises it.
- The help comes from the first band whose limit, for the household's size, the figure is within. A lower figure or a larger household never gets less.
- A result has each of the three periods once, with its own figure. It names exactly the months that are missing (blank or returned), and those that wait for review.
- Once there's a result, a period may say how much its missing months can add up to for the help to rise. That's exact to the cent, if its waiting months are accepted as they are. Staying within it gets at least the help that was named. If they go over it, or no such sum was given, that period gains nothing.
- Nobody is told that nothing more is needed while the rest of their twelve months could get them more help. Applying again might still get them more.
- An application belongs to the season in which it was made, and expires once the month after that season's last has ended. The advice says that it has expired, or is outside every season, exactly when that's so.
- The rows for To grant are put in the same order as Grant all's queue, with none lost or added. That the table draws them so is only tested.
- The usual season is the latest that has begun, or else the next. That the office's list starts on it is only tested.

What the server sends (the claims in src/):
- A household's result comes from its own saved size and twelve months, and the saved bands. Each month has its saved amount, status and reason for return.
- A household's awards and payments are exactly its saved ones. A lowered award has the latest lowering's reason, until a grant changes its amount.
- The office's list has the same yearly figure, help and award. Households with a month to review come first, by the longest wait, and the others follow in Grant all's order. How long each has waited, that the list misses nobody, its filters, its totals and what's called an estimate are only tested.
- Payments are added up without the voided ones. That this sum is what the list and an award show as paid is only tested.
- Each line of history, and each record of the bands or a season, is sent as it was saved. Those records go only to staff. Their order, and that none is left out, are only tested.
- The applicant and staff can find any document that the history keeps, whatever has become of its month. That its file stays on disk and is sent unchanged is only tested.

What the server does when it's asked (the claims in src/):
- A household's details, a month's amount and note, a payment, a lowering and a voiding are saved as they were sent. That's only tested of the bands, a season, and the reason for a return.
- Accepting or returning a month is refused unless the household's size and the month's amount, note, status and documents are as the caseworker's page had them. It changes no other month. That Accept accepts and Return returns is only tested.
- A grant on a case is refused if the application has expired, or if its season or any figure behind the result isn't as the page had it. It's also refused if the award has changed, or a month was accepted anew with the same amount, but that's only tested.
- A lowering is refused unless the award is as the page had it.
- Grant all's queue has exactly the households that are due more: their application is that season's and hasn't expired, their result gives more than their award, and their award isn't lowered. That none is in it twice is only tested.
- Grant all goes by each application's saved time, with ties by name, and stops at the first rise that the fund can't cover. It passes over nobody but the caseworker's own household. That the saved time is when they last applied is only tested.
- Grant all never undoes a lowering. It grants exactly the households and rises that the page sent, or else none, and changes no other award.
- An admin can shorten a season to end in the present month or later, unless a clock that was set back has left an application in a later month. If it has an award, it can't be shortened to any earlier month, so no application expires on the spot. Changing a season changes no award.
- Someone who hasn't applied can apply. An applicant can read their household, and hand in any of its months that isn't accepted, if their screen is up to date. A caseworker can record any payment that fits in another household's award, whatever has become of the application. Daily limits still apply, and that other valid requests go through is only tested.

Every change that the server can save (src/rules.stet and src/money_rules.stet):
- Only its applicant applies for a household, sets a month's amount or changes its documents.
- Only a caseworker or an admin accepts or returns a month, or changes an award or its payments, and never their own.
- Only an admin sets the bands. There are one to eight, each with higher limits and less help than the one before.
- Only an admin adds or changes a season. No season is removed or overlaps another, and one that has an award keeps its first month and every application.
- Each change to the bands or a season adds one record of who made it, when, and the figures before and after. There's no record without a change, and none is rewritten or removed.
- No change takes an award's payments over its amount, or a season's total over its fund. That total moves by just as much as the season's awards do.
- An award changes only by a grant, a lowering, a payment or a voiding, and each has its line in the history. No payment is rewritten or removed. The date that's listed beside a payment is only tested.
- A grant raises the award to exactly the help that the saved size, accepted months and bands give, for the application's season. Its line keeps those figures.
- An accepted month and its documents don't change until it's returned, and a returned month isn't decided until it's handed in again.
- No month outside the application is handed in, decided or given documents, and an application's last month never moves back.
- Nobody changes the size of their own household while its last month is accepted.
- Each change to a household or to a month's income or status adds a line to the history, which says what changed, who changed it and when. No line is added for something that didn't happen, and none is rewritten. That no line comes twice is only tested.
- The line for an acceptance or a return keeps the month's amount, note and documents as they were. A document never changes, and no other takes its number.
- If a month has been decided on since a document was attached, removing that document adds a line, which keeps it. Removing any other adds no line. That it's then deleted is only tested.
- An applicant can't hand in a month, change their details or remove a kept document while their history has gained 200 lines in the last 24 hours.

These rules are about changes, so they say nothing of what another release saved.

Privacy (src/privacy.stet):
- A query can read a household's details, months, documents, awards and history only for its applicant or for staff. Which of those rows exist, and which lines are lowerings, isn't hidden from the server's own code.
- An applicant learns nothing about another household or a fund from the reply or the refusal to any of these:
  - reading their own household, or whether a document of theirs is kept
  - applying, applying again, changing details, handing in a month or removing a document
  - asking for a case, the office's list, Grant all's queue, or another's history or document
  - trying to decide on a month, change an award, grant all or set a season
- An applicant's history has only their own household's lines.
- An applicant learns only the present bands and the seasons' months, and nothing of how they were changed.

That says nothing of how long a reply takes. Uploads, the sending of a document, the spreadsheet, the accounts' routes and any export that's added later are only tested for leaks, by src/access.tests.

## What isn't proved
These are checked on every save: an application's months have ended, a season that has an award isn't shortened into the past (both to within a day, for time zones), and only staff set someone else's name.

The rest is only tested. That includes:
- all that the page shows, such as the advice's wording and the figures in Grant all's question and answer, that nothing typed garbles them, and that it sends what the caseworker saw
- which month it is by the office's clock, and so which month an application is made in and ends with
- who may give out roles, invite people and disable them, and that an invitation is withdrawn when its sender is disabled or demoted
- that a sign-in ends after 30 minutes without use, and that its screen then hides
- people acting at once, lost replies and crashes
- the spreadsheet, a download's name, the limits on saves and files, and the mail

src/model.tests also compares the running server with a plain model, on generated steps.

## Limits
- The office's list is worked out whole and paged in the browser. With 4,500 households that nearly all had an award, that took about 50 ms and 1.4 MB. The time grows in step with the list, which each change works out again for every caseworker who has it open. Past a few thousand, page it on the server.
- Grant all is one change, which other saves wait for. With 4,500 households, its question took 44 ms, and granting 4,420 of them took about 220 ms. From those sizes, its reply is too large to keep for a repeat past some 7,000 households under To grant. A lost reply would then go untold, though nobody is granted twice. One press can't grant more than some 45,000.
- Disabling or demoting someone withdraws their invitations in the same change, which other saves wait for. With 4,990 of them, which is about a day's most, that took about 90 ms.
- An award's payments are saved and sent together, so each takes longer than the last. With 1,500 of the longest on one award, the next took 15 to 25 ms, and the household's screen was 1.6 MB.
- The app records payments and sends no money. It doesn't notice one that's entered twice, if both fit in the award.
- An account has 500 MB or 1,000 files. Kept documents count toward that for good, once each, even after they're removed from their month. So do all the documents of a month that has left the twelve. Nobody can free that room, so an account that fills it can attach no more.
- Decisions and bands from before they were kept can't be shown as they were. Such a decision's line has no amount, note or documents. All the documents that its month had at the upgrade count as kept, even one that came after the decision. If one is removed, it opens from the line that says so, and once the month has left the twelve, no screen lists the rest.
- Removing a document, or opening one that was removed, searches the household's history. With 73,000 lines, which is a year at the daily limit, that took up to 43 ms.
- An email address is enough to join, and every rule and limit goes by account. So the office has to see to it that its staff have one account each, or a caseworker could accept their own months. A stranger with many accounts could still fill the server.
- Closing the browser doesn't end a sign-in, so for 30 minutes the next person at a shared computer can still use it, unless its owner signed out. A document that's open in a tab of its own, or was downloaded, isn't hidden.
- A sign-in from before the 30-minute limit runs its course, which is up to 30 days from when it began.
- An invitation from before the app saved its sender still works after they're disabled or demoted, until its week is up. Withdraw it under People, or send it again. Accounts that someone invited and that were accepted, and roles that they gave, stay too, so look through People when you remove an admin.
- The history and the records of the bands and the seasons show people by name, and each admin that ADMIN_EMAIL adds is called Admin. So invite admins under their own names.
- Nothing stops one home from applying twice, and each account can have its own award. A caseworker can search by address, and return a duplicate's last month.
- If a form goes away before it's saved, Stet's own notice ends by quoting what was typed in it, as it was typed. A mark in that can move the closing quotation mark, but none of the notice's words.
- A photo is kept as it came, so a caseworker may be able to tell where it was taken. The form says so.

## Stet's parts
The page uses the starter's look, data_table, dialog, menus, tabs, toasts, notices, uploads, avatar and icons. There's no part for charts. It leaves:
- data_table for the twelve months, which are a fixed list with notes, links and forms in its rows, and nothing to sort or search.
- data_table's grid for editing the bands, which are only valid together, and so are one form.
- diff_view for the changes to the bands and the seasons. It compares lines or paragraphs, and these are figures, so each is marked where it stands.
- data_table for a change to a season, which is three figures, and for the seasons' months as an applicant sees them, which are a plain list.
- tooltips for the chart, whose figures are all in the list below it.
- zoomable for pay stubs. Many are PDFs, so all are left to the browser.
- relative_time, since a case's history needs exact dates.

## Putting it online
Stet's pages are experimental. After changing a saved type, run `stet accept`. Back up the data before an upgrade, since an earlier release refuses data that has a newer one's fields.

For a hosting service, run `stet release --verify --target x86_64-linux-gnu` and then `stet deploy docker`, which adds a Dockerfile and out/backup. Ship everything in out/, and give it these settings. `stet doc DEPLOY BACKUPS` has the rest.
- HOST=0.0.0.0 serves other machines, and PORT is 8080 by default. HOSTS lists the names that people call it by, separated by commas, such as notes.example.com or a router's nas.lan or nas.fritz.box. The server refuses any other, apart from an address or a local name such as localhost.
- STET_BEHIND_PROXY=https says that a proxy in front of it handles TLS. With no proxy, as on a local network, set it to `none`. Passwords and cookies then travel unencrypted.
- DATA is the folder that it saves in, which has to be on a disk that lasts. After the first start, set DATA_THERE=1, so that it won't start empty if that disk is missing. Back it up with `out/backup --from FOLDER --to NEW_FOLDER`, and never with cp.
- TZ is the office's time zone, such as America/Chicago, which decides when a month has ended, and so when an application expires.
- ADMIN_EMAIL and ADMIN_PASSWORD add an admin. Use an address that's yours, since its mail can reset the password. If no admin can sign in, a new address adds another.
- SMTP is the mail relay's HOST:PORT, and SMTP_LOGIN is user:password@HOST if it needs a login. MAIL_FROM is the sender's address, and SITE_URL is where a mail's links lead.
