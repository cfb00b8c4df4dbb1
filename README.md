# Income for Heating Help

This web app is for an office that helps households pay for heating, and for the households whose income goes up and down. It turns a household's last 1, 3 and 12 months into yearly figures, and uses the one that gets it the most help.

- **Applicants** create their own accounts, and hand in their income a month at a time, with pay stubs if they have them. The app tells them which missing months could get them more help.
- **Caseworkers** accept or return each month. They grant the result from a season's fund, on its case or with Grant all, and then record the award's payments.
- **Admins** are caseworkers who also set the income bands and the seasons, and give out roles. Any admin can demote or disable another.

For an auditor, each household's history keeps what every decision and grant rested on, and staff can read every change to the bands and the seasons. NOTES.md has the rules in full.

## Try it with one household
You need Stet, and Node 22.15 or later. Start an empty server from this folder:

    ADMIN_EMAIL=you@example.com ADMIN_PASSWORD=a-long-password stet run --watch

1. Open http://127.0.0.1:8081, and sign in with that address and password.
2. Under **Income bands**, press **Set the bands**, **Start from an example** and **Save the bands**. Two people now get $900 on up to $16,000 a year, $600 on up to $24,000, and $350 on up to $32,000.
3. Under **Seasons**, press **Add a season**. Make the present month both its first and its last, enter a fund of 2000, and press **Save the season**.
4. Open the same address in a private window, and press **Create an account**. Join as Ann, with ann@example.com and a password of your choice. No mail is sent here, so copy her code from the server's terminal.
5. As Ann, enter a home address and 2 people, and press **Start my application**. Her twelve months are listed with the latest first. Use **Enter income** to hand in 1500, 1000 and 500 for the first three. She has "No result yet", since none is accepted.
6. As the admin, open Ann under **Households**, and press **Accept** beside her $1,500. That month times 12 is $18,000 a year, so her result is $600, in Band 2.
7. Press **Accept all 2 waiting months** and **Accept them**. The three months' $3,000 times 4 is $12,000 a year, which is lower, so her result rises to $900, in Band 1. It's still called an estimate.
8. Press **Grant** and **Grant it**. Ann's screen now says "This has been granted", with $900 awarded and $0 paid. **Households** shows that $1,100 of the $2,000 is left to award.

The admin does a caseworker's job in this example. A real office invites its caseworkers under **People**. The server saves in the folder data, so delete that to start again.

## What is proved
These statements hold for every input. They're about the calculation and the server, and not about what the page shows. They trust sign-in to say who is calling and in what role, and "their own" means the same account's. Those about changes say nothing of data that another release saved. `stet prove --list-claims` prints the exact claims.

**The result**
- A period counts exactly when all its months are accepted, so a blank month is never read as zero. Its yearly figure is its total times 12, 4 or 1.
- The lowest figure is chosen, a tie goes to the shorter period, and the help is that of the first band that the figure fits. A lower figure, a larger household or another accepted month never gets less help.
- A result names exactly the months that are missing. Where it says how much they may add up to for the help to rise, that's right to the cent, if the waiting months are accepted as they are.
- The advice is never that nothing more is needed while the rest of the twelve months could get more help.
- The result that the server sends comes from the household's own saved size and months, and the saved bands. The office's list has the same yearly figure, help and award.

**The money**
- No change takes an award's payments over its amount, or a season's awards over its fund.
- An award changes only by a grant, a lowering, a payment or a voiding, and no payment is rewritten or removed.
- A grant raises the award to exactly the help that the accepted months give, for the season in which the application was made. It's refused once the month after that season's last has ended.
- Grant all takes the season's unexpired applications that are due more, and never undoes a lowering. It goes by their saved times, with ties by name, and stops at the first that the fund can't cover. It passes over nobody but the caseworker's own household.
- Seasons never overlap. One that has an award keeps its first month and all its applications, and changing a season changes no award.

**Who may do what**
- Only a household's applicant applies for it, sets a month's amount or changes its documents. They can't change its size while its last month is accepted.
- Only a caseworker or an admin accepts or returns a month, or changes an award or its payments, and never their own. Only an admin sets the bands or a season.
- A month isn't accepted or returned if its amount, note or documents, or the household's size, differ from what the caseworker's page sent. Nor is a grant on a case made on other figures than the page sent.
- An applicant learns nothing about another household or a fund from the replies to the calls in src/privacy.stet. Those are for applying, handing in, removing a document, reading a case or the list, deciding, and setting a season.

**The records**
- An accepted month and its documents don't change until it's returned.
- Each change to a household's details, to a month's income or status, or to an award adds a line to the history, which says who made it and when. No line tells of something that didn't happen, and none is rewritten.
- A decision's line keeps the month's amount, note and documents, and a grant's keeps the figures behind it.
- Each change to the bands or a season adds a true record, which is never rewritten and goes only to staff.

## What is only tested
Nothing in this section is proved.

- **The page** is only tested. That covers its wording, its figures and their order, that it sends what the caseworker saw, and that nothing typed garbles it.
- **Accounts** are only tested. That covers signing in, the 30 minutes after which an unused sign-in ends, giving roles, disabling, and invitations and their withdrawal.
- **The office's clock** is only tested, and so is which month and time an application is saved with.
- **The office's list** is only tested for missing nobody, and for its filters, its totals, its waiting times and what it calls an estimate.
- **Lists of records** are only tested for their order, and for leaving nothing out and having nothing twice. So is Grant all's queue for having nobody twice.
- **Saving what was asked for** is only tested of the bands, a season, the reason for a return, and that Accept accepts and Return returns. That a valid request goes through is mostly only tested too.
- **A grant from an old screen** is only tested for being refused if the award has changed, or a month was accepted anew with the same amount.
- **Files, the spreadsheet and mail** are only tested. That covers keeping, sending and deleting a document, the limits on files and saves, and that none of these, nor the accounts' routes, leaks another household's data. Nothing checks what a reply's timing gives away.
- **People acting at once, lost replies and crashes** are only tested.

Three more rules aren't proved, but are checked on every save. An application's months have ended, and a season that has an award isn't shortened into the past, both to within a day. Only staff set someone else's name.

## Limits
**Granting and paying**
- Grant all doesn't notice a duplicate or a disabled account, and grants it like any other.
- Nothing stops one home from applying twice, and each account can have its own award. A caseworker can search by address, and return a duplicate's last month.
- Applying again loses one's place in Grant all's queue, and the question before it doesn't say so.
- The office's list doesn't mark an expired application. Its "Getting help" counts results, and not awards.
- The app records payments and sends no money. It doesn't notice one that's entered twice, if both fit in the award.

**Accounts and mail**
- Nobody can correct a name or an email address once its account is in use, not even an admin.
- An applicant can take a caseworker's name, and the history then shows the two alike.
- The history and the records of the bands and the seasons show people by name, and each admin that ADMIN_EMAIL adds is called Admin. So invite admins under their own names.
- An email address is enough to join, and every rule and limit goes by account. So the office has to see to it that its staff have one account each, or a caseworker could accept their own months. A stranger with many accounts could still fill the server.
- Closing the browser doesn't end a sign-in, so for 30 minutes the next person at a shared computer can still use it, unless its owner signed out. A document that's open in a tab of its own, or was downloaded, isn't hidden.
- A sign-in from before the 30-minute limit runs its course, which is up to 30 days from when it began.
- An invitation from before the app saved its sender still works after they're disabled or demoted, until its week is up. Withdraw it under People, or send it again. Accounts that someone invited and that were accepted, and roles that they gave, stay too, so look through People when you remove an admin.
- A mail that the relay refuses for good is dropped, even for a full mailbox. Only the server's log says so.

**Documents and forms**
- An account has 500 MB or 1,000 files. Kept documents count toward that for good, once each, even after they're removed from their month. So do all the documents of a month that has left the twelve. Nobody can free that room, so an account that fills it can attach no more.
- Decisions and bands from before they were kept can't be shown as they were. Such a decision's line has no amount, note or documents. All the documents that its month had at the upgrade count as kept, even one that came after the decision. If one is removed, it opens from the line that says so, and once the month has left the twelve, no screen lists the rest.
- A photo is kept as it came, so a caseworker may be able to tell where it was taken. The form says so.
- If a form goes away before it's saved, Stet's own notice ends by quoting what was typed in it, as it was typed. A mark in that can move the closing quotation mark, but none of the notice's words.

**Size and speed**
- The office's list is worked out whole and paged in the browser. With 4,500 households that nearly all had an award, that took about 50 ms and 1.4 MB. The time grows in step with the list, which each change works out again for every caseworker who has it open. Past a few thousand, page it on the server.
- Grant all is one change, which other saves wait for. With 4,500 households, its question took 44 ms, and granting 4,420 of them took about 220 ms. From those sizes, its reply is too large to keep for a repeat past some 7,000 households under To grant. A lost reply would then go untold, though nobody is granted twice. One press can't grant more than some 45,000.
- Disabling or demoting someone withdraws their invitations in the same change, which other saves wait for. With 4,990 of them, which is about a day's most, that took about 90 ms.
- An award's payments are saved and sent together, so each takes longer than the last. With 1,500 of the longest on one award, the next took 15 to 25 ms, and the household's screen was 1.6 MB.
- Removing a document, or opening one that was removed, searches the household's history. With 73,000 lines, which is a year at the daily limit, that took up to 43 ms.

## Putting it online
Stet's pages are experimental. After changing a saved type, run `stet accept`. Back up the data before an upgrade, since an earlier release refuses data that has a newer one's fields.

For a hosting service, run `stet release --verify --target x86_64-linux-gnu` and then `stet deploy docker`, which adds a Dockerfile and out/backup. Ship everything in out/, and give it these settings. `stet doc DEPLOY BACKUPS` has the rest.
- HOST=0.0.0.0 serves other machines, and PORT is 8080 by default. HOSTS lists the names that people call it by, separated by commas, such as notes.example.com or a router's nas.lan or nas.fritz.box. The server refuses any other, apart from an address or a local name such as localhost.
- STET_BEHIND_PROXY=https says that a proxy in front of it handles TLS. With no proxy, as on a local network, set it to `none`. Passwords and cookies then travel unencrypted.
- DATA is the folder that it saves in, which has to be on a disk that lasts. After the first start, set DATA_THERE=1, so that it won't start empty if that disk is missing. Back it up with `out/backup --from FOLDER --to NEW_FOLDER`, and never with cp.
- TZ is the office's time zone, such as America/Chicago, which decides when a month has ended, and so when an application expires.
- ADMIN_EMAIL and ADMIN_PASSWORD add an admin. Use an address that's yours, since its mail can reset the password. If no admin can sign in, a new address adds another.
- SMTP is the mail relay's HOST:PORT, and SMTP_LOGIN is user:password@HOST if it needs a login. MAIL_FROM is the sender's address, and SITE_URL is where a mail's links lead.

## Changing it
AGENTS.md says where things are, and what to keep in mind. To check everything, run `stet prove --thorough` and then `stet test --thorough --scripts`. Those tests follow the example above, and compare the running server with a plain model on generated steps.

The page uses Stet's look, and its data_table, dialog, menus, tabs, toasts, notices, uploads, avatar and icons. There's no part for charts. It leaves:
- data_table for the twelve months, which are a fixed list with notes, links and forms in its rows, and nothing to sort or search.
- data_table's grid for editing the bands, which are only valid together, and so are one form.
- diff_view for the changes to the bands and the seasons. It compares lines or paragraphs, and these are figures, so each is marked where it stands.
- data_table for a change to a season, which is three figures, and for the seasons' months as an applicant sees them, which are a plain list.
- tooltips for the chart, whose figures are all in the list below it.
- zoomable for pay stubs. Many are PDFs, so all are left to the browser.
- relative_time, since a case's history needs exact dates.
