# Reviews

## 2027-01-08, at ddde1f3
One small bug, in how a message is drawn. I found no wrong result, lost data, leak or money that didn't add up.

### What I tried
- **The built server, with 1,500 households** of 1 to 30 people, many within cents of a limit. Every yearly figure and help matched my own calculation. So did the 897 that Grant all granted in Chromium, also after a kill and a restart. Each household got one mail, and the spreadsheet added up to the fund's total.
- **Rivals and strangers.** Six Grant alls at once, eight payments at once and a repeated payment were each saved no more often than they should be. Another applicant and a visitor got nothing of a household or a fund. A demoted caseworker's open case closed.
- **The page, in scenes.** Changes behind the questions and forms for granting, lowering, accepting and returning; double presses; lost replies; Back with a question open; applying again in and after the season; amounts typed in six locales; formulas in the spreadsheet; and odd names and seasons.

### Bugs
1. **An applicant's name can garble the figures in Grant all's answer.** No money is affected.
   - Input: with the example bands and a fund of $750, someone joins with the name `Ann` followed by U+202E (right-to-left override). She applies for two people, and her $700 is accepted. A caseworker presses Grant all.
   - Right answer: "The fund stopped at Ann, who needs $900. Only $750 is left." NOTES.md has Grant all say why it can grant none, and src/households.tests already holds that a name can't garble the app's own words on other screens.
   - What it did: Chromium drew `The fund stopped at Ann.tfel si 057$ ylnO .009$ sdeen ohw ,`. The answer after granting others and stopping at her is garbled in the same way. Her name looks like a plain "Ann" in the list.

### For the owner to decide
I saw each of these. They follow the rules as written, or are gaps that README.md or NOTES.md names, but could hurt someone.
- **Grant all pays no heed to duplicates.** Two accounts named Ann, both at 1 Elm, got $900 each with no warning. The office relies on caseworkers to notice these, and they no longer open each case to grant it.
- **The first address can't be seen again.** One of those Anns then changed hers to 9 Oak. Neither her case nor its history showed 1 Elm, at which she was granted.
- **Grant all grants disabled accounts.** A disabled applicant got $900, and the fund then stopped at a later one. The list doesn't show who is disabled.
- **One caseworker can pay a household of their own making.** Cara invited a second address, applied with it, and then accepted, granted and paid $900 with nobody else involved.
- **A mistyped last month is permanent after the first award.** A season that ended in December 9999 couldn't be shortened. Its applications would never expire, and any later season would overlap it.
- **Applying again loses one's place in Grant all's queue,** as the ticket asks, but the question doesn't say so. The page invites anyone whose income has dropped to do it, even with the top band still waiting to be granted.
- **"Getting help" counts results, and not awards.** It said 1,325 when 897 had an award and the fund was spent. It also counts expired applications.
- **Someone whose award was lowered to $0** still sees $900 as an estimate, and "Nothing more is needed", though they're out of To grant. The reason is shown below that.
- **A caseworker's own household holds money back,** which is NOTES.md's open question. Grant all refused a later applicant $350 while the fund had $1,100.
- **The same payment can be recorded twice.** Two of $300, with one payee and one reference, drew no warning.
- **A very large Grant all can't repeat its answer.** With 8,000 under To grant, it granted 7,777 in 0.3 s. The same request again got 409 and granted nobody twice, so a lost reply would lose the list of who was left out.

## 2027-01-08, at d55d578
A second review of the same code, which looked where the first didn't. I found no new bug. The one above hasn't been fixed.

### What I tried
- **Upgrades.** Data from the first release (ef9a0f9) went straight to this one, and also by way of 548f03a and 6e0ec77, with kills and open pages. Months, history, documents and payments were kept, and awards that were already lowered had their latest reason and stayed out of To grant. A data file that had lost its last records was refused at the start.
- **Documents, on the built server.** Empty and disguised files, odd names, 10 MB and a byte more, sixteen at once for one month, the same file in two households, a full account, and uploads that outlast their form. Each that I fetched came back unchanged, and a stranger got none.
- **Mail, through a relay of my own** that deferred or refused some addresses, with a kill during the ten minutes. None came twice, and a stuck one held up no other.
- **Accounts.** Inviting over someone else's account or invitation, joining while invited, People with 4,500 accounts, the 5,000 saves a day, and Back after signing out.
- **The page, in Chromium and in scenes.** Two people editing the same bands, season, details or month; a change while a caseworker's tab is hidden or offline; a session that ends with a form open; sorting each column; widths from 320 to 1,280; nine languages; markup in names; and 30 runs of random steps.

I couldn't try the Dockerfile or out/backup, since this toolchain lacks the tool that `stet deploy` needs.

### For the owner to decide
I saw each of these. None breaks a written rule, but each could hurt someone.
- **A sign-in outlasts the browser, for 30 days.** Ann signed in and closed Chromium, and it reopened on her address and income. The code expects many applicants to use a library's computer, and the form doesn't warn them.
- **An admin's invitations still work once that admin is disabled.** Eve invited a second address as an admin, was disabled, and then used the link to become an admin again. So whoever removes an admin has to withdraw their invitations too, and People doesn't say who sent one.
- **An applicant can take a caseworker's name in the history.** One joined as "Cara". Her own change to 9 people and the real Cara's change to 8 both read "Cara changed the household", so an auditor can't tell who made which.
- **Nobody can correct a name or an email address** once its account is in use, not even an admin. A mistyped name stays in the list and the spreadsheet.
- **A full account stays full,** as README.md says. After 50 documents of 9.9 MB were returned and removed, the next was refused with "You don't have enough storage left for that", though no month had any. The limit doesn't start again with a new season.
- **A mail that the relay refuses for good is dropped,** even for a full mailbox (552). Only the server's log says so, and the caseworker can't tell that the applicant never heard. The next decision's mail did arrive.
- **The office's list doesn't mark an expired application.** A year after its season, one still counted under Months to review, as "1 month, since Mar 1" with no year. The longest waits come first, so those would head the list.
- **The list's search misses some of what it shows.** "$900" and "Dec 2026" found nobody, though "8,400" and "2026-12" worked.
