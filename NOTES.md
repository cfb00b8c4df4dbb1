# Notes

## Open questions
None.

## Rules that always hold
Who may see and do what:
- A visitor can only join, sign in or reset a password.
- An applicant sees the present bands, the seasons' months and their own household, and nothing of any other, kept documents included. They never see a fund, its totals or its records.
- Only a household's own applicant applies, hands in its months and attaches documents.
- A caseworker sees every household, each fund, and every change to the bands and the seasons. They accept or return months, grant and lower awards, and record and void payments. Nobody does any of those for their own household.
- An admin is a caseworker who also sets the bands and the seasons, and gives out roles. Nobody else can.
- A sign-in ends after 30 minutes without use, for every role. A screen that's left open then hides what it showed.
- An invitation never works after its sender is disabled or demoted. README.md gives the limit for those that an earlier release sent.

What's shown:
- Nothing that someone types reverses or reorders the app's own words or figures, on any screen. Arabic and Hebrew names still read properly.

The result:
- A period is the last one, three or twelve months, counted back from the last that had ended when the household applied. It counts only when all of its months are accepted.
- A blank month is never read as zero. A month with no income is handed in as $0, and accepted like any other.
- A period's yearly figure is its total times 12, 4 or 1, to the cent.
- The lowest yearly figure decides the band, and a tie goes to the shorter period.
- A lower yearly figure never gets less help, and having another month accepted never makes the figure higher.
- For each period that doesn't count yet, the applicant is told exactly which months it's missing.
- Nobody is told that nothing more is needed while another of their twelve months could get them more help.

The money:
- Payments never exceed their award, and a season's awards never exceed its fund, even when people act at once.
- A household has one award per season, which changes only by a caseworker's recorded decision. New bands, a returned month, a new size and applying again change only the result.
- A grant is exactly the help that the accepted months gave, and more than the award was. It takes the whole rise from the fund, or is refused.
- A grant is for the season in which the application was made, by the office's clock. An application that's outside every season can't be granted, and nor can one once the month after its season's last has ended.
- Lowering an award takes a reason, and gives the difference back to the fund.
- Grant all never passes over an earlier application for lack of money.
- Grant all never undoes a lowering.
- To grant, unless it's sorted by a column, is in the order that Grant all follows.
- A payment is above $0, and is never changed or removed. A voided one says why, stays listed and no longer counts.
- Paying, voiding and lowering still work after the application has expired or been replaced.
- Seasons never overlap, and a fund is at most $100,000,000. Once a season has an award, its first month is fixed.
- Shortening a season that has an award never takes an application out of it, makes one expire on the spot, or changes an award.

The records:
- A caseworker never changes an amount, and decides only on what they were shown.
- An accepted month and its documents stay as they are, unless a caseworker returns it.
- Whatever a caseworker accepted or returned can always be seen again, just as it was. Each decision's line shows the month's amount, note and documents, which open for the applicant and for staff, even after the month has left the twelve.
- Removing a kept document adds a line that names it. A document that was never part of a decision is deleted when it's removed, with no line.
- The bands never change without a true record of who changed them, when, and the whole bands before and after. No record is rewritten, and a save that's refused or changes nothing has none.
- Nor is a season added or changed without such a record.
- Each grant, lowering, payment and voiding has its own line in the history. A grant's keeps the size, the period, its months' amounts, the yearly figure, the band and its limit.
- A returned month always says why, and stays as it is until it's handed in again.
- Only the twelve months of the application can be handed in, decided or given documents, and all of them have ended.
- An application's last month never moves back.
- Once a household has a result, only a caseworker can change its size.
- Every change to a household's details or to a month's income or status has its own line in the history, which says who made it and when. No line tells of something that didn't happen, and none is ever rewritten.
- Once a household's history has gained 200 lines in 24 hours, its applicant has to wait to hand in a month, change its details or remove a kept document. Caseworkers don't.

## Other rules
- An account has one household. No household is deleted, and caseworkers look out for duplicates.
- Until there's a season, no application expires, nothing is called an estimate, and the list and the spreadsheet have no awards.
- A season can't be removed, and may be in the past. Adding or changing one takes in the applications that were already made in its months, so extending it can revive those that had expired.
- A season that has an award can be extended at the end, or shortened to end in the present month or later, by the office's clock. If that clock has been set back, it also has to keep any later month that has an application.
- A season is open from its first month to its last. If an application has expired or is outside every season, the next step says so in place of any other, and to apply again if a season is open.
- An applicant can apply again in a later month, to count newer months. The question warns if that would leave the application's season, or if no season is open.
- New bands apply at once to every result, even one that has been granted.
- A result is called an estimate while it gives more than the award for the application's season.
- A grant on a case is refused if its season, its figures, any month of its period or the present award has changed since the caseworker saw it. A lowering is refused if the award has. A payment that came in meanwhile stops neither, unless the award would fall below what's paid.
- A payment has to say who was paid and give a reference, and two may have the same reference. Those and the reasons take up to 500 characters, as a note does. A voiding can't be undone, so record the payment again.
- The office's list is for a chosen season, at first the latest that has begun, or else the next. Its awards, payments and filters follow that season, but its results are always the present ones.
- Under All, Above result and To pay, and in the spreadsheet, households with a month to review come first, by the longest wait. The others follow in Grant all's order. Under To grant, a waiting month makes no difference.
- To grant and Above result take only that season's unexpired applications. A result that's over the limit gives $0, and so does having none. To pay takes any award that isn't fully paid.
- A lowered award stays out of To grant, whatever its result, until it's granted again on its case. Until then it shows the latest lowering's reason, to staff and to its applicant. The household's other seasons aren't affected.
- An award of $0 is still an award, but is never under Above result. It limits changes to its season's months like any other, and is 0.00 in the spreadsheet.
- Grant all is offered while To grant is chosen and isn't empty, and takes all of that season's households under it, whatever the search, sorting or page.
- It goes by when each present application was made, earliest first, and stops at the first household whose rise the fund can't cover. A tie goes by name, without regard to case or accents. Grant on a case needn't follow that order.
- It skips the caseworker's own household, which keeps its place: its rise is held back from those who applied later, and Grant all stops there if the fund can't cover it. Nothing is set aside afterward, so Grant on a case can still use that money.
- It first asks, with how many households it would grant, what that takes and how many would be left, or else says why it can grant none. Afterward it says how many were granted and for how much, and who wasn't and why.
- Its grants are saved together or not at all, each with the usual line and mail. If the households that it would grant, or any of their rises, have changed since it asked, none is granted, and the caseworker presses it again.
- A month's income is from $0 to $1,000,000, in US dollars. There are no losses.
- A yearly figure that's exactly on a band's limit is inside that band.
- An applicant can correct a month while it waits, or hand a returned one in again, even unchanged. It can't be made blank again.
- A period that doesn't count yet says how much its missing months could add up to and still reach the next better band. That supposes that its waiting months are accepted as they are.
- If the month that an applicant should hand in next was returned, their next step says so and why, and its button says Fix. That month is the latest one that the period is missing.
- Applying again replaces the result, even if the new one is lower, and the applicant is asked first. Months that are still among the twelve keep their status.
- If a month or the size changes on a caseworker's screen, their next decision on it is stopped once, so that they look again. A new size is also pointed out above the months to review.
- Documents are optional. A month takes up to ten photos or PDFs of 10 MB each, and an account up to 500 MB or 1,000 files. They're saved as they're added, even if the form is then canceled.
- A kept document can be removed from a month that isn't accepted, which frees its place. The applicant is first told that the office keeps its copy.
- The form for attaching warns that a photo may show where it was taken.
- A downloaded document's name always ends as its kind should, so a PDF that was called stub.bat is saved as stub.bat.pdf.
- An account can save up to 5,000 times in a day.
- Ten minutes after a caseworker's first decision, the applicant gets one mail for all of them. It has no figures or reasons. A grant or a lowering counts as a decision, and a payment or a voiding sends no mail.
- There are one to eight bands. Each has higher limits and gives less help than the one before, and its limit never falls as a household grows.
- Everyone reads the seasons' months under Seasons, where staff also have each fund and its changes, newest first. A save that changes nothing isn't recorded.
- An applicant sees the reason for a lowering or a voiding. The history names a season by its first month.
- Staff read the changes to the bands under Income bands, newest first, with the figures that changed marked. Bands are compared by their place in the list, so removing one and typing it in again as it was is no change.
- Opening a screen or a document, saving, clicking, typing and scrolling all count as use, in any of a browser's tabs. Other people's changes arriving on a screen don't.
- A screen that has hidden itself keeps what was typed for when the same person signs in on it again. It's lost if the page is reloaded or closed, or someone else signs in. A screen that can't reach the server hides itself after the 30 minutes too.
- The sign-in form gives the 30 minutes, and tells people to sign out on a shared computer.
- An invitation belongs to whoever sent it last. Disabling them, or lowering their role, withdraws each of theirs that hasn't been accepted, whatever role it was for. Enabling them brings none back, and accepted ones stay.
- What's typed is saved as it came. Inside one of the app's sentences it's drawn by itself, in the direction of its first letter, and without any marks that force a direction.
- Disabling an account stops its sign-in, its reset links and its mail about decisions. Its household and its result stay in the office's list.
