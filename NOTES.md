# Notes

## Rules that always hold
Who may see and do what:
- A visitor can only join, sign in or reset a password.
- An applicant sees the present bands, the seasons' months and their own household, and nothing of any other, kept documents included. They never see a fund, its totals or its records.
- Only a household's own applicant applies, hands in its months and attaches documents. Once it has a result, only a caseworker can change its size.
- A caseworker sees every household, each fund, and every change to the bands and the seasons. They accept or return months, grant and lower awards, and record and void payments. Nobody does any of those for their own household.
- An admin is a caseworker who also sets the bands and the seasons, and gives out roles. Nobody else can.
- A sign-in ends after 30 minutes without use, for every role. The sign-in form says so, and to sign out on a shared computer. Opening a screen or a document, saving, clicking, typing and scrolling count as use, in any of a browser's tabs, and other people's changes arriving don't. A screen that's left open then hides what it showed, even if it can't reach the server. What was typed comes back if the same person signs in on it, and is lost if someone else does, or the page is reloaded or closed.
- An invitation never works after whoever sent it last is disabled or demoted, whatever role it was for, and even if they're enabled again. README.md gives the limit for those that an earlier release sent.

What's shown:
- Nothing that someone types reverses or reorders the app's own words or figures, on any screen. It's saved as it came, and inside a sentence it's drawn by itself, in the direction of its first letter and without any marks that force a direction. So Arabic and Hebrew names read properly.

The result:
- A period is the last one, three or twelve months, counted back from the last that had ended when the household applied. It counts only when all of its months are accepted.
- A blank month is never read as zero. A month with no income is handed in as $0, and accepted like any other.
- A period's yearly figure is its total times 12, 4 or 1, to the cent.
- The lowest yearly figure decides the band, and a tie goes to the shorter period. A figure that's exactly on a band's limit is inside that band.
- A lower yearly figure never gets less help, and having another month accepted never makes the figure higher.
- For each period that doesn't count yet, the applicant is told exactly which months it's missing.
- Nobody is told that nothing more is needed while another of their twelve months could get them more help.

The money:
- Payments never exceed their award, and a season's awards never exceed its fund, even when people act at once.
- A household has one award per season, which changes only by a caseworker's recorded decision. New bands, a returned month, a new size and applying again change only the result, and do so at once.
- A grant is exactly the help that the accepted months gave, and more than the award was. It takes the whole rise from the fund, or is refused.
- A grant is for the season in which the application was made, by the office's clock. An application that's outside every season can't be granted, and nor can one once the month after its season's last has ended.
- Lowering an award takes a reason, and gives the difference back to the fund.
- Grant all never undoes a lowering, and never passes over an earlier application for lack of money. It goes by when each present application was made, earliest first, and stops at the first household whose rise the fund can't cover. A tie goes by name, without regard to case or accents. To grant is in that same order, unless it's sorted by a column.
- A payment is above $0, and is never changed or removed. A voided one says why, stays listed and no longer counts, and that can't be undone.
- Paying, voiding and lowering work even after the application has expired or been replaced.
- Seasons never overlap, and a fund is at most $100,000,000.
- Once a season has an award, its first month is fixed. It can be extended at the end, or shortened to end in the present month or later, by the office's clock. That never takes an application out of it, makes one expire on the spot, or changes an award. So if the clock has been set back, it also has to keep any later month that has an application.

The records:
- A caseworker never changes an amount, and decides only on what they were shown.
- An accepted month and its documents stay as they are, unless a caseworker returns it. A returned month always says why, and stays as it is until it's handed in again.
- Only the twelve months of the application can be handed in, decided or given documents, and all of them have ended. An application's last month never moves back.
- Whatever a caseworker accepted or returned can always be seen again, just as it was. Each decision's line shows the month's amount, note and documents, which open for the applicant and for staff, even after the month has left the twelve.
- Removing a kept document adds a line that names it. A document that was never part of a decision is deleted when it's removed, with no line.
- Every change to a household's details or to a month's income or status, and each grant, lowering, payment and voiding, has its own line in the history, which says who made it and when. A grant's keeps the size, the period, its months' amounts, the yearly figure, the band and its limit. No line tells of something that didn't happen, and none is ever rewritten.
- The bands never change, and no season is added or changed, without a true record of who did it, when, and all the figures before and after. No record is rewritten, and a save that's refused or changes nothing has none.
- Once a household's history has gained 200 lines in 24 hours, its applicant has to wait to hand in a month, change its details or remove a kept document. Caseworkers don't.

## Other rules
Accounts:
- An account has one household, and no household is deleted.
- An account can save up to 5,000 times in a day.
- Disabling an account stops its sign-in, its reset links and its mail about decisions. Its household stays in the office's list.
- Ten minutes after a caseworker's first decision, the applicant gets one mail for all of them. It has no figures or reasons. A grant or a lowering counts as a decision, and a payment or a voiding sends no mail.

Months and documents:
- A month's income is from $0 to $1,000,000, in US dollars. There are no losses.
- An applicant can correct a month while it waits, or hand a returned one in again, even unchanged. It can't be made blank again.
- A period that doesn't count yet says how much its missing months could add up to and still reach the next better band.
- If the month that an applicant should hand in next was returned, their next step says so and why, and its button says Fix. That month is the latest one that the period is missing.
- An applicant can apply again in a later month, to count newer months. That replaces the result, even if the new one is lower, and months that are still among the twelve keep their status. They're asked first, and warned if they would leave their season, or if no season is open.
- If a month or the size changes on a caseworker's screen, their next decision on it is stopped once, so that they look again. A new size is also pointed out above the months to review.
- A month takes up to ten photos or PDFs of 10 MB each. They're saved as they're added, even if the form is then canceled.
- A kept document can be removed from a month that isn't accepted, which frees its place. The applicant is first told that the office keeps its copy.
- A downloaded document's name always ends as its kind should, so a PDF that was called stub.bat is saved as stub.bat.pdf.

The bands and the seasons:
- There are one to eight bands. Each has higher limits and gives less help than the one before, and its limit never falls as a household grows.
- Staff read the changes to the bands and the seasons on those screens, newest first, with the figures that changed marked. Bands are compared by their place in the list, so removing one and typing it in again as it was is no change.
- A season can't be removed, and may be in the past. Adding or changing one takes in the applications that were already made in its months, so extending it can revive those that had expired.
- A season is open from its first month to its last. Once the office has one, an application that has expired or is outside every season is told so in place of any other next step, and to apply again if a season is open.

Awards:
- Once the office has a season, a result is called an estimate while it gives more than the award for the application's season.
- A grant on a case is refused if its season, its figures, any month of its period or the present award has changed since the caseworker saw it. A lowering is refused if the award has. A payment that came in meanwhile stops neither, unless the award would fall below what's paid.
- A payment has to say who was paid and give a reference, and two may have the same reference. Those and the reasons take up to 500 characters, as a note does.
- A lowered award stays out of its season's To grant, whatever its result, until it's granted again on its case. Until then it shows the latest lowering's reason, to staff and to its applicant.
- An award of $0 limits changes to its season like any other, and is 0.00 in the spreadsheet. It's never under Above result.
- An applicant sees the reason for a lowering or a voiding. The history names a season by its first month.

The office's list:
- The list is for a chosen season, at first the latest that has begun, or else the next. Its awards, payments and filters follow that season, but its results are always the present ones. With no season, neither it nor the spreadsheet has awards.
- Under All, Above result and To pay, and in the spreadsheet, households with a month to review come first, by the longest wait. The others follow in Grant all's order.
- To grant and Above result take only that season's unexpired applications. A result that's over the limit gives $0, and so does having none. To pay takes any award that isn't fully paid.
- Grant all is offered while To grant is chosen and isn't empty, and takes all of that season's households under it, whatever the search, sorting or page.
- Grant all skips the caseworker's own household, which keeps its place: its rise is held back from those who applied later, and Grant all stops there if the fund can't cover it. Grant on a case follows no order, and can use that money.
- Grant all first asks, with how many households it would grant, what that takes and how many would be left, or else says why it can grant none. Afterward it says how many were granted and for how much, and who wasn't and why.
- Its grants are saved together or not at all. If the households that it would grant, or any of their rises, have changed since it asked, none is granted, and the caseworker presses it again.
