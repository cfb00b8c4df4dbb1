# Notes

## Open questions
- **"The last" months, counted from when?** We count back from the last month that had ended when the household applied. If they rolled on with the calendar, a slow review would cost a household its result on the first of each month. An applicant can apply again in a later month, to count newer months. An application never expires by itself. Should it, each heating season?
- **Who checks a household's size?** The brief has caseworkers check only months, but the size moves the band too. So they're shown it as they accept a month, and once a household has a result, only they can change it.
- **Do new bands apply to households that already have a result?** Here they do, at once. The app works out the help, and doesn't record payments.
- **What stops one home from applying twice, or a case from being kept forever?** Nothing yet. A caseworker can search by address, and return a duplicate's last month. No household is ever deleted.
- **Can a month's income be a loss?** Not here. It's from $0 to $1,000,000, in US dollars.
- **Should a document be kept once a caseworker has seen it?** If an accepted month is returned as suspect, its applicant can delete the pay stubs and rewrite the note, and the history shows neither.
- **What becomes of the documents of a month that's no longer among the twelve?** They're kept, but no screen lists them and nobody can remove them. They still count toward the account's 500 MB, so someone who applies for years could run out.
- **Should a change to the bands be recorded?** It changes every result at once, and the app doesn't show who made it or what the bands were.
- **Is an email address enough to join?** Every rule and limit goes by account. So a caseworker with a second account can accept their own months, and a stranger with many can still fill the server.
- **Should a photo lose the place where it was taken?** It's kept as it came, so a caseworker could find that out.

## Rules that always hold
Who may see and do what:
- A visitor can only join, sign in or reset a password.
- An applicant sees the bands and their own household, and nothing of any other.
- Only a household's own applicant applies, hands in its months and attaches documents.
- A caseworker sees every household, and accepts or returns its months. Nobody decides on their own household.
- An admin is a caseworker who also sets the bands and gives out roles. Nobody else can.

The result:
- A period is the last one, three or twelve months. It counts only when all of its months are accepted.
- A blank month is never read as zero. A month with no income is handed in as $0, and accepted like any other.
- A period's yearly figure is its total times 12, 4 or 1, to the cent.
- The lowest yearly figure decides the band, and a tie goes to the shorter period.
- A lower yearly figure never gets less help, and having another month accepted never makes the figure higher.
- For each period that doesn't count yet, the applicant is told exactly which months it's missing.
- Nobody is told that nothing more is needed while another of their twelve months could get them more help.

The records:
- A caseworker never changes an amount, and decides only on what they were shown.
- An accepted month and its documents stay as they are, unless a caseworker returns it.
- A returned month always says why, and stays as it is until it's handed in again.
- Only the twelve months of the application can be handed in, decided or given documents, and all of them have ended.
- An application's last month never moves back.
- Once a household has a result, only a caseworker can change its size.
- Every change to a household's details or to a month's income or status has its own line in the history, which says who made it and when. No line tells of something that didn't happen, and none is ever rewritten.
- Once a household's history has gained 200 lines in 24 hours, its applicant has to wait to hand in a month or change its details. Caseworkers don't.

## Other rules
- An account has one household.
- A yearly figure that's exactly on a band's limit is inside that band.
- An applicant can correct a month while it waits, or hand a returned one in again, even unchanged. It can't be made blank again.
- A period that doesn't count yet says how much its missing months could add up to and still reach the next better band. That supposes that its waiting months are accepted as they are.
- Applying again replaces the result, even if the new one is lower, and the applicant is asked first. Months that are still among the twelve keep their status.
- If a month or the size changes on a caseworker's screen, their next decision on it is stopped once, so that they look again. A new size is also pointed out above the months to review.
- Documents are optional. A month takes up to ten photos or PDFs of 10 MB each, and an account up to 500 MB or 1,000 files. They're saved as they're added, even if the form is then canceled.
- A downloaded document's name always ends as its kind should, so a PDF that was called stub.bat is saved as stub.bat.pdf.
- An account can save up to 5,000 times in a day.
- Ten minutes after a caseworker's first decision, the applicant gets one mail for all of them. It has no figures or reasons.
- There are one to eight bands. Each has higher limits and gives less help than the one before, and its limit never falls as a household grows.
- Disabling an account stops its sign-in, its reset links and its mail about decisions. Its household and its result stay in the office's list.
