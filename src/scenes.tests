// The steps that scenes share. A test file takes its helpers from here and from main.tests, and
// never from another feature's tests.
import calls { Edit, Seen }
import test_tabs { BrowserTab, css }
import time { YearMonth }
import server/scenarios {
  Checkpoint, Reply, TestClient, anonymous, as_user, becomes_true, checkpoint, kill, last_as_reply,
  start, wait,
}
import ../share/award { PaidAmount, Payment }
import ../share/bands { Band, example_bands }
import ../share/household { Details }
import ../share/money { Amount, Usd }
import ../share/month { Month, Report }
import ../share/queue { Batch }
import ../share/season { Budget, Fund, Terms }
import ./account
import ./awards { AwardShown }
import ./caseload
import ./documents
import ./history
import ./households
import ./months
import ./office
import ./people
import ./reset
import ./results { Application, Offer }
import ./reviews { Review }
import ./roles { Role }
import ./seasons

// ## Accounts

// `Server.FILE.NAME(…)` makes the call that the page would. A client's `send` sends it and returns
// the result, or fails as it would on the page. `post_call` returns the whole reply.
pub fn joined(name: Str) -> TestClient {
  since = checkpoint()
  _ = post_join(name, none)
  as_user(name).with_login(post_join(name, mailed_code(name, since)))
}

pub fn post_join(name: Str, code: Text?) -> Reply {
  anonymous().post_call(Server.account.join(name, "{name}@example.com", "a-password", code))
}

// Returns the code in the newest mail to them, which starts with that or with a link that ends in
// it.
pub fn mailed_code(name: Str, since: Checkpoint) -> Text {
  to_them: Text = "MAIL {name.lower_ascii()}@example.com"
  expect becomes_true(20s, () => not since.outgoing_calls(to_them).is_empty())
  line = copy last_as_reply(since.outgoing_calls(to_them)).body.lines()[0]
  Text(line.cut('#').1 else line)
}

// The settings in `play` add an admin, who is `signed_in("admin")`.
pub fn signed_in(name: Str) -> TestClient {
  signing_in = Server.account.sign_in("{name}@example.com", "a-password")
  as_user(name).with_login(anonymous().post_call(signing_in))
}

// Returns someone whom the admin has invited, and their account's id.
pub fn invited(name: Str, role: Role = :applicant) -> (TestClient, Text) {
  admin = signed_in("admin")
  expect accept_link(link_from(admin, name, role))
  (signed_in(name), id_of(admin, name))
}

pub fn caseworker(name: Str = "cara") -> TestClient { invited(name, :caseworker).0 }

// Invites someone, and returns the code in their link.
pub fn link_from(sender: TestClient, name: Str, role: Role) -> Text {
  since = checkpoint()
  sender.send(Server.people.invite(name, "{name}@example.com", role))
  mailed_code(name, since)
}

// Uses a link, and returns whether it worked.
pub fn accept_link(code: Str) -> Bool {
  anonymous().send(Server.reset.set_password(code, "a-password")) catch refusal {
    expect refusal.message == "This link has been used or has expired."
    return false
  }

  true
}

pub fn id_of(staff: TestClient, name: Str) -> Text {
  everyone = staff.send(Server.people.list())
  copy (everyone.first_where(it => it.email == "{name}@example.com") else panic("not listed")).id
}

pub fn join_by_form(tab: BrowserTab, name: Str) {
  tab.click("Create an account")
  tab.type("Email", "{name}@example.com")
  tab.type("Name", name)
  tab.type("Password", "a-password")
  since = checkpoint()
  tab.click("Join")
  tab.type("Code", mailed_code(name, since))
  tab.click("Join")
}

pub fn sign_in_by_form(tab: BrowserTab, name: Str, password: Str) {
  tab.type("Email", "{name}@example.com")
  tab.type("Password", password)
  tab.click("Sign in")
}

// ## The clock

// The server is stopped meanwhile, which makes the wait cheap to simulate.
pub fn skip_days(days: Int) {
  kill()
  wait(24h * days)
  start([])
}

// ## The bands and the seasons

// For two people, these give $900 up to $16,000, $600 up to $24,000 and $350 up to $32,000.
pub fn set_example_bands() { save_bands(signed_in("admin"), example_bands) }

pub fn save_bands(admin: TestClient, wanted: List<Band>) {
  change = Edit.of(admin.send(Server.office.income_bands()), wanted)
  _ = admin.send(Server.office.set_bands(change))
}

// The example, with other help for Band 1.
pub fn helping(help: Amount) -> List<Band> {
  [Band { ..example_bands[0], help }] + example_bands[1..]
}

pub fn terms_of(first: Str, last: Str, fund: Fund) -> Terms {
  Terms {
    first: YearMonth.parse(first) else panic("that isn't a month"),
    last: YearMonth.parse(last) else panic("that isn't a month"),
    fund,
  }
}

// A scene starts in this season, which gets the id 1 if it's added first.
pub const winter = terms_of("2026-10", "2027-04", 2000)
pub const next_winter = terms_of("2027-10", "2028-04", 5000)

pub const rule_for_months = "This season has an award, so its first month is fixed, and it can only be shortened to end in the present month or later."

pub fn add_season(terms: Terms) { signed_in("admin").send(Server.seasons.add(terms)) }

pub fn budget_of(staff: TestClient, id: Int = 1) -> Budget {
  staff.send(Server.seasons.budgets()).first_where(it => it.id == id) else panic("it isn't listed")
}

pub fn change_season(terms: Terms, id: Int = 1) {
  admin = signed_in("admin")
  _ = admin.send(Server.seasons.update(id, Edit.of(budget_of(admin, id: id).terms, terms)))
}

pub fn left_to_award(staff: TestClient, id: Int = 1) -> Usd {
  budget = budget_of(staff, id: id)
  budget.terms.fund - budget.awarded
}

// ## Households and their months

// Returns someone who has joined and applied. A scene starts on March 1, 2027, so their last month
// is February.
pub fn applicant(name: Str, size: Int = 2) -> TestClient {
  client = joined(name)
  client.send(Server.households.apply(Details { address: "1 {name} Street", size }))
  client
}

// Has these people apply with January as their last month, so they can apply again for February.
// They do it in a time zone where it's still February 28, so no time has to pass.
pub fn apply_early(names: [Text]) {
  kill()
  start(["TZ=AOE12"])
  for name in names { _ = applicant(name) }
  kill()
  start(["TZ=UTC0"])
}

pub fn application_of(client: TestClient) -> Application {
  client.send(Server.results.mine()) else panic("they haven't applied")
}

pub fn resize(caller: TestClient, owner: TestClient, size: Int) {
  shown = application_of(owner)
  change = Edit.of(shown.details, Details { ..shown.details, size })
  _ = caller.send(Server.households.update(shown.id, change))
}

pub const february = YearMonth { year: 2027, month: 2 }

// `back` counts from the application's last month, which is 0.
pub fn month_of(client: TestClient, back: Int = 0) -> Month {
  copy application_of(client).months[back]
}

pub fn hand_in_month(client: TestClient, back: Int, amount: Amount) {
  month = month_of(client, back)
  _ = client.send(Server.months.hand_in(month.date, Edit.of(month.report(), Report { amount })))
}

pub fn hand_in_latest(client: TestClient, amounts: [Amount]) {
  for back, amount in amounts { hand_in_month(client, back, amount) }
}

// What a caseworker would see now of one of the owner's months.
pub fn seen_month(owner: TestClient, back: Int = 0) -> Seen<Review> {
  shown = application_of(owner)
  Seen.of(Review { household_id: shown.id, size: shown.details.size, months: [shown.months[back]] })
}

pub fn accept_waiting(staff: TestClient, owner: TestClient) {
  waiting = application_of(owner).months.filter(month => month.standing is :waiting(_))
  if waiting.is_empty() { return }
  staff.send(Server.reviews.accept(Seen.of(Review { ..seen_month(owner).value, months: waiting })))
}

// Returns an applicant whose last month has been accepted with this amount.
pub fn earning(name: Str, amount: Amount, staff: TestClient) -> TestClient {
  owner = applicant(name)
  hand_in_latest(owner, [amount])
  accept_waiting(staff, owner)
  owner
}

// Has a caseworker apply for their own household, and hand in its latest months.
pub fn hand_in_own(staff: TestClient, amounts: [Amount]) {
  staff.send(Server.households.apply(Details { address: "9 Oak Street", size: 2 }))
  hand_in_latest(staff, amounts)
}

// Returns applicants who applied a minute apart, each with that amount accepted.
pub fn queued(amounts: [(Text, Amount)], staff: TestClient) -> List<TestClient> {
  amounts.map(((name, amount)) => {
    wait(1m)
    earning(name, amount, staff)
  })
}

// Has someone apply again, and Cara accept their new last month with this amount.
pub fn apply_again_with(name: Str, amount: Amount) {
  owner = signed_in(name)
  newer = owner.send(Server.households.newer_month()) else panic("no other month has ended")
  owner.send(Server.households.apply_again(newer))
  hand_in_latest(owner, [amount])
  accept_waiting(signed_in("cara"), owner)
}

// How long their history is.
pub fn line_count(owner: TestClient) -> Size {
  lines = owner.send(Server.history.latest(application_of(owner).id, 999))
  expect lines[0].number == lines.size
  lines.size
}

// ## Documents

pub const pdf = "%PDF-1.4 A pay stub"

pub fn attach_stub(
  client: TestClient,
  contents: [u8] = pdf.bytes,
  name: Str = "stub.pdf",
  date: YearMonth = february,
) {
  file = calls.Upload<10_000_000> {
    client_file_name: name,
    client_content_type: "application/pdf",
    bytes: contents,
  }

  client.send(Server.documents.attach(date, file))
}

// Each has its own contents, so that one can't be taken for another.
pub fn attach_named(client: TestClient, name: Str, date: YearMonth = february) {
  attach_stub(client, contents_of(name), name: name, date: date)
}

pub fn contents_of(name: Str) -> Text { "{pdf} {name}" }

// ## Awards

pub fn seen_offer(staff: TestClient, owner: TestClient) -> Seen<Offer> {
  case = staff.send(Server.results.for_review(application_of(owner).id))
  Seen.of(case.offer else panic("their result gives no help"))
}

pub fn grant_to(staff: TestClient, owner: TestClient) {
  staff.send(Server.awards.grant(seen_offer(staff, owner)))
}

// Returns an applicant who has been granted $900.
pub fn granted(name: Str, staff: TestClient) -> TestClient {
  owner = earning(name, 700, staff)
  grant_to(staff, owner)
  owner
}

pub fn seen_batch(staff: TestClient) -> Seen<Batch> {
  Seen.of(staff.send(Server.caseload.grant_plan(1)).batch(1))
}

pub fn amounts_awarded(owner: TestClient) -> List<Amount> {
  application_of(owner).awards.map(it => it.amount)
}

pub fn each_award(owners: [TestClient]) -> List<Amount?> {
  owners.map(owner => application_of(owner).awards.first()?.amount)
}

pub fn to_valley_oil(amount: PaidAmount, reference: Str = "1041") -> Payment {
  Payment { amount, payee: "Valley Oil", reference }
}

// These are all about the award for the first season.
pub fn pay_for(staff: TestClient, owner: TestClient, payment: Payment) {
  staff.send(Server.awards.pay(application_of(owner).id, 1, payment))
}

pub fn void_for(staff: TestClient, owner: TestClient, position: Size) {
  staff.send(Server.awards.void(application_of(owner).id, 1, position, "Wrong account"))
}

pub fn seen_award(owner: TestClient) -> Seen<AwardShown> {
  shown = application_of(owner)
  award = shown.awards.first() else panic("they have no award")
  Seen.of(AwardShown {
    household_id: shown.id,
    season_id: award.season.id,
    amount: award.amount,
    revision: award.revision,
  })
}

pub fn lower_for(staff: TestClient, owner: TestClient, amount: Amount, reason: Str = "Moved away") {
  staff.send(Server.awards.lower(seen_award(owner), amount, reason))
}

// ## Screens

pub fn own_page(name: Str) -> BrowserTab { signed_in(name).open_tab("/household") }

pub fn open_case(staff: TestClient, owner: TestClient) -> BrowserTab {
  staff.open_tab("/caseload/{application_of(owner).id}")
}

pub fn next_step(tab: BrowserTab) -> List<Text> { tab.texts(css(".next > :not(.eyebrow)")) }

pub fn fund_figures(tab: BrowserTab) -> List<Text> { tab.texts(css(".fund dd")) }
