// Two households take generated steps on the real server and in a plain model, which is written
// from SPEC.md and NOTES.md and shares no code with the calculation. They're compared after each.
import calls { Seen }
import time { YearMonth }
import server/scenarios { TestClient }
import ../share/money { Usd }
import ../share/season { Terms }
import ./awards { AwardShown }
import ./caseload
import ./documents
import ./history
import ./households
import ./main { play }
import ./results
import ./reviews
import ./scenes {
  accept_waiting, add_season, applicant, application_of, attach_named, caseworker, change_season,
  contents_of, hand_in_month, month_of, resize, seen_month, set_example_bands, signed_in, skip_days,
  to_valley_oil,
}

type Back = Int where 0 <= it < 4
type People = Int where 1 <= it <= 8

// With few amounts, periods often tie, and figures often land on a limit or a cent over it.
table Income | cents: Int {
  nothing    | 0
  low        | 100_000
  middle     | 200_000
  a_cent_up  | 200_001
  high       | 600_000
}

type Step =
  | hand_in(Back, Income)
  | hand_in_the_rest(Income)
  | accept(Back)
  | accept_all
  | send_back(Back)
  | attach(Back)
  | remove_oldest(Back)
  | remove_newest(Back)
  | resize_own(People)
  | resize_by_staff(People)
  | apply_a_month_later

type Steps = List<(Bool, Step)> where it.size <= 12

type Mark = waiting | returned | accepted

// A month's documents are numbered from 1, and no number is used twice.
data Stub { month: Int, number: Int, is_listed: Bool = true, is_kept: Bool = false }

fn Stub.name(self) -> Text { "{@month}-{@number}.pdf" }

// Months are counted from January of the year 0.
data Home {
  size: Int = 2,
  last: Int = 2027 * 12 + 1,
  months: Map<Int, (Mark, Int)> = Map(),
  lines: Int = 1,
  stubs: List<Stub> = [],
  evidence: List<(Int?, List<Text>)> = [],  // of each decision and each line about a removal
}

fn date_of(month: Int) -> YearMonth { YearMonth { year: month / 12, month: month % 12 + 1 } }

fn Home.mark(self, back: Int) -> Mark? { @months.get(@last - back)?.0 }
fn Home.cents(self, back: Int) -> Int { @months.get(@last - back)?.1 else panic("it's blank") }

fn Home.set(edit self, back: Int, mark: Mark, cents: Int) {
  if @months.get(@last - back) != (mark, cents) { @lines += 1 }
  @months[@last - back] = (mark, cents)
  if mark is :waiting { return }

  @evidence.push((cents, @listed(back)))
  month = @last - back
  for edit stub in @stubs {
    if stub.month == month and stub.is_listed { stub.is_kept = true }
  }
}

fn Home.listed(self, back: Int) -> List<Text> {
  @stubs.filter(it => it.month == @last - back and it.is_listed).map(it => it.name())
}

fn Home.remove(edit self, name: Str) {
  at = @stubs.find_where(it => it.name() == name) else panic("it's listed")
  @stubs[at].is_listed = false
  if @stubs[at].is_kept {
    @lines += 1
    @evidence.push((none, [name]))
  }
}

// Takes a step, or returns false if it should be refused.
fn Home.take_step(edit self, step: Step, newest: Int) -> Bool {
  match step {
    :hand_in(back, income) => {
      if @mark(back) == :accepted { return false }
      @set(back, :waiting, income.cents)
    }
    :hand_in_the_rest(income) => for back in 0..12 {
      if @mark(back) is none { @set(back, :waiting, income.cents) }
    }
    :accept(back) => {
      if @mark(back) != :waiting { return false }
      @set(back, :accepted, @cents(back))
    }
    :accept_all => for back in 0..12 {
      if @mark(back) == :waiting { @set(back, :accepted, @cents(back)) }
    }
    :send_back(back) => {
      if @mark(back) is none | some(:returned) { return false }
      @set(back, :returned, @cents(back))
    }
    :attach(back) => {
      if @mark(back) == :accepted or @listed(back).size == 10 { return false }
      month = @last - back
      @stubs.push(Stub { month, number: @stubs.count(it => it.month == month) + 1 })
    }
    :remove_oldest(back) | :remove_newest(back) => {
      if @mark(back) == :accepted { return false }
      names = @listed(back)
      chosen = if step is :remove_oldest(_) { names.first() } else { names.last() }
      if chosen is some(name) { @remove(name) }
    }
    :resize_own(size) | :resize_by_staff(size) => if size != @size {
      if step is :resize_own(_) and @best() is not none { return false }
      @size = size
      @lines += 1
    }
    :apply_a_month_later => {
      @last = newest
      @lines += 1
    }
  }

  true
}

fn Home.yearly(self, length: Int) -> Int? {
  var total = 0
  for back in 0..length {
    if @mark(back) != :accepted { return none }
    total += @cents(back)
  }

  total * 12 / length
}

// Returns the period's length and its yearly figure.
fn Home.best(self) -> (Int, Int)? {
  var best: (Int, Int)? = none
  for length in [1, 3, 12] {
    yearly = @yearly(length) else continue
    if best is some((_, lowest)) and lowest <= yearly { continue }
    best = (length, yearly)
  }

  best
}

// By the example bands, in dollars.
fn Home.help(self) -> Int? {
  (_, yearly) = try @best()
  (listed, extra) = (min(@size, 6), max(@size - 6, 0))
  for (help, step, per_extra) in [(900, 4000, 4000), (600, 6000, 5000), (350, 8000, 6000)] {
    if yearly <= (step * (listed + 2) + per_extra * extra) * 100 { return help }
  }

  none
}

fn Home.dates(self, length: Int, marks: [Mark?]) -> List<YearMonth> {
  var dates = List<YearMonth>()
  for back in 0..length {
    if marks.has(@mark(back)) { dates.push(date_of(@last - back)) }
  }

  dates
}

// The model has taken the step already.
fn send(step: Step, home: Home, owner: TestClient, staff: TestClient, newest: Int) {
  match step {
    :hand_in(back, income) => hand_in_month(owner, back, Usd.units(income.cents))
    :hand_in_the_rest(income) => for back, month in application_of(owner).months {
      if month.standing is :blank { hand_in_month(owner, back, Usd.units(income.cents)) }
    }
    :accept(back) => staff.send(Server.reviews.accept(seen_month(owner, back)))
    :accept_all => accept_waiting(staff, owner)
    :send_back(back) => staff.send(Server.reviews.send_back(seen_month(owner, back), "Why?"))
    :attach(back) => attach_named(
      owner,
      home.stubs.last()?.name() else "refused.pdf",
      date: date_of(home.last - back),
    )
    :remove_oldest(back) | :remove_newest(back) => {
      month = month_of(owner, back)
      chosen = if step is :remove_oldest(_) {
        month.attachments.first()
      } else {
        month.attachments.last()
      }

      owner.send(Server.documents.remove(month.date, chosen?.id else 1))
    }
    :resize_own(size) => resize(owner, owner, size)
    :resize_by_staff(size) => resize(staff, owner, size)
    :apply_a_month_later => owner.send(Server.households.apply_again(date_of(newest)))
  }
}

fn compare(home: Home, owner: TestClient, staff: TestClient) {
  shown = application_of(owner)
  assessment = shown.assessment
  expect shown.details.size == home.size and shown.months[0].date == date_of(home.last)
  for i, length in [1, 3, 12] {
    expect assessment.periods[i].yearly?.units == home.yearly(length)
    expect assessment.periods[i].missing == home.dates(length, [none, some(:returned)])
    expect assessment.periods[i].waiting == home.dates(length, [some(:waiting)])
  }

  expect assessment.best.map(best => (best.period.months, best.yearly.units)) == home.best()
  expect assessment.outcome.estimate()?.help.units == home.help().map(dollars => dollars * 100)
  lines = owner.send(Server.history.latest(shown.id, 999)).reversed()
  expect lines.size == home.lines
  evidence = lines.map(line => (line.report?.amount.units, line.attachments.map(it => it.name)))
  expect evidence.filter(((cents, names)) => cents is not none or not names.is_empty())
    == home.evidence
  for back, month in shown.months {
    expect month.attachments.map(it => it.name) == home.listed(back)
  }

  for stub in home.stubs {
    date = date_of(stub.month)
    reply = staff.get("/documents/{shown.id}/{date}/{stub.number}")
    expect if stub.is_listed or stub.is_kept {
      reply.body == contents_of(stub.name())
    } else {
      reply.status() == 404
    }

    expect owner.send(Server.documents.is_kept(date, stub.number))
      == (stub.is_listed and stub.is_kept)
  }

  expect staff.send(Server.results.for_review(shown.id)).application == shown
  listed =
    staff.send(Server.caseload.list(none)).households.filter(summary => summary.id == shown.id)
  expect listed.map(it => (it.help?.units, it.waiting))
    == [(home.help().map(dollars => dollars * 100), home.dates(12, [some(:waiting)]).size)]
}

fn play_steps(steps: [(Bool, Step)]) {
  play(() => {
    set_example_bands()
    var owners = [applicant("ann"), applicant("bo")], staff = caseworker()
    var homes = [Home {}, Home {}], newest = Home {}.last
    for (is_bo, step) in steps {
      if step is :apply_a_month_later {
        skip_days(31)
        newest += 1
        owners = [signed_in("ann"), signed_in("bo")]
        staff = signed_in("cara")
      }

      who = if is_bo { 1 } else { 0 }
      if homes[who].take_step(step, newest) {
        send(step, homes[who], owners[who], staff, newest)
      } else {
        expect send(step, homes[who], owners[who], staff, newest) fails e and e.kind is :invalid
      }

      for i, home in homes { compare(home, owners[i], staff) }
    }
  })
}

test "the server agrees with a plain model" (steps: Steps) with scenarios {
  set_time_limit(5m)
  play_steps(steps)
}

// These all come to one month, so that its documents meet its decisions.
table StubStep  | step: Step {
  hand_in       | :hand_in(0, :low)
  correct       | :hand_in(0, :high)
  accept        | :accept(0)
  send_back     | :send_back(0)
  attach        | :attach(0)
  remove_oldest | :remove_oldest(0)
  remove_newest | :remove_newest(0)
}

type StubSteps = List<StubStep> where it.size <= 12

test "one month's documents agree with the model" (steps: StubSteps) with scenarios {
  set_time_limit(5m)
  first: List<Step> = [:attach(0), :hand_in(0, :low)]
  play_steps((first + steps.map(it => it.step)).map(step => (false, step)))
}

// Generated steps seldom get this far.
test "a whole year agrees with the model, as it's reopened and moves on" with scenarios {
  year: List<Step> = [
    :hand_in(0, :high), :hand_in(1, :a_cent_up), :hand_in_the_rest(:low), :accept_all,
    :resize_own(7), :send_back(3), :accept(3), :hand_in(3, :nothing), :accept(3),
    :apply_a_month_later, :resize_own(1), :hand_in(0, :middle), :accept(0), :resize_by_staff(8),
  ]
  play_steps(year.flat_map(step => [(false, step), (true, Step.hand_in(0, :middle))]))
}

// ## Seasons, awards and payments

// The two seasons begin with one month each, so a few steps reach the end of both.
table Term | id: Int | month: Int {
  march    | 1       | 2027 * 12 + 2
  april    | 2       | 2027 * 12 + 3
}

table Sum | cents: Int {
  zero    | 0
  a_cent  | 1
  third   | 30_000
  most    | 60_000
  whole   | 90_000
  plenty  | 180_000
}

// The months that the second season may be made to end in.
table Ending | month: Int {
  april      | 2027 * 12 + 3
  may        | 2027 * 12 + 4
  june       | 2027 * 12 + 5
  mistyped   | 9999 * 12 + 11
}

type MoneyStep =
  | earn(Income)
  | lose_result
  | apply_next_month
  | grant
  | grant_all(Term)
  | lower(Term, Sum)
  | pay(Term, Sum)
  | void(Term, Back)
  | set_fund(Term, Sum)
  | end_second_season(Ending)

// Each payment is its cents, and whether it counts.
data Given {
  cents: Int = 0,
  changes: Int = 0,
  lowered_for: Text? = none,
  payments: List<(Int, Bool)> = [],
}

fn Given.paid(self) -> Int {
  @payments.sum(((cents, counts)) => if counts { cents } else { 0 })
}

// An award's key is its season's id and the household's place in `homes`. `applied` has those
// places in the order of the present applications.
data Office {
  homes: List<Home> = [Home {}, Home {}],
  applied: List<Int> = [0, 1],
  this_month: Int = Term.march.month,
  second_ends: Int = Term.april.month,
  funds: Map<Int, Int> = Map.of(Term.all, term => (term.id, 150_000)),
  awards: Map<(Int, Int), Given> = Map(),
}

fn Office.awarded(self, term: Term) -> Int {
  [0, 1].sum(who => @awards.get((term.id, who))?.cents else 0)
}

fn Office.fund(self, term: Term) -> Int { @funds.get(term.id) else panic("each has one") }

fn Office.last(self, term: Term) -> Int {
  if term is :april { @second_ends } else { term.month }
}

fn Office.is_in_time(self, who: Int, term: Term) -> Bool {
  term.month <= @homes[who].last + 1 <= @last(term) and @this_month <= @last(term) + 1
}

fn Office.is_to_grant(self, who: Int, term: Term) -> Bool {
  given = @awards.get((term.id, who)) else Given {}
  @is_in_time(who, term)
    and given.lowered_for is none
    and (@homes[who].help() else 0) * 100 > given.cents
}

// Takes a step that's about money, or returns false if it should be refused.
fn Office.take_step(edit self, who: Int, step: MoneyStep) -> Bool {
  match step {
    :grant => {
      term = Term.all.first_where(it => @is_in_time(who, it)) else return false
      help = (@homes[who].help() else 0) * 100
      rise = help - (@awards.get((term.id, who))?.cents else 0)
      if rise <= 0 or @awarded(term) + rise > @fund(term) { return false }
      edit given = @awards.get_or_insert((term.id, who), Given {})
      given.cents = help
      given.lowered_for = none
      given.changes += 1
    }
    :grant_all(term) => {
      for next in copy @applied {
        if @is_to_grant(next, term) and not @take_step(next, :grant) { break }
      }

      return true
    }
    :lower(term, sum) => {
      edit given = @awards.get((term.id, who)) else return false
      if sum.cents >= given.cents or sum.cents < given.paid() { return false }
      given.cents = sum.cents
      given.lowered_for = sum.name
      given.changes += 1
    }
    :pay(term, sum) => {
      edit given = @awards.get((term.id, who)) else return false
      if given.paid() + sum.cents > given.cents { return false }
      given.payments.push((sum.cents, true))
    }
    :void(term, position) => {
      edit given = @awards.get((term.id, who)) else return false
      if given.payments.get(position)?.1 != true { return false }
      given.payments[position].1 = false
    }
    :set_fund(term, sum) => {
      if sum.cents < @awarded(term) { return false }
      @funds[term.id] = sum.cents
      return true
    }
    :end_second_season(ending) => {
      has_award = @awards.any((key, _) => key.0 == Term.april.id)
      if has_award and ending.month < @second_ends and ending.month < @this_month { return false }
      @second_ends = ending.month
      return true
    }
    :earn(_) | :lose_result | :apply_next_month => panic("that isn't about money")
  }

  @homes[who].lines += 1
  true
}

fn Office.terms(self, term: Term) -> Terms {
  Terms { first: date_of(term.month), last: date_of(@last(term)), fund: Usd.units(@fund(term)) }
}

// `office` is the model as it was before the step.
fn send_money_step(step: MoneyStep, office: Office, who: Int, id: Text, staff: TestClient) {
  match step {
    :grant => {
      offer = staff.send(Server.results.for_review(id)).offer else fail calls.invalid("No button.")
      staff.send(Server.awards.grant(Seen.of(offer)))
    }
    :grant_all(term) => {
      plan = staff.send(Server.caseload.grant_plan(term.id))
      expect staff.send(Server.awards.grant_all(Seen.of(plan.batch(term.id)))) == plan
    }
    :lower(term, sum) => {
      given = office.awards.get((term.id, who)) else Given {}
      amount = Usd.units(given.cents)
      shown = AwardShown { household_id: id, season_id: term.id, amount, revision: given.changes }
      staff.send(Server.awards.lower(Seen.of(shown), Usd.units(sum.cents), sum.name))
    }
    :pay(term, sum) =>
      staff.send(Server.awards.pay(id, term.id, to_valley_oil(Usd.units(sum.cents))))
    :void(term, position) => staff.send(Server.awards.void(id, term.id, position, "Why?"))
    :set_fund(term, sum) =>
      change_season(Terms { ..office.terms(term), fund: Usd.units(sum.cents) }, id: term.id)
    :end_second_season(ending) => change_season(
      Terms { ..office.terms(:april), last: date_of(ending.month) },
      id: Term.april.id,
    )
    :earn(_) | :lose_result | :apply_next_month => panic("that isn't about money")
  }
}

fn compare_money(office: Office, who: Int, owner: TestClient, staff: TestClient) {
  shown = application_of(owner)
  home = office.homes[who]
  for term in Term.all {
    given = office.awards.get((term.id, who))
    award = shown.awards.first_where(it => it.season.id == term.id)
    expect award?.amount.units == given?.cents and award?.lowered_for == given?.lowered_for
    expect award?.payments.map(it => (it.payment.amount.units, it.voided_for is none))
      == given?.payments

    caseload = staff.send(Server.caseload.list(term.id))
    expect caseload.budget?.terms == office.terms(term)
    expect caseload.budget?.awarded.units == office.awarded(term)

    // No month is left waiting in this model.
    expect caseload.households.find_where(it => it.id == shown.id) == office.applied.find(who)
    listed = caseload.households.first_where(it => it.id == shown.id) else panic("it isn't listed")
    expect listed.awarded?.units == given?.cents and listed.paid?.units == given?.paid()

    (help, cents, is_in_time) =
      ((home.help() else 0) * 100, given?.cents else 0, office.is_in_time(who, term))
    expect listed.work.has(:to_grant) == office.is_to_grant(who, term)
    expect listed.work.has(:above_result)
      == (is_in_time and cents != 0 and (cents > help or home.best() is none))
    expect listed.work.has(:to_pay) == (cents > (given?.paid() else 0))
  }
}

// The steps of the first model that a step stands for, which are none if it's about money.
fn household_steps(step: MoneyStep) -> List<Step> {
  match step {
    :earn(income) => [:send_back(0), :hand_in(0, income), :accept(0)]
    :lose_result => [:send_back(0)]
    :apply_next_month => [:apply_a_month_later]
    else => []
  }
}

fn play_money_steps(steps: [(Bool, MoneyStep)]) {
  play(() => {
    set_example_bands()
    var office = Office {}
    for term in Term.all { add_season(office.terms(term)) }
    var owners = [applicant("ann"), applicant("bo")], staff = caseworker()
    for (is_bo, step) in steps {
      if step is :pay(_, :zero) { continue }  // A payment's type can't hold it.
      if step is :apply_next_month {
        skip_days(31)
        office.this_month += 1
        owners = [signed_in("ann"), signed_in("bo")]
        staff = signed_in("cara")
      }

      (who, newest) = (if is_bo { 1 } else { 0 }, office.this_month - 1)
      if step is :apply_next_month { office.applied = [1 - who, who] }
      for plain in household_steps(step) {
        if office.homes[who].take_step(plain, newest) {
          send(plain, office.homes[who], owners[who], staff, newest)
        }
      }

      if household_steps(step).is_empty() {
        (before, id) = (copy office, application_of(owners[who]).id)
        if office.take_step(who, step) {
          send_money_step(step, before, who, id, staff)
        } else {
          expect send_money_step(step, before, who, id, staff) fails e
            and e.kind is :invalid | :not_found
        }
      }

      for i, owner in owners {
        if i == who or step is :grant_all(_) { compare(office.homes[i], owner, staff) }
        compare_money(office, i, owner, staff)
      }
    }
  })
}

type MoneySteps = List<(Bool, MoneyStep)> where it.size <= 12

test "awards and payments agree with the model" (steps: MoneySteps) with scenarios {
  set_time_limit(5m)
  first: List<(Bool, MoneyStep)> = [
    (false, :earn(:middle)), (false, :grant), (false, :pay(:march, :third)), (true, :earn(:low)),
  ]
  play_money_steps(first + steps)
}

// Generated steps seldom get this far.
test "two seasons agree with the model, to their expiry" with scenarios {
  set_time_limit(5m)
  year: List<MoneyStep> = [
    :earn(:middle), :grant, :earn(:low), :grant, :pay(:march, :most), :lower(:march, :third),
    :lose_result, :void(:march, 0), :lower(:march, :zero), :set_fund(:march, :zero),
    :apply_next_month, :earn(:low), :grant, :earn(:high), :pay(:april, :whole), :apply_next_month,
    :earn(:low), :grant,
  ]
  play_money_steps(year.flat_map(step => [(false, step), (true, step)]))
}

// These move the end of a season that has an award, as the months go by.
table EndStep | step: MoneyStep {
  next_month  | :apply_next_month
  earn        | :earn(:low)
  april       | :end_second_season(:april)
  may         | :end_second_season(:may)
  june        | :end_second_season(:june)
  mistyped    | :end_second_season(:mistyped)
}

type EndSteps = List<EndStep> where it.size <= 6

test "a season's end agrees with the model" (steps: EndSteps) with scenarios {
  set_time_limit(5m)
  first: List<MoneyStep> = [:end_second_season(:mistyped), :apply_next_month, :earn(:low), :grant]
  play_money_steps(first.map(step => (false, step)) + steps.map(it => (true, it.step)))
}

// These keep the two households competing for one fund.
table QueueStep | step: MoneyStep {
  earn_little   | :earn(:low)
  earn_more     | :earn(:middle)
  grant         | :grant
  grant_all     | :grant_all(:march)
  lower         | :lower(:march, :third)
  small_fund    | :set_fund(:march, :most)
  large_fund    | :set_fund(:march, :plenty)
}

type QueueSteps = List<(Bool, QueueStep)> where it.size <= 8

test "Grant all agrees with the model" (steps: QueueSteps) with scenarios {
  set_time_limit(5m)
  first: List<(Bool, MoneyStep)> = [(false, :earn(:low)), (true, :earn(:middle))]
  play_money_steps(
    first + steps.map(((is_bo, it)) => (is_bo, it.step)) + [(false, MoneyStep.grant_all(:march))]
  )
}
