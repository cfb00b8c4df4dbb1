import calls { Edit, Seen }
import server/access_test { Customer }
import server/scenarios { TestClient, anonymous }
import server/two_worlds
import ../share/bands { example_bands }
import ../share/household { Details }
import ../share/season { Terms }
import ./awards { AwardShown }
import ./caseload
import ./documents
import ./history
import ./households
import ./main { play, play_winter }
import ./people
import ./results
import ./reviews { AllWaiting, Review }
import ./scenes {
  accept_waiting, add_season, applicant, application_of, apply_early, attach_named, attach_stub,
  caseworker, change_season, earning, february, grant_to, hand_in_latest, hand_in_month,
  hand_in_own, invited, joined, month_of, pay_for, save_bands, seen_award, seen_batch, seen_month,
  seen_offer, set_example_bands, signed_in, to_valley_oil, winter,
}
import ./seasons

// This fails if a user can see or change what's another's, or use what's only for staff. It finds
// each export by itself.
test "each route keeps users apart" with scenarios {
  set_time_limit(5m)
  access_test.run(play_with_early_applicants, set_up_users, [
    :shared("/_calls/account/join"),
    :shared("/_calls/reset/*"),
  ])
}

fn play_with_early_applicants(scene: fn()) {
  play(() => {
    add_season(winter)
    apply_early(access_test.names.map(name => "early-{name}"))
    admin = signed_in("admin")
    save_bands(admin, example_bands[..1])
    for name in access_test.names { _ = earning("awarded-{name}", 700, admin) }
    scene()
  })
}

// Leaves January returned, with a document that only the history has.
fn keep_a_removed_stub(owner: TestClient, staff: TestClient) {
  january = month_of(owner, 1).date
  hand_in_month(owner, 1, 990)
  attach_named(owner, "kept.pdf", date: january)
  staff.send(Server.reviews.send_back(seen_month(owner, 1), "This stub looks altered"))
  owner.send(Server.documents.remove(january, 1))
  expect owner.get("/documents/{application_of(owner).id}/{january}/1").status() == 200
}

// These play a scene twice, changing only a secret, and fail if any route then sends an outsider
// something different.
test "an applicant can't tell anything about another household" with scenarios {
  set_time_limit(5m)
  two_worlds.run(play, worlds => {
    set_example_bands()
    apply_early(["ann", "bo"])
    (ann, bo, cara) = (signed_in("ann"), signed_in("bo"), caseworker())

    // A mail that waited in just one world would shift the simulated random numbers there.
    hand_in_month(ann, 5, 100)
    cara.send(Server.reviews.accept(seen_month(ann, 5)))
    hers = application_of(ann)
    _ = worlds.secretly(owner: ann, outsiders: [bo, anonymous()], () => {
      ann.send(Server.households.apply_again(february))
      hand_in_latest(ann, [4321])
      attach_stub(ann)
      keep_a_removed_stub(ann, cara)
      ann.post_call(Server.households.update(hers.id, Edit.of(hers.details, Details {
        address: "A shelter",
        size: 5,
      })))
    })

    // A refusal mustn't say whether a guess at her details or her month was right.
    _ = bo.post_call(Server.households.update(hers.id, Edit.of(hers.details, hers.details)))
    guess = Seen.of(Review { household_id: hers.id, size: 2, months: [hers.months[0]] })
    _ = bo.post_call(Server.reviews.accept(guess))
    _ = bo.post_call(Server.reviews.accept_all(Seen.of(AllWaiting { review: guess.value })))
    _ = bo.post_call(Server.reviews.send_back(guess, "No"))
    _ = bo.get("/documents/{hers.id}/2027-02/1")
    _ = bo.get("/documents/{hers.id}/2027-01/1")
    bo.send(Server.households.apply_again(february))
    hand_in_latest(bo, [10])
    attach_stub(bo)
    bo.send(Server.documents.remove(february, 1))
  })
}

test "an applicant can't tell what was decided for another, or why" with scenarios {
  set_time_limit(5m)
  is_accepted = each(true, false)
  two_worlds.run(play, worlds => {
    set_example_bands()
    apply_early(["ann", "bo"])
    (ann, bo, cara) = (signed_in("ann"), signed_in("bo"), caseworker())
    hand_in_latest(ann, [4321])
    hand_in_latest(bo, [10])
    (id, seen) = (application_of(ann).id, seen_month(ann))
    _ = worlds.secretly_either(
      owner: ann,
      outsiders: [bo, anonymous()],
      () => cara.post_call(Server.reviews.send_back(seen, "We found a second job.")),
      () => if is_accepted {
        cara.post_call(Server.reviews.accept(seen))
      } else {
        cara.post_call(Server.reviews.send_back(seen, "The stub is blurred."))
      },
    )

    // Whether her size is locked would show whether her month was accepted.
    hers = application_of(ann).details
    _ = bo.post_call(Server.households.update(id, Edit.of(hers, Details { ..hers, size: 3 })))
    _ = bo.post_call(Server.reviews.accept(seen))
    _ = bo.post_call(Server.reviews.accept_all(Seen.of(AllWaiting { review: seen.value })))
    _ = bo.post_call(Server.reviews.send_back(seen, "No"))
    _ = bo.get("/documents/{id}/2027-01/1")
    _ = bo.post_call(Server.history.latest(id, 9))
    _ = bo.post_call(Server.results.for_review(id))
    bo.send(Server.households.apply_again(february))
    hand_in_latest(bo, [20])
    attach_stub(bo)
  })
}

test "an applicant can't tell anything about the fund, or another's award" with scenarios {
  set_time_limit(5m)
  two_worlds.run(play, worlds => {
    set_example_bands()
    add_season(winter)
    apply_early(["ann", "bo"])
    (ann, bo, cara) = (signed_in("ann"), signed_in("bo"), caseworker())
    for owner in [ann, bo] {
      hand_in_latest(owner, [700])
      accept_waiting(cara, owner)
    }

    grant_to(cara, bo)
    (hers, his) = (seen_offer(cara, ann), seen_award(bo))
    (id, batch) = (hers.value.household_id, seen_batch(cara))
    _ = worlds.secretly(owner: ann, outsiders: [bo, anonymous()], () => {
      cara.send(Server.awards.grant(hers))
      pay_for(cara, ann, to_valley_oil(123))
      change_season(Terms { ..winter, fund: 1876 })
      cara.post_call(Server.awards.pay(id, 1, to_valley_oil(45)))
    })

    _ = bo.post_call(Server.awards.grant(hers))
    _ = bo.post_call(Server.awards.grant_all(batch))
    _ = bo.post_call(Server.caseload.grant_plan(1))
    _ = bo.post_call(Server.awards.lower(his, 1, "No"))
    _ = bo.post_call(Server.awards.pay(id, 1, to_valley_oil(800)))
    _ = bo.post_call(Server.awards.void(id, 1, 0, "No"))
    _ = bo.post_call(Server.seasons.update(1, Edit.of(winter, Terms { ..winter, fund: 1000 })))
    _ = bo.post_call(Server.reviews.send_back(seen_month(bo), "No"))
    _ = bo.get("/households.csv?season=1")
    _ = bo.get("/documents/{id}/2027-01/1")
    bo.send(Server.households.apply_again(february))
    hand_in_latest(bo, [20])
    attach_stub(bo)
  })
}

test "only staff can tell what a member's email address is" with scenarios {
  set_time_limit(5m)
  two_worlds.run(play, worlds => {
    (admin, (bo, _)) = (signed_in("admin"), invited("bo"))
    _ = worlds.secretly_either(
      owner: admin,
      outsiders: [bo, anonymous()],
      () => admin.post_call(Server.people.invite("Ann", "ann@example.com", :applicant)),
      () => admin.post_call(Server.people.invite("Ann", "amy@example.com", :applicant)),
    )
  })
}

test "each refusal says who may do it" with scenarios {
  play_winter(cara => {
    ann = applicant("ann")
    hand_in_own(cara, [700])
    accepting = Server.reviews.accept(seen_month(cara))
    expect cara.send(accepting) fails e
      and e.message == "Another caseworker has to review your own household."
    expect ann.send(accepting) fails e
      and e.message == "Only a caseworker can accept or return a month."
    signed_in("admin").send(accepting)

    granting = Server.awards.grant(seen_offer(cara, cara))
    expect cara.send(granting) fails e
      and e.message == "Another caseworker has to handle your own household's award."
    expect ann.send(granting) fails e
      and e.message == "Only a caseworker can change an award or its payments."
    expect cara.send(Server.people.invite("dev", "dev@example.com", :caseworker)) fails e
      and e.message == "You aren't allowed to do that."
  })
}

// What a caseworker may use follows `except`, so a route that's added later is refused too.
const only_for_admins = """
  /_calls/office/* /_calls/people/* /_calls/seasons/* except /_calls/office/income_bands /_calls/people/list
  /_calls/office/band_records /_calls/people/invite /_calls/people/withdraw /_calls/people/set_disabled
  /_calls/seasons/calendar /_calls/seasons/budgets /_calls/seasons/records
  """

// This is called for each of two users, on one server. It uses each export that the test can't make
// work by itself.
fn set_up_users(name: Str) -> Customer {
  (user, signed_out, admin) = (applicant(name), joined("old-{name}"), signed_in("admin"))
  expect signed_out.post("/_calls/sign_out", "").status() == 204
  ((clerk, _), (leaver, leaver_id)) =
    (invited("clerk-{name}", :caseworker), invited("left-{name}", :caseworker))
  awarded = signed_in("awarded-{name}")
  offer = seen_offer(clerk, awarded)
  early = signed_in("early-{name}")
  early.send(Server.households.apply_again(february))
  hand_in_latest(user, [700, 800, 900, 950])
  attach_stub(user)
  expect user.get("/documents/{application_of(user).id}/2027-02/1").status() == 200
  attach_named(user, "kept-for-{name}.pdf", date: month_of(user, 2).date)
  (second, third, fourth) = (seen_month(user, 1), seen_month(user, 2), seen_month(user, 3))
  clerk.send(Server.reviews.accept(second))
  clerk.send(Server.reviews.send_back(third, "Is that all, {name}?"))
  clerk.send(Server.reviews.accept_all(Seen.of(AllWaiting { review: fourth.value })))
  clerk.send(Server.awards.grant(offer))
  household_id = offer.value.household_id
  clerk.send(Server.awards.pay(household_id, 1, to_valley_oil(100, reference: "for-{name}")))
  clerk.send(Server.awards.void(household_id, 1, 0, "It wasn't for {name}."))
  shown = AwardShown { household_id, season_id: 1, amount: 900, revision: 1 }
  clerk.send(Server.awards.lower(Seen.of(shown), 800, "Less for {name}."))
  set_example_bands()
  Customer {
    people: [user, early, awarded],
    staff: [copy admin, copy clerk],  // They may see every user's data.
    staff_only: [
      "/_calls/people/*",
      "/_calls/office/set_bands",
      "/_calls/office/band_records",
      "/_calls/reviews/*",
      "/_calls/results/for_review",
      "/_calls/caseload/*",
      "/households.csv",
      "/_calls/seasons/* except /_calls/seasons/calendar",
      "/_calls/awards/*",
    ],
    refused: [(signed_out, "/_calls/account/my_name"), (clerk, only_for_admins)],
    leavers: [(leaver, admin.new_call(Server.people.set_disabled(leaver_id, true)))],
  }
}
