import calls { Edit, Seen }
import server/access_test { Customer }
import server/scenarios { anonymous }
import server/two_worlds
import ../share/household { Details }
import ./account { joined, signed_in }
import ./documents { attach_stub }
import ./households { applicant, application_of }
import ./main { play }
import ./months { february, hand_in_latest }
import ./office { set_example_bands }
import ./people { invited }
import ./reviews { Review, seen_month }

// This fails if a user can see or change what's another's, or use what's only for staff. It finds
// each export by itself.
test "each route keeps users apart" with scenarios {
  set_time_limit(5m)
  access_test.run(play, set_up_users, [
    :shared("/_calls/account/join"),
    :shared("/_calls/reset/*"),
    // This only works a month later, and takes no household's id. households.tests covers it.
    :untested("POST /_calls/households/apply_again"),
  ])
}

// These play a scene twice, changing only a secret, and fail if any route then sends an outsider
// something different.
test "an applicant can't tell anything about another household" with scenarios {
  set_time_limit(5m)
  two_worlds.run(play, worlds => {
    set_example_bands()
    (ann, bo) = (applicant("ann"), applicant("bo"))
    hers = application_of(ann)
    _ = worlds.secretly(owner: ann, outsiders: [bo, anonymous()], () => {
      hand_in_latest(ann, [4321])
      attach_stub(ann)
      ann.post_call(Server.households.update(hers.id, Edit.of(hers.details, Details {
        address: "A shelter",
        size: 5,
      })))
    })

    // A refusal mustn't say whether a guess at her details or her month was right.
    _ = bo.post_call(Server.households.update(hers.id, Edit.of(hers.details, hers.details)))
    guess = Seen.of(Review { household_id: hers.id, size: 2, months: [hers.months[0]] })
    _ = bo.post_call(Server.reviews.accept(guess))
    _ = bo.post_call(Server.reviews.send_back(guess, "No"))
    _ = bo.get("/documents/{hers.id}/2027-02/1")
    hand_in_latest(bo, [10])
    attach_stub(bo)
    bo.send(Server.documents.remove(february, 1))
  })
}

test "only staff can tell what a member's email address is" with scenarios {
  set_time_limit(5m)
  two_worlds.run(play, worlds => {
    (admin, (bo, _)) = (signed_in("admin"), invited("bo"))
    _ = worlds.secretly_either(
      owner: admin,
      outsiders: [bo, anonymous()],
      () => admin.post_call(Server.people.invite("Ann", "ann@example.com", :applicant)),
      () => admin.post_call(Server.people.invite("Ann", "amy@example.com", :applicant)),
    )
  })
}

// List what a lower role may use after `except`, so that a route that's added later is refused too.
const only_for_admins = """
  /_calls/office/* /_calls/people/* except /_calls/office/income_bands /_calls/people/list
  /_calls/people/invite /_calls/people/withdraw /_calls/people/set_disabled
  """

// This is called for each of two users, on one server. If the test can't make an export work, it
// prints a line to add here, and a release waits for that.
fn set_up_users(name: Str) -> Customer {
  (user, signed_out, admin) = (applicant(name), joined("old-{name}"), signed_in("admin"))
  expect signed_out.post("/_calls/sign_out", "").status() == 204
  ((clerk, _), (leaver, leaver_id)) =
    (invited("clerk-{name}", :caseworker), invited("left-{name}", :caseworker))
  set_example_bands()
  hand_in_latest(user, [700, 800, 900])
  attach_stub(user)
  expect user.get("/documents/{application_of(user).id}/2027-02/1").status() == 200
  clerk.send(Server.reviews.accept(seen_month(user, 1)))
  clerk.send(Server.reviews.send_back(seen_month(user, 2), "Is that all, {name}?"))
  Customer {
    people: [user],
    staff: [copy admin, copy clerk],  // They may see every user's data.
    staff_only: [
      "/_calls/people/*", "/_calls/office/set_bands", "/_calls/reviews/*",
      "/_calls/results/for_review", "/_calls/caseload/*", "/households.csv",
    ],
    refused: [(signed_out, "/_calls/account/my_name"), (clerk, only_for_admins)],
    leavers: [(leaver, admin.new_call(Server.people.set_disabled(leaver_id, true)))],
  }
}
