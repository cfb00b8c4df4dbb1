import server/scenarios { checkpoint, kill, last_as_reply, start, wait }
import ./main { play }
import ./reviews
import ./scenes { accept_waiting, applicant, caseworker, hand_in_latest, seen_month }

test "one sitting sends one mail, with nothing private in it, even after a restart" with scenarios {
  play(() => {
    (ann, cara) = (applicant("ann"), caseworker())
    hand_in_latest(ann, [4321, 8765])
    since = checkpoint()
    cara.send(Server.reviews.send_back(seen_month(ann, 1), "Add your tips."))
    wait(2m)
    accept_waiting(cara, ann)
    kill()
    start([])
    wait(20m)

    sent = since.outgoing_calls("MAIL ann@example.com")
    expect sent.size == 1
    expect last_as_reply(sent).body.trim().lines().join(" ")
      == "Sign in to see where it stands, and whether anything needs fixing:  https://app.example/household"

    cara.send(Server.reviews.send_back(seen_month(ann), "This one too."))
    wait(20m)
    expect since.outgoing_calls("MAIL ann@example.com").size == 2
  })
}
