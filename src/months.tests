import server/scenarios { TestClient, kill, start }
import ../share/money { Amount }
import ./account { joined }
import ./households { applicant, application_of }
import ./main { play }

pub const february = YearMonth { year: 2027, month: 2 }

// `back` counts from the application's last month, which is 0.
pub fn month_of(client: TestClient, back: Int = 0) -> Month {
  copy application_of(client).months[back]
}

pub fn hand_in_month(client: TestClient, back: Int, amount: Amount) {
  month = month_of(client, back)
  _ = client.send(Server.months.hand_in(month.date, Edit.of(month.report(), Report { amount })))
}

pub fn hand_in_latest(client: TestClient, amounts: [Amount]) {
  for back, amount in amounts { hand_in_month(client, back, amount) }
}

fn first_report(amount: Amount) -> Edit<Report?> { Edit<Report?>.of(none, Report { amount }) }

test "only the twelve months that had ended can be handed in" with scenarios {
  play(() => {
    ann = applicant("ann")
    for outside in [
      YearMonth { year: 2027, month: 3 },
      YearMonth { year: 2026, month: 2 },
      YearMonth { year: 9999, month: 12 },
    ] {
      expect ann.send(Server.months.hand_in(outside, first_report(5))) fails e
        and e.message == "That month isn't one of this application's twelve."
    }

    _ = ann.send(Server.months.hand_in(YearMonth { year: 2026, month: 3 }, first_report(5)))
    _ = ann.send(Server.months.hand_in(february, first_report(0)))
    expect month_of(ann, 11).standing == :waiting(5) and month_of(ann, 0).standing == :waiting(0)
    expect application_of(ann).months.count(month => month.standing is :blank) == 10
  })
}

test "a blank report is refused, and so is one from someone who hasn't applied" with scenarios {
  play(() => {
    ann = applicant("ann")
    expect ann.send(Server.months.hand_in(february, Edit<Report?>.of(none, none))) fails e
      and e.kind is :invalid
    expect month_of(ann).standing is :blank
    expect joined("bo").send(Server.months.hand_in(february, first_report(5))) fails e
      and e.kind is :not_found
  })
}

test "a screen that's behind can't overwrite a month" with scenarios {
  play(() => {
    ann = applicant("ann")
    hand_in_latest(ann, [700])
    expect ann.send(Server.months.hand_in(february, first_report(0))) fails e
      and e.code == "changed_elsewhere"
    expect month_of(ann).standing == :waiting(700)
  })
}

test "a month outlasts a restart, and saving it unchanged keeps its place" with scenarios {
  play(() => {
    ann = applicant("ann")
    hand_in_latest(ann, [700])
    as_it_was = month_of(ann)
    kill()
    start([])
    hand_in_latest(ann, [700])
    expect month_of(ann) == as_it_was
  })
}
