// Tells an applicant that a caseworker has been through their months. Other people may read their
// mail, so it has no figures, and doesn't say what was decided.
import error
import json { Json }
import smtp
import server/backend { Tx }
import server/jobs
import server/mail
import ./mail_settings { Mailer }
import ./state { database }

// A caseworker usually decides on several months in a row, and one mail does for them all.
const gathering_time = 10m

data Notice { user_id: Text, due: Moment }
Notice is Json { is_saved = true }

data Notices {}

Notices is jobs.Queue {
  name = "review-notices"
  Value = Notice
}

pub fn notify(edit tx: Tx, user_id: Str) {
  if Notices {}.count_for(tx, user_id) > 0 { return }
  notice = Notice { user_id, due: tx.now + gathering_time }
  Notices {}.add(edit tx, user_id, notice)
}

// Runs until the server stops. account_mail logs what's wrong with the settings, if anything is.
pub fn send_notices() {
  (mailer, site_url) = (mail_settings.mailer(), mail_settings.site_url()) catch _ { return }
  Notices {}.run_calls(database, :one_peer, job => send(mailer, site_url, job.value))
}

fn send(mailer: Mailer, site_url: Href, notice: Notice) {
  time_left = notice.due - Clock.now()
  if time_left > 0s { fail jobs.again_in(time_left) }

  member = database.members().get(notice.user_id) else return
  if member.disabled { return }
  address = smtp.Address.parse_international(member.name)
    else fail jobs.give_up(error.other("that isn't an email address"))
  link: Href = "{site_url}/household"
  message = smtp.Mail {
    sender: smtp.Mailbox { name: "Heating Help", address: mailer.sender },
    to: [smtp.Mailbox { name: "", address }],
    subject: "A caseworker has reviewed your application",
    text: "Sign in to see where it stands, and whether anything needs fixing:\n\n{link}\n",
  }

  with mail.Transport = mailer.relay { jobs.require_sent(mail.try_send("", message)) }
}
