// The mail that tells a traveler to look at their claim. It says nothing about any object.
import error
import json { Json }
import smtp
import server/backend { Tx }
import server/jobs
import server/mail
import ./mail_settings { Mailer }
import ./state { database, State }

pub table News | subject: Str {
  found        | "We have something of yours"
  not_found    | "Please check your claim before you come"
  message      | "The lost property desk has written to you"
  closed       | "Your claim has been closed"
}

data Notice { to: Text, claim_number: Int, news: News }

Notice is Json { is_saved = true }

data Notices {}

Notices is jobs.Queue {
  name = "notices"
  Value = Notice
}

// The mail is saved with the change that causes it, and goes out afterward. A walk-in gets none.
pub fn send(db: State, edit tx: Tx, claim_number: Int, news: News) {
  stored = db.claims.get(claim_number) else return
  traveler = tx.members.get(stored.owner) else return
  Notices {}.add(edit tx, stored.owner, Notice { to: traveler.name, claim_number, news })
}

// Runs until the server stops. account_mail.send_links logs what's wrong with the settings.
pub fn deliver_all() {
  (mailer, site_url) = (mail_settings.mailer(), mail_settings.site_url()) catch _ { return }
  Notices {}.run_calls(database, :one_peer, job => deliver(mailer, site_url, job))
}

fn deliver(mailer: Mailer, site_url: Href, job: jobs.Job<Notice>) {
  Notice { to, claim_number, news } = job.value
  address = smtp.Address.parse_international(to) else fail jobs.give_up(error.other("bad address"))
  link: Href = "{site_url}/claims/{claim_number}"
  email = smtp.Mail {
    sender: smtp.Mailbox { name: "", address: mailer.sender },
    to: [smtp.Mailbox { name: "", address }],
    subject: "Claim {claim_number}: {news.subject}",
    text: "{news.subject}. The latest on claim {claim_number} is at\n\n{link}\n",
  }

  jobs.require_sent(mail.try_send_smtp(mailer.relay, job.idempotency_key, email))
}
