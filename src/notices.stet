// The mail that tells a traveler to look at their claim. It says nothing about any object.
//
// A queue runs its jobs in any order, so a claim has one job at a time. Its news waits in
// `held_news`, and the oldest becomes a job whenever the claim has none.
import error
import json { Json }
import logging
import smtp
import server/backend { Tx }
import server/jobs
import server/mail
import ./access
import ./mail_settings { Mailer }
import ./state { database, State }

pub table News | subject: Str {
  found        | "We have something of yours"
  not_found    | "Please check your claim before you come"
  message      | "The lost property desk has written to you"
  closed       | "Your claim has been closed"
}

data Notice { to: Text, claim_number: Int, news: News }

Notice is Json { is_saved = true }

data Notices {}

Notices is jobs.Queue {
  name = "notices"
  Value = Notice
}

// ## Lining up

// The news is saved with the change that causes it, and is mailed afterward.
pub fn line_up(edit db: State, edit tx: Tx, claim_number: Int, news: News) {
  // A claim that was taken at the desk has no account to mail.
  if access.is_walk_in(db, claim_number) { return }

  db.held_news.put(claim_number, (db.held_news.get(claim_number) else []) + [news])
  if Notices {}.count_for(tx, job_owner(claim_number)) == 0 {
    start_next_job(edit db, edit tx, claim_number)
  }
}

fn start_next_job(edit db: State, edit tx: Tx, claim_number: Int) {
  var held = db.held_news.get(claim_number) else return
  news = held.remove(0)
  if held.is_empty() {
    db.held_news.remove(claim_number)
  } else {
    db.held_news.put(claim_number, held)
  }

  stored = db.claims.get(claim_number) else panic("a claim is never removed")
  traveler = tx.members.get(stored.owner) else panic("an account that has been used isn't removed")
  Notices {}.add(edit tx, job_owner(claim_number), Notice { to: traveler.name, claim_number, news })
}

fn job_owner(claim_number: Int) -> Text { "claim {claim_number}" }

// ## Sending

// Runs until the server stops. account_mail.send_links logs what's wrong with the settings.
pub fn deliver_all() {
  (mailer, site_url) = (mail_settings.mailer(), mail_settings.site_url()) catch _ { return }
  Notices {}.run(
    database,
    :one_peer,
    job => deliver(mailer, site_url, job),
    (db, tx, done, _) => start_next_job(edit db, edit tx, done.claim_number),
  )
}

// This only fails if the mail will be tried again. Were the queue to give up on it, the claim's
// next mail wouldn't be queued.
fn deliver(mailer: Mailer, site_url: Href, job: jobs.Job<Notice>) {
  verdict = try_to_send(mailer, site_url, job)
  jobs.require_sent(verdict) catch e {
    if verdict is not :give_up(..) and not job.is_last_try { fail e }
    logging.error("gave up on a mail about claim {job.value.claim_number}: {e}")
  }
}

fn try_to_send(mailer: Mailer, site_url: Href, job: jobs.Job<Notice>) -> error.Verdict<Text> {
  Notice { to, claim_number, news } = job.value
  address =
    smtp.Address.parse_international(to) else return :give_up(error.other("bad address"), none)
  link: Href = "{site_url}/claims/{claim_number}"
  email = smtp.Mail {
    sender: smtp.Mailbox { name: "", address: mailer.sender },
    to: [smtp.Mailbox { name: "", address }],
    subject: "Claim {claim_number}: {news.subject}",
    text: "{news.subject}. The latest on claim {claim_number} is at\n\n{link}\n",
  }

  mail.try_send_smtp(mailer.relay, job.idempotency_key, email)
}

// ## Upgrading

// An earlier release queued every mail at once, under its traveler's id. Any that are still waiting
// have to be lined up before there's more news.
pub fn line_up_earlier_jobs(edit db: State, edit tx: Tx) {
  for user_id in db.names.all().keys() {
    var earlier = List<jobs.Job<Notice>>()
    while Notices {}.first_for(tx, user_id) is some(job) {
      Notices {}.cancel(edit tx, job)
      earlier.push(job)
    }

    for job in earlier.sorted_by(it => it.added_at) {
      line_up(edit db, edit tx, job.value.claim_number, job.value.news)
    }
  }
}
