// The email that tells someone that they've been invited. It holds no secret, and an invitation
// works without it.
import calls
import error
import json { Json }
import smtp
import time
import server/backend { Tx }
import server/jobs
import server/mail
import ./account
import ./mail_settings { Mailer }
import ./state { database, MailCount, State }

// Anyone can start a family, so without a limit they could use this server to send junk mail.
const max_per_day = 20

data Notice { family_id: Text, address: Text }
Notice is Json { is_saved = true }

data Notices {}

Notices is jobs.Queue {
  name = "invitations"
  Value = Notice
}

// Call this in the change that saves the invitation.
pub fn queue(edit db: State, edit tx: Tx, family_id: Str, address: Str) {
  (sender_id, day) = (copy tx.user_id, time.date(tx.now))
  count = if db.mail_counts.get(sender_id) is some(sent) and sent.day == day {
    sent.count
  } else {
    0
  }

  if count >= max_per_day {
    fail calls.invalid("You've sent {max_per_day} invitations today. Try again tomorrow.")
  }

  db.mail_counts.put(sender_id, MailCount { day, count: count + 1 })
  Notices {}.add(edit tx, sender_id, Notice { family_id, address })
}

// Runs until the server stops. account_mail.stet logs what's wrong with the settings.
pub fn send_queued() {
  (mailer, site_url) = (mail_settings.mailer(), mail_settings.site_url()) catch _ { return }
  Notices {}.run_calls(database, :one_peer, job => send(mailer, site_url, job.value))
}

fn send(mailer: Mailer, site_url: Href, notice: Notice) {
  db = database.state()

  // It may have been withdrawn or answered while the mail was waiting.
  invitation = db.invitations.get((notice.family_id, notice.address)) else return
  address = smtp.Address.parse(notice.address) else fail jobs.give_up(error.other("bad address"))
  sender = account.person(db, invitation.sender_id)
  message = smtp.Mail {
    sender: smtp.Mailbox { name: "", address: mailer.sender },
    to: [smtp.Mailbox { name: "", address }],
    subject: "You're invited to a family's rule book",
    text: """
      {sender.name} ({sender.email}) has invited you to join their family's rule book as a {invitation.role.name}.

      To accept, sign in or create an account with this email address at {site_url}

      If you didn't expect this email, ignore it.
      """,
  }

  with mail.Transport = mailer.relay { jobs.require_sent(mail.try_send("", message)) }
}
