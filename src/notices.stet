// Emails that tell people to look at the board. A match may take months to come, so nobody should
// have to keep checking. Mail isn't private, so these have no names, addresses or figures.
import error
import json { Json }
import smtp
import time
import server/backend { Tx }
import server/jobs
import server/mail
import ../share/stages { Stage }
import ./berlin
import ./mail_settings { Mailer }
import ./roles { Role }
import ./schedules
import ./state { database, State }

pub type News =
  | on_board
  | sent_back
  | new_match
  | swap_moved(Text, Stage)
  | office_has_work
  | contribution_ends(Text)
  | decline_taken_back(Text)

data Notice { recipient_id: Text, news: News }

Notice is Json { is_saved = true }

data Notices {}

Notices is jobs.Queue {
  name = "notices"
  Value = Notice
}

// The email is saved with this change, and sent afterwards.
pub fn tell(edit tx: Tx, recipient_id: Str, news: News) {
  Notices {}.add(edit tx, recipient_id, Notice { recipient_id, news })
}

// Runs until the server stops. account_mail.stet logs what's wrong with the settings.
pub fn send_queued() {
  (mailer, site_url) = (mail_settings.mailer(), mail_settings.site_url()) catch _ { return }

  // Each person's emails go one at a time, so that none overtakes one that the relay is still
  // taking.
  options = jobs.Options { max_concurrent_per_owner: 1 }
  Notices {}.run_calls(database, :one_peer, job => send(mailer, site_url, job), options: options)
}

fn send(mailer: Mailer, site_url: Href, job: jobs.Job<Notice>) {
  member = database.members().get(job.value.recipient_id) else return
  news = job.value.news
  if is_outdated(database.state(), job.value, job.added_at) { return }

  // Someone who has left goes on paying, or being paid, so they still need to hear when that stops.
  if member.disabled and news is not :contribution_ends(_) { return }
  address = smtp.Address.parse_international(member.name)
    else fail jobs.give_up(error.other("that address can't be mailed"))

  advice = if member.disabled {
    "The office can tell you more."
  } else {
    "Sign in to see more:\n\n{link(site_url, news)}"
  }

  message = smtp.Mail {
    sender: smtp.Mailbox { name: "Smaller Flat, Smaller Rent", address: mailer.sender },
    to: [smtp.Mailbox { name: "", address }],
    subject: subject(news),
    text: "{subject(news)}. {advice}\n",
  }

  jobs.require_sent(mail.try_send_smtp(mailer.relay, job.idempotency_key, message))
}

// The queue tries its jobs again in any order. So an email is left out once there's later news of
// its swap or listing, which has its own email unless it was the recipient's doing.
fn is_outdated(db: State, notice: Notice, queued_at: Moment) -> Bool {
  standing = db.listings.get(notice.recipient_id)?.standing
  match notice.news {
    :swap_moved(id, stage) => has_moved_on(db, id, stage, queued_at)
    :decline_taken_back(id) => has_moved_on(db, id, :agreed, queued_at)
    :on_board => standing?.is_checked != true
    :sent_back => standing != :sent_back
    :contribution_ends(_) | :new_match | :office_has_work => false
  }
}

// A swap can return to a stage, and the clock can be set back, so neither of those is enough alone.
// An early end is later news too, though it changes no stage and isn't a step in the history.
fn has_moved_on(db: State, id: Str, stage: Stage, since: Moment) -> Bool {
  swap = db.swaps.get(id) else panic("no swap is ever deleted")
  swap.stage != stage
    or (swap.history.last() is some(step) and step.at > since)
    or (schedules.of(db, id, swap) is some(schedule) and schedule.has_ended_early())
}

fn subject(news: News) -> Text {
  match news {
    :on_board => "Your flat is on the board"
    :sent_back => "The office has sent your listing back"
    :new_match => "A new flat matches yours"
    :office_has_work => "Something is waiting for the office"
    :contribution_ends(_) => "The contribution from your swap ends early"
    :decline_taken_back(_) => "The office has taken back its decline of your swap"
    :swap_moved(_, stage) => swap_subject(stage)
  }
}

table swap_subject(stage: Stage) -> Str {
  :proposed    => "A household would like to swap with you"
  :agreed      => "You've both agreed to your swap"
  :approved    => "The office has set your moving day"
  :completed   => "Your swap is complete"
  :withdrawn   => "A proposal to you was withdrawn"
  :turned_down => "Your proposal was turned down"
  :lapsed      => "A proposal has lapsed"
  :called_off  => "Your swap was called off"
  :declined    => "The office has declined your swap"
}

fn link(site_url: Href, news: News) -> Href {
  match news {
    :swap_moved(id, _) | :contribution_ends(id) | :decline_taken_back(id) => "{site_url}/swaps/{id}"
    :office_has_work => "{site_url}/office"
    :on_board | :sent_back | :new_match => "{site_url}/"
  }
}

// Anyone can list a flat, so the office gets one email a morning, and not one for each.
pub fn remind_office_daily() {
  jobs.daily(database, "remind office", berlin.time_zone(), remind_office, hour: 8)
}

fn remind_office(edit db: State, edit tx: Tx) {
  if not office_has_work(db, berlin.date(tx.now)) { return }
  for member in copy tx.members.list().items {
    if member.role >= Role.staff.rank() and not member.invited {
      tell(edit tx, member.id, :office_has_work)
    }
  }
}

fn office_has_work(db: State, today: time.Date) -> Bool {
  db.listings.all().values().any(listing => listing.standing is :unchecked)
    or db.swaps.all().values().any(swap => {
      swap.stage is :agreed or swap.stage.is_handover_due(swap.moving_day, today)
    })
}
