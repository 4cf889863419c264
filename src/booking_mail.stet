// Tells an agency's agents that its entry has been served, or that a closure has canceled its
// booking. The mail is queued in that change and sent later, so a failure undoes nothing.
import error
import json { Json }
import smtp
import server/backend { Tx }
import server/jobs
import server/mail
import server/members { Member }
import ../share/airport_time
import ../share/plan { Plan }
import ./account_mail
import ./mail_settings { Mailer }
import ./roles { Role }
import ./state { State, database }

// One agent's mail. It tells of the stops as they were then, whatever happens to them afterward.
data Notice { person_id: Text, agency_id: Text, booking_id: Text, subject: Text, text: Text }

Notice is Json { is_saved = true }

data Notices {}

Notices is jobs.Queue {
  // This has a closure's mail too. The name stays because unsent mail is saved under it, and a
  // build that looked under another would never send that.
  name = "waiting_list"
  Value = Notice
}

pub fn tell_of_serving(
  db: State,
  edit tx: Tx,
  agency_id: Str,
  booking_id: Str,
  registration: Str,
  plan: Plan,
) {
  (given, remark) = if plan is :full_stay(_) {
    ("its full stay", "")
  } else {
    ("two short stops", " It's still waiting for the full stay.")
  }

  text = "The waiting list has given {registration} {given}.{remark}\n\n{stops_in_words(db, plan)}"
  tell_agents(db, edit tx, agency_id, booking_id, "{registration} has {given}", text)
}

pub fn tell_of_closure(
  db: State,
  edit tx: Tx,
  agency_id: Str,
  booking_id: Str,
  registration: Str,
  plan: Plan,
  reason: Str,
) {
  subject = "{registration}'s booking is canceled"
  stops = stops_in_words(db, plan)
  text = "{subject}, because a stand is closed.\n\nReason: {reason}\n\nIt had:\n{stops}"
  tell_agents(db, edit tx, agency_id, booking_id, subject, text)
}

fn tell_agents(db: State, edit tx: Tx, agency_id: Str, booking_id: Str, subject: Str, text: Str) {
  for person_id in db.agents.all().keys() {
    if tx.members.get(person_id) is some(member) and is_agent_of(db, member, agency_id) {
      Notices {}.add(edit tx, person_id, Notice { person_id, agency_id, booking_id, subject, text })
    }
  }
}

// A coordinator who was once an agent still has that agency on record.
fn is_agent_of(db: State, member: Member, agency_id: Str) -> Bool {
  db.agents.get(member.id) == agency_id
    and member.role < Role.coordinator.rank()
    and not member.disabled
    and not member.invited
}

fn stops_in_words(db: State, plan: Plan) -> Text {
  stops = plan.parts().map(((part, stop)) => {
    stand = db.stands.get(stop.stand_id) else panic("stands are never removed")
    "{part.label} on stand {stand.details.name}: {airport_time.from_to(stop.period)}\n"
  })

  "{stops.join("")}\nTimes are Greek time."
}

// Sends the mail until the server stops. `account_mail.send_links` logs what's wrong with the
// settings.
pub fn send_queued() {
  (mailer, site_url) = account_mail.read_settings() catch _ { return }

  // Each agent owns their mail, and has at most half of the tries, so one whose mail fails or hangs
  // holds up nobody else's.
  options = jobs.Options { give_up: :after(72h), max_concurrent: 8, max_concurrent_per_owner: 4 }
  Notices {}.run_calls(database, :peer_per_owner, job => send(mailer, site_url, job), options)
}

fn send(mailer: Mailer, site_url: Href, job: jobs.Job<Notice>) {
  Notice { person_id, agency_id, booking_id, subject, text } = job.value

  // They may have left while the relay was down.
  member = database.members().get(person_id) else return
  if not is_agent_of(database.state(), member, agency_id) { return }

  address = smtp.Address.parse_international(member.name)
    else fail jobs.give_up(error.other("the agent's address can't be mailed"))
  link: Href = "{site_url}/bookings/{booking_id}"
  message = smtp.Mail {
    sender: smtp.Mailbox { name: "", address: mailer.sender },
    to: [smtp.Mailbox { name: "", address }],
    subject,
    text: "{text}\n\n{link}\n",
  }

  // A relay refuses a full mailbox or a busy sender in the same words as a bad address, so no
  // refusal is taken as final.
  jobs.require_sent(match mail.try_send_smtp(mailer.relay, job.idempotency_key, message) {
    :give_up(refusal, _) => :retry(refusal)
    verdict => verdict
  })
}
