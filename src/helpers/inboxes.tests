// Reads the emails that the server has sent.
import server/scenarios { Checkpoint, last_as_reply, wait }

pub const declined_subject = "The office has declined your swap"
pub const taken_back_subject = "The office has taken back its decline of your swap"
pub const ends_early_subject = "The contribution from your swap ends early"

// Gives the queue time to empty, and returns the subjects of someone's emails in the order that
// they went out.
pub fn inbox(since: Checkpoint, name: Str) -> List<Text> {
  wait(5s)
  since.outgoing_calls("MAIL {name}@example.com").map(it => last_as_reply([it]).header("subject"))
}
