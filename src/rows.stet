// The rows that the server saves. A form shows the message that follows each `where`.
import time
import ../share/chain { Chain }
import ../share/parties { Paint }

pub type UserName = Text
  where not it.is_blank() and it.char_count() <= 100, "Enter a name of up to 100 characters."

pub type Name = Text
  where not it.is_blank() and it.char_count() <= 60, "Enter a name of up to 60 characters."

pub type Note = Text where it.char_count() <= 1_000, "Keep this to 1,000 characters."

pub type Message = Text
  where not it.is_blank() and it.char_count() <= 1_000,
    "Write something, in up to 1,000 characters."

pub type DeferralReason = Text
  where not it.is_blank() and it.char_count() <= 200, "Give a reason, in up to 200 characters."

// How far along the pipeline a gate is.
pub type Milepost = Decimal(2) where 0 <= it < 10_000, "Enter a milepost from 0 to 9999.99."

pub data Company { name: Name, paint: Paint }

// `companies` has the ids of those that need to get through. Any other with a padlock in the latest
// record counts as listed too, so ask `VisibleGate.companies` for them all.
pub data Gate {
  name: Name,
  milepost: Milepost,
  companies: List<Text>,
  directions: Note,
  is_retired: Bool = false,
}

// How a gate's chain hung when someone looked at it. `companies` is the gate's list at that time,
// so that a later change to the list doesn't alter what the history says. `landowner_id` is whose
// gate it was. That's "" if they had no account, and in records from before it was saved.
pub data Record {
  chain: Chain,
  companies: List<Text>,
  note: Note,
  author_id: Text,
  at: Moment,
  landowner_id: Text = "",
}

pub data Signed { text: Message, author_id: Text, at: Moment }

// A report of trouble is open until it has an answer.
pub data Report { message: Signed, answer: Signed? = none }

pub data Visit { agent_id: Text, due: time.Date }

// A gate is put off until this day begins in UTC.
pub data Deferral { until: time.Date, reason: DeferralReason }
