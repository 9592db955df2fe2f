// Which dialog is open. There's never more than one.
import ../rules/guide { Guide, GuideId }
import ../rules/session { Session, SessionId }

pub type Open =
  | keys
  | palette
  | session_form(Session)
  | limits_form
  | her_hours_form
  | her_absence_form
  | guide_form(GuideId)
  | absence_form(Guide)
  | who_canceled(Session)
  | offers(id: SessionId, follows_cancellation: Bool)

pub var current: Open? = none

pub fn open(dialog: Open) { @current = dialog }

pub fn close() { @current = none }
