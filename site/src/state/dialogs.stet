// Which dialog is open. There's never more than one.
import ../rules/session { Session }

pub type Open = keys | palette | session_form(Session)

pub var current: Open? = none

pub fn open(dialog: Open) { @current = dialog }

pub fn close() { @current = none }
