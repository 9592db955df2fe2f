// Which dialog is open. There's never more than one.
pub type Open = keys | palette

pub var current: Open? = none

pub fn open(dialog: Open) { @current = dialog }

pub fn close() { @current = none }
