// Which dialog is open.
import ./draft { JobDraft }

pub type Open = job(JobDraft)

pub var open: Open? = none

pub fn show(take dialog: Open) { @open = dialog }

pub fn close() { @open = none }
