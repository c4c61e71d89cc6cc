// Which dialog is open.
import ./draft { JobDraft }
import ./rules/job { JobId }

pub type Open = job(JobDraft) | price(JobId)

pub var open: Open? = none

pub fn show(take dialog: Open) { @open = dialog }

pub fn close() { @open = none }
