import json { Json }
import time { Date }
import ./tooling { ToolId }

pub type JobId = Int

// That's about five years on one shift, so anything longer is a slip of the finger.
pub const max_hours = 10_000

pub type Minutes = Int where 0 <= it <= max_hours * 60, "Enter whole minutes, up to 600000."

pub data Job {
  id: JobId,
  name: Text,
  customer: Text = "",
  run_minutes: Minutes,
  // The part of the setup that isn't tools, such as mounting the vise and checking the first part.
  fixture_minutes: Minutes = 0,
  due: Date,
  tools: List<ToolId>,
  is_rush: Bool = false,
} where run_minutes > 0

pub Job is Json
