import icons { Icon }
import ../rules/job { JobId }
import ../state

pub view StaleWarning(job: JobId) {
  if state.stale_jobs.has(job) {
    <p class="stale"><Icon name={icons.triangle_alert}/>"Sheet changed. Print it again."</p>
  }
}
