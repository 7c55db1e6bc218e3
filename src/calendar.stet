// The stored windows that still matter, in core/'s terms.
import server/db { Tx }
import ./access { User }
import ./core/catalog { Catalog }
import ./core/rules { Job }
import ./core/spans { Span }
import ./minutes
import ./windows { Window }

// There's a job for each window, in the same order.
pub type Calendar {
  pub readonly catalog: Catalog,
  pub readonly now: Int,
  pub readonly windows: List<Window> = [],
  pub readonly jobs: List<Job> = [],
}
  claim @jobs.size == @windows.size
  claim every at, job in @jobs { is_job_for(job, @windows[at], @catalog) }

// The job has the window's id and minutes, and exactly those services that the window names.
pub spec fn is_job_for(job: Job, window: Window, catalog: Catalog) -> Bool {
  job.id == window.id.value
    and job.span.start == minutes.of(window.starts_at)
    and job.span.end == minutes.of(window.ends_at)
    and every at, service in catalog.services {
      job.services.has(at) == window.services.has(service.name)
    }
}

// Loads the approved windows, including any that ended so lately that a service may be restarting.
pub fn Calendar.load(user: User, edit tx: Tx, take catalog: Catalog) -> Calendar {
  now = minutes.now()
  approved = tx.all<Window>("""
    select * from {access.windows(user)}
    where status = 'approved' and ends_at > {minutes.timestamp(now - catalog.longest_recovery)}
    order by id
    """)

  var calendar = Calendar { catalog, now }
  for window in take approved { calendar.add(window) }
  calendar
}

// Supposes that every request goes ahead, apart from those that it's too late to approve.
pub fn Calendar.add_requests(edit self, user: User, edit tx: Tx) {
  now = minutes.timestamp(@now)
  requested = tx.all<Window>("""
    select * from {access.windows(user)}
    where status = 'requested' and ends_at > {now} and starts_at >= {now}
    order by id
    """)
  for window in take requested { @add(window) }
}

// Supposes that the window goes ahead. Nothing is saved.
pub fn Calendar.add(edit self, take window: Window) {
  job = @job_for(window)
  @windows.push(window)
  @jobs.push(job)
}

// A name that isn't in the catalog is a deleted service's, which nothing can need.
pub fn Calendar.job_for(self, window: Window) -> Job {
  claim is_job_for(result, window, @catalog)

  services = window.services.filter_map(name => @catalog.position(name))
  Job { id: window.id.value, services, span: window.span() }
}

pub fn Calendar.future(self) -> Span { Span { start: @now, end: Int.max_value() } }
