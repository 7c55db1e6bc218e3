// The stored windows that still matter, in core/'s terms.
import server/db { Tx }
import ./access { User }
import ./core/catalog { Catalog }
import ./core/rules { Job }
import ./core/spans { Span }
import ./minutes
import ./windows { Window }

// There's a job for each window, with that window's id.
pub type Calendar {
  pub readonly catalog: Catalog,
  pub readonly now: Int,
  pub readonly jobs: List<Job> = [],
  windows: Map<Int, Window> = Map(),
}

// Loads the approved windows, including any that ended so lately that a service may be restarting.
pub fn Calendar.load(user: User, edit tx: Tx, take catalog: Catalog) -> Calendar {
  now = minutes.now()
  approved = tx.all<Window>("""
    select * from {access.windows(user)}
    where status = 'approved' and ends_at > {minutes.timestamp(now - catalog.longest_recovery)}
    order by id
    """)

  var calendar = Calendar { catalog, now }
  for window in take approved { calendar.add(window) }
  calendar
}

// Supposes that every request goes ahead, apart from those that it's too late to approve.
pub fn Calendar.add_requests(edit self, user: User, edit tx: Tx) {
  now = minutes.timestamp(@now)
  requested = tx.all<Window>("""
    select * from {access.windows(user)}
    where status = 'requested' and ends_at > {now} and starts_at >= {now}
    order by id
    """)
  for window in take requested { @add(window) }
}

// Supposes that the window goes ahead. Nothing is saved.
pub fn Calendar.add(edit self, take window: Window) {
  job = @job_for(window)
  @windows[job.id] = window
  @jobs.push(job)
}

// A name that isn't in the catalog is a deleted service's, which nothing can need.
pub fn Calendar.job_for(self, window: Window) -> Job {
  services = window.services.filter_map(name => @catalog.position(name))
  Job { id: window.id.value, services, span: window.span() }
}

pub fn Calendar.window(self, id: Int) -> Window {
  @windows.get(id) else panic("each job has a window")
}

pub fn Calendar.future(self) -> Span { Span { start: @now, end: Int.max_value() } }
