// Lists the protected services that some jobs would take down: when, for how long, and why.
import ./blame { downtime_at, is_responsible }
import ./catalog { Catalog }
import ./findings { Culprits, Findings }
import ./laws
import ./rules { Job, is_down, is_safe }
import ./scopes { includes_its_support, support_of }
import ./slices { is_downtime_in, protected_downtimes }
import ./spans { Span, first_minute }

// The culprits keep a service down for the whole span.
pub data Outage { span: Span, culprits: Culprits }

// The outages are in order and don't overlap. Where one combination of jobs takes over from
// another, a new outage begins.
pub data Risk { service: Size, minutes: Int, outages: List<Outage> }

pub spec fn minutes_down(
  catalog: Catalog,
  jobs: [Job],
  service: Size,
  start: Int,
  end: Int,
) -> Int {
  range_list(start, end).count(minute => is_down(catalog, jobs, service, minute))
}

spec fn is_explained(outage: Outage, catalog: Catalog, jobs: [Job], service: Size) -> Bool {
  is_responsible(outage.culprits, catalog, jobs, service, outage.span.start) and every minute: Int {
    if outage.span.start <= minute < outage.span.end {
      is_down(catalog, outage.culprits, service, minute)
    }
  }
}

// Each one ends before the next starts, or just as it does, and all of them are in the period.
spec fn are_in_order(outages: [Outage], start: Int, end: Int) -> Bool {
  every at, outage in outages {
    start <= outage.span.start
      and outage.span.end <= end
      and every later in at + 1..outages.size { outage.span.end <= outages[later].span.start }
  }
}

spec fn is_listed(outages: [Outage], minute: Int) -> Bool {
  any outage in outages { outage.span.start <= minute < outage.span.end }
}

spec fn total_minutes(outages: [Outage]) -> Int {
  outages.sum(outage => outage.span.end - outage.span.start)
}

pub spec fn is_accurate(risk: Risk, catalog: Catalog, jobs: [Job], period: Span) -> Bool {
  risk.minutes == minutes_down(catalog, jobs, risk.service, period.start, period.end)
    and risk.minutes == total_minutes(risk.outages)
    and are_in_order(risk.outages, period.start, period.end)
    and every outage in risk.outages { is_explained(outage, catalog, jobs, risk.service) }
    and every minute: Int {
      if period.start <= minute < period.end {
        is_listed(risk.outages, minute) == is_down(catalog, jobs, risk.service, minute)
      }
    }
}

spec fn is_at_risk(catalog: Catalog, jobs: [Job], service: Size, period: Span) -> Bool {
  service < catalog.services.size and catalog.services[service].protected and any minute: Int {
    period.start <= minute < period.end and is_down(catalog, jobs, service, minute)
  }
}

pub fn risks_in(catalog: Catalog, jobs: [Job], period: Span) -> List<Risk> {
  claim every risk in result {
    is_at_risk(catalog, jobs, risk.service, period) and is_accurate(risk, catalog, jobs, period)
  }

  claim every service in 0..catalog.services.size {
    if is_at_risk(catalog, jobs, service, period) {
      any risk in result { risk.service == service }
    }
  }

  // No service is listed twice.
  claim every at, risk in result {
    every later in at + 1..result.size { risk.service < result[later].service }
  }

  // With no end to the period, an empty list means just what an approval asks for.
  claim if period.end == Int.max_value() {
    result.is_empty() == is_safe(catalog, jobs, period.start)
  }

  down = protected_downtimes(catalog, jobs, period)
  var risks = List<Risk>(), known = Findings(catalog)
  for service, spans in down {
    // What has been remembered and listed so far is right.
    invariant known.are_sound(catalog, jobs)
    invariant every risk in risks {
      is_at_risk(catalog, jobs, risk.service, period) and is_accurate(risk, catalog, jobs, period)
    }

    if not catalog.services[service].protected { continue }
    if first_minute(spans, period.start) is some(first) and first < period.end {
      risks.push(explain(catalog, jobs, service, spans, period, edit known))
    }
  }

  proof laws.nothing_goes_down_last(catalog, jobs)
  risks
}

fn explain(
  catalog: Catalog,
  jobs: [Job],
  service: Size,
  down: [Span],
  period: Span,
  edit known: Findings,
) -> Risk {
  proved require is_downtime_in(down, catalog, jobs, service, period.start, period.end)
  proved require known.are_sound(catalog, jobs)
  claim known.are_sound(catalog, jobs)
  claim result.service == service and is_accurate(result, catalog, jobs, period)

  scope = support_of(catalog, service)
  var outages = List<Outage>(), minutes = 0, done = period.start
  while first_minute(down, done) is some(start) and start < period.end {
    invariant minutes == minutes_down(catalog, jobs, service, period.start, done)
    invariant minutes == total_minutes(outages) and are_in_order(outages, period.start, done)
    invariant every minute: Int {
      if period.start <= minute < done {
        is_listed(outages, minute) == is_down(catalog, jobs, service, minute)
      }
    }

    outage = outage_from(catalog, jobs, scope, service, Span { start, end: period.end }, edit known)

    // The service is up until the outage starts.
    proof count_stretch(catalog, jobs, service, period.start, done, start, false)

    // Then it's down for all of the outage.
    proof count_stretch(catalog, jobs, service, period.start, start, outage.span.end, true)
    minutes += outage.span.minutes()
    done = outage.span.end
    outages.push(outage)
  }

  proof count_stretch(catalog, jobs, service, period.start, done, period.end, false)
  Risk { service, minutes, outages }
}

// Returns the outage that begins with this period, cut off at the period's end.
fn outage_from(
  catalog: Catalog,
  jobs: [Job],
  scope: [Bool],
  service: Size,
  period: Span,
  edit known: Findings,
) -> Outage {
  proved require includes_its_support(catalog, scope) and service < scope.size and scope[service]
  proved require is_down(catalog, jobs, service, period.start) and known.are_sound(catalog, jobs)
  claim known.are_sound(catalog, jobs)
  claim result.span.start == period.start and result.span.end <= period.end
  claim is_explained(result, catalog, jobs, service)
  claim every minute: Int {
    if result.span.start <= minute < result.span.end { is_down(catalog, jobs, service, minute) }
  }

  culprits = known.blame(catalog, jobs, scope, service, period.start)
  caused =
    downtime_at(catalog, culprits, scope, service, period.start) else panic("the culprits cause it")
  prove every minute: Int {
    if caused.start <= minute < caused.end { is_down(catalog, jobs, service, minute) }
  } by {
    laws.same_work_same_outage(
      catalog,
      jobs,
      culprits,
      scope,
      minute - catalog.longest_recovery,
      minute + 1,
      service,
      minute,
    )
  }

  Outage { span: Span { start: period.start, end: min(caused.end, period.end) }, culprits }
}

// Extends a count over a stretch in which the service is always down, or always up.
proof fn count_stretch(
  catalog: Catalog,
  jobs: [Job],
  service: Size,
  origin: Int,
  start: Int,
  end: Int,
  is_out: Bool,
) {
  require Int.min_value() <= origin <= start <= end <= Int.max_value()
  require every minute: Int {
    if start <= minute < end { is_down(catalog, jobs, service, minute) == is_out }
  }

  decreases end - start
  claim minutes_down(catalog, jobs, service, origin, end)
    == minutes_down(catalog, jobs, service, origin, start) + if is_out { end - start } else { 0 }

  if start < end {
    count_stretch(catalog, jobs, service, origin, start, end - 1, is_out)
  }
}
