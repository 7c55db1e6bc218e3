// A scope has a flag for each service, which says whether its downtime is worth working out.
import ./catalog { Catalog, Need }
import ./rules { Job }

pub spec fn includes_its_support(catalog: Catalog, scope: [Bool]) -> Bool {
  scope.size == catalog.services.size and every service in 0..scope.size {
    if scope[service] { includes_members(scope, catalog.services[service].needs) }
  }
}

spec fn includes_members(scope: [Bool], needs: [Need]) -> Bool {
  every need in needs {
    every member in need.members { member < scope.size and scope[member] }
  }
}

// Something in the scope has this service in one of its groups.
pub spec fn is_member_in(catalog: Catalog, scope: [Bool], service: Size) -> Bool {
  any above in service + 1..min(scope.size, catalog.services.size) {
    scope[above] and any need in catalog.services[above].needs { need.members.has(service) }
  }
}

pub spec fn has_all_protected(catalog: Catalog, scope: [Bool]) -> Bool {
  every at, service in catalog.services {
    if service.protected { at < scope.size and scope[at] }
  }
}

// Returns these services along with everything that they need, through all the layers.
pub fn with_support(catalog: Catalog, wanted: [Bool]) -> List<Bool> {
  require wanted.size == catalog.services.size
  claim includes_its_support(catalog, result)
  claim every service in 0..wanted.size {
    result[service] == (wanted[service] or is_member_in(catalog, result, service))
  }

  var scope = copy wanted
  for service in reverse 0..wanted.size {
    if scope[service] { add_members(edit scope, catalog.services[service].needs) }
  }

  scope
}

fn add_members(edit scope: List<Bool>, needs: [Need]) {
  claim scope.size == old scope.size and includes_members(scope, needs)
  claim every service in 0..scope.size {
    scope[service] == ((old scope)[service] or any need in needs { need.members.has(service) })
  }

  for need in needs {
    for member in need.members { scope[member] = true }
  }
}

pub fn protected_scope(catalog: Catalog) -> List<Bool> {
  with_support(catalog, catalog.services.map(service => service.protected))
}

pub fn support_of(catalog: Catalog, service: Size) -> List<Bool> {
  claim includes_its_support(catalog, result) and service < result.size and result[service]

  var wanted = List.filled(catalog.services.size, false)
  wanted[service] = true
  with_support(catalog, wanted)
}

// Returns the protected services that the job could affect, along with all that they need.
pub fn scope_around(catalog: Catalog, job: Job) -> List<Bool> {
  claim includes_its_support(catalog, result)

  var affected = List.filled(catalog.services.size, false)
  for target in job.services { affected[target] = true }
  for at, service in catalog.services {
    if service.needs.any(need => need.members.any(member => affected[member])) {
      affected[at] = true
    }
  }

  with_support(
    catalog,
    List.filled_by(affected.size, at => affected[at] and catalog.services[at].protected),
  )
}
