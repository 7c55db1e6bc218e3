// The services, in layers: each comes after everything that it needs. The rest of core/ knows a
// service by its position in that order.
import graph
import json { Json }
import ./hours { Hours }

// ## What an owner records

const name_bytes = ascii_set("abcdefghijklmnopqrstuvwxyz0123456789-_.")

// Lower case only, so that one server can't be recorded twice and pass for its own spare.
pub type Name = Text
  where 1 <= it.size <= 100 and it[0] != '.' and it.bytes.all(byte => name_bytes.has(byte)),
    "must be 1 to 100 of a-z, 0-9, '-', '_' and '.', and not start with '.'"

// At least this many of the members have to be working. With no number, all of them do.
pub data Group { members: List<Name>, at_least: Int? = none }
  where not members.is_empty(), "must have a member",
    Set.of(members).size == members.size, "can't list a member twice",
    1 <= (at_least else 1) <= members.size, "must have an at_least from 1 to its number of members"

pub Group is Json

pub data Definition {
  name: Name,
  protected: Bool,
  restart_minutes: Size,
  needs: List<Group>,
  hours: Hours? = none,
}

// ## The layers

pub data Need { members: List<Size>, at_least: Size } where 1 <= at_least <= members.size

pub data Service {
  name: Name,
  protected: Bool,
  restart_minutes: Size,
  needs: List<Need>,
  hours: Hours?,
}

// `recovery` says how long each service may stay down after the last job below it has ended.
pub type Catalog {
  pub readonly services: List<Service> = [],
  pub readonly recovery: List<Size> = [],
  pub readonly longest_recovery: Size = 0,
  positions: Map<Text, Size> = Map(),
}
  claim @recovery.size == @services.size
  claim every name, at in @positions { at < @services.size and @services[at].name == name }
  claim every at, service in @services { @positions.get(service.name) == at }
  claim every at, service in @services {
    service.restart_minutes <= @recovery[at] <= @longest_recovery and every need in service.needs {
      every member in need.members {
        member < at and @recovery[member] + service.restart_minutes <= @recovery[at]
      }
    }
  }

// The need has the group's members, in the same order, and asks for as many of them.
pub spec fn is_same_need(need: Need, group: Group, layers: [Service]) -> Bool {
  need.at_least == (group.at_least else group.members.size)
    and need.members.size == group.members.size
    and every at, member in need.members {
      member < layers.size and layers[member].name == group.members[at]
    }
}

pub spec fn is_same_service(service: Service, definition: Definition, layers: [Service]) -> Bool {
  service.name == definition.name
    and service.protected == definition.protected
    and service.restart_minutes == definition.restart_minutes
    and service.hours == definition.hours
    and service.needs.size == definition.needs.size
    and every at, need in service.needs { is_same_need(need, definition.needs[at], layers) }
}

// The layers have each service just as it was recorded, and no other.
pub spec fn is_layering(catalog: Catalog, definitions: [Definition]) -> Bool {
  layers = catalog.services
  every definition in definitions {
    any service in layers { is_same_service(service, definition, layers) }
  }
    and every service in layers {
      any definition in definitions { is_same_service(service, definition, layers) }
    }
}

pub type Flaw = unknown_service(Text) | cycle(List<Text>)

// Fails with a Flaw if a member isn't defined, or a service needs itself through any layers.
pub fn Catalog.of(definitions: [Definition]) -> Catalog {
  claim if succeeds { is_layering(result, definitions) }

  var numbers = Map<Text, Int>()
  for number, definition in definitions { numbers[definition.name] = number }

  needed = definitions.map(definition => definition.needs.flat_map(group => {
    group.members.map(name => numbers.get(name) else fail Flaw.unknown_service(name))
  }))

  order = graph.Graph.of_lists(needed).reverse_toposort() catch cycle {
    fail Flaw.cycle(cycle.nodes.map(number => definitions[number].name))
  }

  var catalog = Catalog {}
  for done, number in order {
    invariant catalog.services.size == done and every at, service in catalog.services {
      is_same_service(service, definitions[order[at]], catalog.services)
    }

    catalog.add(definitions[number])
  }

  catalog
}

fn Catalog.add(edit self, definition: Definition) {
  require @position(definition.name) is none
  claim @services.size == old @services.size + 1 and @services.starts_with(old @services)
  claim is_same_service(@services[@services.size - 1], definition, @services)

  needs = definition.needs.map(group => @need_for(group))
  recovery = definition.restart_minutes + @slowest_member(needs)
  Definition { name, protected, restart_minutes, hours, .. } = definition

  @positions[name] = @services.size
  @services.push(Service { name, protected, restart_minutes, needs, hours })
  @recovery.push(recovery)
  @longest_recovery = max(@longest_recovery, recovery)
}

fn Catalog.need_for(self, group: Group) -> Need {
  claim is_same_need(result, group, @services)

  members = group.members.map(name => @position(name) else panic("members are added first"))
  Need { members, at_least: group.at_least else group.members.size }
}

fn Catalog.slowest_member(self, needs: [Need]) -> Size {
  claim every need in needs {
    every member in need.members { member < @recovery.size and @recovery[member] <= result }
  }

  var slowest: Size = 0
  for need in needs {
    for member in need.members { slowest = max(slowest, @recovery[member]) }
  }

  slowest
}

pub fn Catalog.position(self, name: Str) -> Size? {
  claim every at, service in @services { (result == at) == (service.name == name) }
  claim if result is some(at) { at < @services.size }

  @positions.get(name)
}
