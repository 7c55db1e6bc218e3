// What each saved row becomes when a service is renamed.
import json
import ./core/catalog { Group, Name }
import ./freezes { Freeze }
import ./services { Service }
import ./windows { Window }

pub data Rename { from: Name, to: Name } where from != to

pub fn Rename.service(self, service: Service) -> Service {
  needs = service.needs.value.map(group => @group(group))
  Service { ..service, name: @name(service.name), needs: json.AsText(needs) }
}

// Every member is a recorded service, so none has the new name already.
fn Rename.group(self, group: Group) -> Group {
  Group { ..group, members: group.members.map(member => @name(member)) }
}

fn Rename.name(self, name: Name) -> Name {
  if name == @from { @to } else { name }
}

pub fn Rename.freeze(self, freeze: Freeze) -> Freeze {
  Freeze { ..freeze, services: freeze.services.map(names => @list(names)) }
}

// A window that's only a record goes on showing the names that it had.
pub fn Rename.window(self, window: Window, now: Int) -> Window {
  followed = @follow(window, now)
  if window.is_record(now) { followed } else { Window { ..followed, former_names: none } }
}

// Changes what the window takes down, but not what it shows. Even a record follows the service,
// which may still be restarting from it. But a deleted service's record mustn't take it down.
pub fn Rename.follow(self, window: Window, now: Int) -> Window {
  services = if window.is_record(now) { @displace(window.services) } else { @list(window.services) }

  Window { ..window, services, former_names: window.shown_names() }
}

fn Rename.list(self, names: [Text]) -> List<Text> {
  if names.has(@from) { @displace(names) } else { names }
}

// Puts the new name in the old one's place, and leaves out any deleted service that had it.
fn Rename.displace(self, names: [Text]) -> List<Text> {
  names.filter(name => name != @to).map(name => if name == @from { Text(@to) } else { name })
}
