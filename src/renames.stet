// What each saved row becomes when a service is renamed.
import json
import ./core/catalog { Group, Name }
import ./freezes { Freeze }
import ./services { Service }
import ./windows { Window }

pub data Rename { from: Name, to: Name } where from != to

pub fn Rename.service(self, service: Service) -> Service {
  needs = service.needs.value.map(group => @group(group))
  Service { ..service, name: @name(service.name), needs: json.AsText(needs) }
}

// Every member is a recorded service, so none has the new name already.
fn Rename.group(self, group: Group) -> Group {
  if not group.members.has(@from) { return group }
  Group { ..group, members: group.members.map(member => @name(member)) }
}

fn Rename.name(self, name: Name) -> Name {
  if name == @from { @to } else { name }
}

pub fn Rename.freeze(self, freeze: Freeze) -> Freeze {
  Freeze { ..freeze, services: freeze.services.map(names => @list(names)) }
}

// A window that's only a record goes on showing the names that it had.
pub fn Rename.window(self, window: Window, now: Int) -> Window {
  followed = @follow(window, now)
  if window.is_record(now) { followed } else { Window { ..followed, former_names: none } }
}

// Stands for a deleted service whose name another has taken. No service can be called this.
const nameless: Str = ""

// Changes what the window takes down, but not what it shows. Even a record follows the service,
// which may still be restarting from it. But a deleted service's record mustn't take it down.
pub fn Rename.follow(self, window: Window, now: Int) -> Window {
  names = if window.is_record(now) {
    substitute(window.services, @to, nameless)
  } else {
    window.services
  }

  Window { ..window, services: @list(names), former_names: window.shown_names() }
}

// A list may have the new name already, from a deleted service, and mustn't get it twice.
fn Rename.list(self, names: [Text]) -> List<Text> {
  if not names.has(@from) { return names }
  substitute(names.filter(name => name != @to), @from, @to)
}

fn substitute(names: [Text], from: Str, to: Str) -> List<Text> {
  names.map(name => if name == from { Text(to) } else { name })
}
