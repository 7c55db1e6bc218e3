// The saved services, and the catalog that they make. services.stet has their routes.
import json { Json }
import sql { Row }
import server/db { Tx }
import ./access { User }
import ./core/catalog { Catalog, Definition, Group, Name }
import ./core/hours { Hours }

pub data Service is Json {
  name: Name,
  owner_id: Int,
  protected: Bool,
  restart_minutes: Size,
  needs: json.AsText<List<Group>>,
  hours: json.AsText<Hours>?,
}

pub Service is Row { keyed_by = ["name"] }

pub fn Service.definition(self) -> Definition {
  claim result.name == @name and result.protected == @protected
  claim result.restart_minutes == @restart_minutes and result.needs == @needs.value
  claim result.hours == @hours?.value

  Definition {
    name: @name,
    protected: @protected,
    restart_minutes: @restart_minutes,
    needs: @needs.value,
    hours: @hours?.value,
  }
}

pub fn definitions(services: [Service]) -> List<Definition> {
  claim result.size == services.size
  claim every at, service in services { result[at] == service.definition() }

  services.map(service => service.definition())
}

// What will be recorded once this service has been deleted.
pub fn definitions_without(services: [Service], name: Str) -> List<Definition> {
  claim every other in services { other.name == name or result.has(other.definition()) }
  claim every definition in result {
    definition.name != name and any other in services { other.definition() == definition }
  }

  services.filter(other => other.name != name).map(other => other.definition())
}

// What will be recorded once this service has been saved.
pub fn definitions_with(services: [Service], changed: Service) -> List<Definition> {
  claim result.has(changed.definition())
  claim every other in services { other.name == changed.name or result.has(other.definition()) }
  claim every definition in result {
    definition == changed.definition()
      or (definition.name != changed.name
        and any other in services { other.definition() == definition })
  }

  var all = definitions_without(services, changed.name)
  all.push(changed.definition())
  all
}

pub fn load_all(user: User, edit tx: Tx) -> List<Service> {
  tx.all<Service>("select * from {access.services(user)} order by name")
}

pub fn saved_catalog(services: [Service]) -> Catalog {
  Catalog.of(definitions(services)) catch _ { panic("a flawed catalog is never saved") }
}
