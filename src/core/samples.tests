// Catalogs for the tests in this folder.
import ./catalog { Definition, Group, Name }

pub fn any_of(at_least: Int, members: List<Name>) -> Group { Group { members, at_least } }
pub fn all_of(members: List<Name>) -> Group { Group { members } }

pub fn system(name: Name, restart_minutes: Size = 0, needs: List<Group> = []) -> Definition {
  Definition { name, protected: false, restart_minutes, needs }
}

pub fn business(name: Name, restart_minutes: Size = 0, needs: List<Group> = []) -> Definition {
  Definition { name, protected: true, restart_minutes, needs }
}
