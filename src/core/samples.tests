// Catalogs for the tests in this folder.
import ./catalog { Definition, Group, Name }

pub fn any_of(at_least: Int, members: List<Name>) -> Group { Group { members, at_least } }
pub fn all_of(members: List<Name>) -> Group { Group { members } }

pub fn system(name: Name, restart_minutes: Size = 0, needs: List<Group> = []) -> Definition {
  Definition { name, protected: false, restart_minutes, needs }
}

pub fn business(name: Name, restart_minutes: Size = 0, needs: List<Group> = []) -> Definition {
  Definition { name, protected: true, restart_minutes, needs }
}

// A shop needs any two of three web servers, which take five minutes to restart. Only web-3 needs
// the switch, which takes ten.
pub fn shop() -> List<Definition> {
  [
    business("shop", 0, [any_of(2, ["web-1", "web-2", "web-3"])]),
    system("web-1", 5),
    system("web-2", 5),
    system("web-3", 5, [all_of(["switch"])]),
    system("switch", 10),
  ]
}
