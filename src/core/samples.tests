// Catalogs for the tests in this folder.
import ./catalog { Definition, Group, Name }
import ./hours { Day, Period, TimeOfDay }

pub fn any_of(at_least: Int, members: List<Name>) -> Group { Group { members, at_least } }
pub fn all_of(members: List<Name>) -> Group { Group { members } }

pub fn system(name: Name, restart_minutes: Size = 0, needs: List<Group> = []) -> Definition {
  Definition { name, protected: false, restart_minutes, needs }
}

pub fn business(name: Name, restart_minutes: Size = 0, needs: List<Group> = []) -> Definition {
  Definition { name, protected: true, restart_minutes, needs }
}

// A shop needs any two of three web servers, which take five minutes to restart. Only web-3 needs
// the switch, which takes ten.
pub fn shop() -> List<Definition> {
  [
    business("shop", 0, [any_of(2, ["web-1", "web-2", "web-3"])]),
    system("web-1", 5),
    system("web-2", 5),
    system("web-3", 5, [all_of(["switch"])]),
    system("switch", 10),
  ]
}

pub fn period(day: Day, from: Str, until: Str) -> Period {
  Period { day, from: time_of_day(from), until: time_of_day(until) }
}

fn time_of_day(text: Str) -> TimeOfDay { TimeOfDay.read(text) else panic("it isn't a time") }
