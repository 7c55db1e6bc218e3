import server/row_ids { Id }
import ./access { Windows }
import ./minutes
import ./windows { Status }

const now = 100
const a_to_b = Rename { from: "a", to: "b" }

expect a_to_b.list(["x", "a", "aa"]) == ["x", "b", "aa"]
expect a_to_b.list(["b", "x", "a"]) == ["x", "b"]
expect a_to_b.list(["b", "x"]) == ["b", "x"]

fn window_on(services: List<Text>, status: Status, end: Int) -> Window {
  Window {
    id: Id<Windows>(1),
    title: "Patching",
    services,
    former_names: none,
    starts_at: minutes.timestamp(0),
    ends_at: minutes.timestamp(end),
    latest_end: none,
    status,
    requested_by: 1,
    decided_by: none,
  }
}

test "a request, or approved work in its last minute, shows the new name" {
  (status, end) = each((Status.requested, 1), (Status.approved, 101))
  expect a_to_b.window(window_on(["a", "x"], status, end), now)
    == window_on(["b", "x"], status, end)
  expect a_to_b.window(window_on(["b"], status, end), now) == window_on(["b"], status, end)
}

test "a window that's over follows the service through two renames, and shows its first name" {
  (status, end) = each((Status.approved, 100), (Status.canceled, 200), (Status.rejected, 200))
  b_to_c = Rename { from: "b", to: "c" }
  renamed = b_to_c.window(a_to_b.window(window_on(["a", "x"], status, end), now), now)
  expect renamed.services == ["c", "x"] and renamed.shown_names() == ["a", "x"]
}

test "a deleted service's ended window doesn't pass to the one that takes its name" {
  renamed = a_to_b.window(window_on(["b", "x"], :approved, 100), now)
  expect renamed.services == [nameless, "x"] and renamed.shown_names() == ["b", "x"]
}
