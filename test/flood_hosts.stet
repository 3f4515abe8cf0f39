// Changing a host is free and has no quota. So designers do it with the largest replies, by more
// requests than the server's memory could keep, as in flood.stet.
import json
import tasks
import ./support/harness { Member, outlast, post_with_key }

fn swap_hosts(designer: Member, other: Member) {
  session = designer.offer(designer.add_prototype(), 5, Clock.now() + 1h)
  for number in 0..400 {
    body = json.object().put("host", if number % 2 == 0 { other.id } else { designer.id }).finish()
    _ = post_with_key(designer, "host-{number}", "/sessions/{session}/host", body)
  }
}

fn main() {
  outlast("hosts", "48M", admin => {
    designers = List.filled_by(10, number => admin.admit("designer-{number}"))
    _ = tasks.map_index(10, at => swap_hosts(designers[at], admin))
  })
}
