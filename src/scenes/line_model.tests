// Compares the server with a plain model of who sits and who waits, which shares no code with it.
// Five members try two sessions, each for its own revision of one game. Both have two seats, and
// the first needs both filled. The second starts a little sooner, so its host can test at neither,
// and nobody who is seated can be named its host.
import server/scenarios { TestClient, move_clock, power_loss, start, wait }
import ./helpers {
  admit, balance, cancel, decision, host_of, id_of, join_line, leave, leave_line, name_host, offer,
  revise, rulebook, spots, take_seat, with_club,
}

with scenarios

type Who = Int where 0 <= it < 5
type Which = Int where 0 <= it < 2

type Step =
  | sit(Who, Which)
  | stand(chair: Which, table: Which)
  | queue(Who, Which)
  | give_up(Who, Which)
  | host(Who?, Which)  // none is Hal, who hosts both at first
  | cancel_second
  | ten_minutes
  | power_cut

data Table { seated: List<Who> = [], line: List<Who> = [], host: Who? = none, is_off: Bool = false }

data Model {
  tables: List<Table> = [Table {}, Table {}],
  has_read: Map<Who, Which> = Map(),
  minutes: Int = 0,
}

fn Model.is_open(self, at: Which) -> Bool { @minutes < 60 and not @tables[at].is_off }

fn Model.hosts(self, who: Who, at: Which) -> Bool {
  @tables[at].host == who and not @tables[at].is_off
}

fn Model.may_sit(self, who: Who, at: Which) -> Bool {
  if @hosts(who, at) or @hosts(who, 1) { return false }
  @is_open(at) and (@has_read.get(who) else at) == at and not @tables[at].seated.has(who)
}

fn Model.call_off(edit self, at: Which) {
  @tables[at] = Table { host: @tables[at].host, is_off: true }
}

fn Model.seat(edit self, who: Who, at: Which) {
  @tables[at].seated.push(who)
  @has_read[who] = at
  for edit each_table in @tables { each_table.line.retain(other => other != who) }
}

// Returns whether the step is accepted.
fn Model.apply(edit self, step: Step) -> Bool {
  match step {
    :sit(who, at) => {
      if not @may_sit(who, at) or @tables[at].seated.size == 2 { return false }
      @seat(who, at)
    }
    :stand(chair, at) => {
      if not @is_open(at) { return false }
      _ = @tables[at].seated.remove(chair)
      while @tables[at].seated.size < 2 and not @tables[at].line.is_empty() {
        next = @tables[at].line.remove(0)
        if @may_sit(next, at) { @seat(next, at) }
      }
    }
    :queue(who, at) => {
      if not @may_sit(who, at) or @tables[at].seated.size < 2 { return false }
      if @tables[at].line.has(who) { return false }
      @tables[at].line.push(who)
    }
    :give_up(who, at) => _ = @tables[at].line.remove(@tables[at].line.find(who) else return false)
    :host(who, at) => {
      if not @is_open(at) or @tables[at].seated.any(tester => tester == who) { return false }
      if at == 1 and @tables[0].seated.any(tester => tester == who) { return false }
      @tables[at].host = who
    }
    :cancel_second => {
      if not @is_open(1) { return false }
      @call_off(1)
    }
    :ten_minutes => {
      @minutes += 10
      if @minutes == 30 and @tables[0].seated.size < 2 { @call_off(0) }
      if @minutes == 60 {
        for edit each_table in @tables { each_table.line.clear() }
      }
    }
    :power_cut => {}
  }

  true
}

fn Model.check_member(self, who: Who, member: TestClient, game: Str, sessions: [Text]) {
  own_spots = spots(member)
  for at, session in sessions {
    position = own_spots.first_where(spot => spot.0 == session).map(spot => spot.1)
    expect position == @tables[at].line.find(who).map(ahead => ahead + 1)
    expect (rulebook(member, game, at + 1).status() == 200) == (@has_read.get(who) == at)
    is_host = @tables[at].host == who
    expect (host_of(member, session) == member.name) == is_host
    expect (member.get("/sessions/{session}/seats").status() == 200) == is_host
  }
}

type Steps = List<Step> where it.size <= 24

// Few random steps would get as far as a line.
const opening: List<Step> = [
  :sit(0, 0),
  :sit(1, 0),
  :sit(2, 1),
  :queue(3, 0),
  :queue(4, 0),
  :ten_minutes,
]

test "the server agrees with a plain model of lines and decisions" (steps: Steps) {
  set_time_limit(5m)
  with_club(club => {
    members = List.filled_by(5, who => admit(club.admin, "member-{who}"))
    expect revise(club.dee, club.game, "Newer.").status() == 201
    sessions = [
      club.session_needing(2, seats: 2),
      offer(club.dee, club.game, 2, id_of(club.hal), revision: 2, starts_in: 55m).text_at("id"),
    ]
    var model = Model {}
    for step in opening + steps {
      reply: scenarios.Reply? = match step {
        :sit(who, at) => take_seat(members[who], sessions[at])
        :stand(chair, at) => {
          leaver = members[model.tables[at].seated.get(chair) else continue]
          leave(leaver, leaver.get("/me/seats").text_at("items.0.id"))
        }
        :queue(who, at) => join_line(members[who], sessions[at])
        :give_up(who, at) => leave_line(members[who], sessions[at])
        :host(who, at) => {
          // A short session's testers aren't free to host the other until the job has called it
          // off.
          if at == 1 and model.tables[0].is_off { wait(5s) }
          name_host(club.dee, sessions[at], who.map(it => members[it]) else club.hal)
        }
        :cancel_second => cancel(club.dee, sessions[1])
        :ten_minutes => {
          move_clock(10m)  // The next request may well come before the jobs notice.
          none
        }
        :power_cut => {
          power_loss()
          start([])
          none
        }
      }

      is_accepted = model.apply(step)
      if reply is some(sent) {
        expect sent.status() / 100 == if is_accepted { 2 } else { 4 }
      }
    }

    for who in 0..5 { model.check_member(who, members[who], club.game, sessions) }
    wait(5s)
    expect decision(club.dee, sessions[0])
      == if model.tables[0].is_off { "off" } else if model.minutes < 30 { "pending" } else { "on" }
    held = model.tables.sum(it => if it.is_off {
      0
    } else if model.minutes < 60 {
      2
    } else {
      it.seated.size
    })

    expect balance(club.dee) == (5 - held, held)
  })
}
