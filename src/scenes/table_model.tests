// Compares the server with a plain model of who sits and who waits, which shares no code with it.
// Five members try two sessions, each for its own revision of one game. Both have two seats, and
// the first needs both filled.
import server/scenarios { TestClient, move_clock, power_loss, start, wait }
import ./helpers {
  admit, balance, cancel, decision, join_line, leave, leave_line, places, revise, rulebook,
  take_seat, with_club,
}

with scenarios

type Who = Int where 0 <= it < 5
type Which = Int where 0 <= it < 2

type Step =
  | sit(Who, Which)
  | stand(chair: Which, table: Which)
  | queue(Who, Which)
  | give_up(Who, Which)
  | cancel_second
  | ten_minutes
  | power_cut

data Table { seated: List<Who> = [], line: List<Who> = [], is_off: Bool = false }

data Model {
  tables: List<Table> = [Table {}, Table {}],
  has_read: Map<Who, Which> = Map(),
  minutes: Int = 0,
}

fn Model.is_open(self, at: Which) -> Bool { @minutes < 60 and not @tables[at].is_off }

fn Model.may_sit(self, who: Who, at: Which) -> Bool {
  @is_open(at) and (@has_read.get(who) else at) == at and not @tables[at].seated.has(who)
}

fn Model.seat(edit self, who: Who, at: Which) {
  @tables[at].seated.push(who)
  @has_read[who] = at
  for edit each_table in @tables { each_table.line.retain(other => other != who) }
}

// Returns whether the step is accepted.
fn Model.apply(edit self, step: Step) -> Bool {
  match step {
    :sit(who, at) => {
      if not @may_sit(who, at) or @tables[at].seated.size == 2 { return false }
      @seat(who, at)
    }
    :stand(chair, at) => {
      if not @is_open(at) { return false }
      _ = @tables[at].seated.remove(chair)
      if @tables[at].line.first() is some(next) { @seat(next, at) }
    }
    :queue(who, at) => {
      if not @may_sit(who, at) or @tables[at].seated.size < 2 { return false }
      if @tables[at].line.has(who) { return false }
      @tables[at].line.push(who)
    }
    :give_up(who, at) => _ = @tables[at].line.remove(@tables[at].line.find(who) else return false)
    :cancel_second => {
      if not @is_open(1) { return false }
      @tables[1] = Table { is_off: true }
    }
    :ten_minutes => {
      @minutes += 10
      if @minutes == 30 and @tables[0].seated.size < 2 { @tables[0] = Table { is_off: true } }
      if @minutes == 60 {
        for edit each_table in @tables { each_table.line.clear() }
      }
    }
    :power_cut => {}
  }

  true
}

fn Model.check_member(self, who: Who, member: TestClient, game: Str, sessions: [Text]) {
  own_places = places(member)
  for at, session in sessions {
    position = own_places.first_where(place => place.0 == session).map(place => place.1)
    expect position == @tables[at].line.find(who).map(ahead => ahead + 1)
    expect (rulebook(member, game, at + 1).status() == 200) == (@has_read.get(who) == at)
  }
}

type Steps = List<Step> where it.size <= 24

// Few random steps would get as far as a line.
const opening: List<Step> = [
  :sit(0, 0),
  :sit(1, 0),
  :sit(2, 1),
  :queue(3, 0),
  :queue(4, 0),
  :ten_minutes,
]

test "the server agrees with a plain model of lines and decisions" (steps: Steps) {
  set_time_limit(5m)
  with_club(club => {
    members = List.filled_by(5, who => admit(club.admin, "member-{who}"))
    expect revise(club.dee, club.game, "Newer.").status() == 201
    sessions = [club.session_needing(2, seats: 2), club.session(2, revision: 2)]
    var model = Model {}
    for step in opening + steps {
      reply: scenarios.Reply? = match step {
        :sit(who, at) => take_seat(members[who], sessions[at])
        :stand(chair, at) => {
          leaver = members[model.tables[at].seated.get(chair) else continue]
          leave(leaver, leaver.get("/me/seats").text_at("items.0.id"))
        }
        :queue(who, at) => join_line(members[who], sessions[at])
        :give_up(who, at) => leave_line(members[who], sessions[at])
        :cancel_second => cancel(club.dee, sessions[1])
        :ten_minutes => {
          move_clock(10m)  // The next request may well come before the jobs notice.
          none
        }
        :power_cut => {
          power_loss()
          start([])
          none
        }
      }

      is_accepted = model.apply(step)
      if reply is some(sent) {
        expect sent.status() / 100 == if is_accepted { 2 } else { 4 }
      }
    }

    for who in 0..5 { model.check_member(who, members[who], club.game, sessions) }
    wait(5s)
    expect decision(club.dee, sessions[0])
      == if model.tables[0].is_off { "off" } else if model.minutes < 30 { "pending" } else { "on" }
    held = model.tables.sum(it => if it.is_off {
      0
    } else if model.minutes < 60 {
      2
    } else {
      it.seated.size
    })

    expect balance(club.dee) == (5 - held, held)
  })
}
