// Compares the server with a plain model of a played seat, which shares no code with it.
import server/scenarios { TestClient, day, power_loss, start }
import ./helpers {
  Club, attend, balance, confirm, dispute, log_in, pass, queue_of, reject, rule_for, submit,
  with_club,
}

with scenarios

// One of three moderators.
type Judge = Int where 0 <= it < 3

type Step =
  | present
  | absent
  | write
  | accept(Judge)
  | send_back(Judge)
  | accept_older(Judge)
  | send_back_older(Judge)
  | tester_disputes
  | designer_disputes
  | tester_wins(Judge)
  | designer_wins(Judge)
  | rule_on_other(Judge)  // names the number that the latest dispute doesn't have
  | four_days
  | power_cut

data Model {
  is_present: Bool = false,
  is_absent: Bool = false,
  is_written: Bool = false,
  is_accepted: Bool = false,
  is_sent_back: Bool = false,
  in_dispute: Bool = false,
  has_tester_disputed: Bool = false,
  has_designer_disputed: Bool = false,
  is_refunded: Bool = false,
  days_left: Int = 7,
  times_written: Int = 0,
  rejections: List<(Judge, Int)> = [],  // who rejected which version
}

fn Model.is_paid(self) -> Bool { @is_present and @is_accepted }

fn Model.disputes(self) -> Int {
  [@has_tester_disputed, @has_designer_disputed].count(it => it)
}

fn Model.is_partial(self, step: Step) -> Bool {
  match step {
    :accept(judge) | :send_back(judge) => @rejections.has((judge, @times_written))
    :accept_older(judge) | :send_back_older(judge) => @rejections.has((judge, @times_written - 1))
    :tester_wins(judge) | :designer_wins(judge) | :rule_on_other(judge) =>
      @rejections.any(((by, _)) => by == judge)
    else => false
  }
}

fn Model.allows(self, step: Step) -> Bool {
  if @is_paid() or @is_refunded or @is_partial(step) { return false }
  match step {
    :present => not @in_dispute and not @is_present
    :absent => not @in_dispute and not @is_present and not @is_absent
    :write => not @is_written
    :accept(_) | :send_back(_) => not @in_dispute and @is_written and not @is_accepted
    :accept_older(_) | :send_back_older(_) | :rule_on_other(_) => false
    :tester_disputes => not @in_dispute and not @has_tester_disputed
    :designer_disputes => not @in_dispute and not @has_designer_disputed
    :tester_wins(_) | :designer_wins(_) => @in_dispute
    :four_days | :power_cut => true
  }
}

fn Model.after(self, step: Step) -> Model {
  next = match step {
    :present => Model { ..self, is_present: true, is_absent: false }
    :absent => Model { ..self, is_absent: true, days_left: 7 }
    :write => Model {
      ..self,
      is_written: true,
      is_sent_back: false,
      times_written: @times_written + 1,
    }
    :accept(_) => Model { ..self, is_accepted: true }
    :send_back(judge) => Model {
      ..self,
      is_written: false,
      is_sent_back: true,
      days_left: 7,
      rejections: @rejections + [(judge, @times_written)],
    }
    :tester_disputes => Model { ..self, in_dispute: true, has_tester_disputed: true }
    :designer_disputes => Model { ..self, in_dispute: true, has_designer_disputed: true }
    :tester_wins(_) => Model {
      is_present: true,
      is_written: @is_written or @is_sent_back,
      is_accepted: @is_accepted,
      has_tester_disputed: @has_tester_disputed,
      has_designer_disputed: @has_designer_disputed,
      times_written: @times_written,
      rejections: @rejections,
    }
    :designer_wins(_) => Model { ..self, is_refunded: true }
    :four_days => Model { ..self, days_left: @days_left - 4 }
    :accept_older(_) | :send_back_older(_) | :rule_on_other(_) | :power_cut => self
  }

  lapses = next.days_left <= 0 and not next.in_dispute and (next.is_absent or not next.is_written)
  Model { ..next, is_refunded: next.is_refunded or lapses }
}

// Returns the reply's status, if the step is a request.
fn Club.play(self, judges: [TestClient], seat: Str, step: Step, model: Model) -> Int? {
  (version, number) = (model.times_written, model.disputes())
  reply = match step {
    :present => attend(@hal, seat)
    :absent => attend(@hal, seat, false)
    :write => submit(@tom, seat)
    :accept(judge) => confirm(judges[judge], seat, version)
    :send_back(judge) => reject(judges[judge], seat, version)
    :accept_older(judge) => confirm(judges[judge], seat, version - 1)
    :send_back_older(judge) => reject(judges[judge], seat, version - 1)
    :tester_disputes => dispute(@tom, seat)
    :designer_disputes => dispute(@dee, seat)
    :tester_wins(judge) => rule_for("tester", judges[judge], seat, number)
    :designer_wins(judge) => rule_for("designer", judges[judge], seat, number)
    :rule_on_other(judge) => rule_for("designer", judges[judge], seat, 3 - number)
    :four_days => {
      pass(day * 4)
      return none
    }
    :power_cut => {
      power_loss()
      start([])
      return none
    }
  }

  Int(reply.status())
}

type Steps = List<Step> where it.size <= 24

// Few random steps would get as far as these do.
type Opening = fresh | rejected | rejection_disputed | designer_lost | tester_won

table steps_of(opening: Opening) -> List<Step> {
  :fresh              => []
  :rejected           => [:write, :send_back(0)]
  :rejection_disputed => [:write, :send_back(0), :tester_disputes]
  :designer_lost      => [:designer_disputes, :tester_wins(0)]
  :tester_won         => [:absent, :tester_disputes, :tester_wins(0)]
}

test "the server agrees with a plain model of a seat" (opening: Opening, steps: Steps) {
  set_time_limit(5m)
  with_club(usual => {
    var club = usual, model = Model {}
    var judges = ["mo", "nan", "oz"].map(name => usual.new_moderator(name))
    seat = club.played_seat()
    for step in steps_of(opening) + steps {
      if club.play(judges, seat, step, model) is some(status) {
        expect status
          == if model.allows(step) { 200 } else if model.is_partial(step) { 403 } else { 409 }
      }

      if model.allows(step) { model = model.after(step) }
      if step == :four_days {
        // Tokens last for 30 days.
        club = club.logged_in_again()
        judges = judges.map(judge => log_in(judge.name))
      }

      for judge in 0..3 {
        has_work = model.allows(:accept(judge)) or model.allows(:tester_wins(judge))
        expect queue_of(judges[judge]).has(seat) == has_work
      }

      dee_has = if model.is_paid() { (4, 0) } else if model.is_refunded { (5, 0) } else { (4, 1) }
      expect balance(club.dee) == dee_has
      expect balance(club.tom) == (if model.is_paid() { 6 } else { 5 }, 0)
    }
  })
}

fn Club.logged_in_again(self) -> Club {
  Club { ..self, dee: log_in("dee"), hal: log_in("hal"), tom: log_in("tom") }
}
