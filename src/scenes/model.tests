// Compares the server with a plain model of a played seat, which shares no code with it.
import server/scenarios { day, power_loss, start }
import ./helpers {
  Club, attend, balance, confirm, dispute, log_in, pass, reject, rule_for, submit, with_club,
}

with scenarios

type Step =
  | present
  | absent
  | write
  | accept
  | send_back
  | accept_older
  | send_back_older
  | tester_disputes
  | designer_disputes
  | tester_wins
  | designer_wins
  | four_days
  | power_cut

data Model {
  is_present: Bool = false,
  is_absent: Bool = false,
  is_written: Bool = false,
  is_accepted: Bool = false,
  is_sent_back: Bool = false,
  in_dispute: Bool = false,
  was_disputed: Bool = false,
  is_refunded: Bool = false,
  days_left: Int = 7,
  times_written: Int = 0,
}

fn Model.is_paid(self) -> Bool { @is_present and @is_accepted }

fn Model.allows(self, step: Step) -> Bool {
  if @is_paid() or @is_refunded { return false }
  match step {
    :present => not @in_dispute and not @is_present
    :absent => not @in_dispute and not @is_present and not @is_absent
    :write => not @is_written
    :accept | :send_back => not @in_dispute and @is_written and not @is_accepted
    :accept_older | :send_back_older => false
    :tester_disputes | :designer_disputes => not @was_disputed
    :tester_wins | :designer_wins => @in_dispute
    :four_days | :power_cut => true
  }
}

fn Model.after(self, step: Step) -> Model {
  next = match step {
    :present => Model { ..self, is_present: true, is_absent: false }
    :absent => Model { ..self, is_absent: true, days_left: 7 }
    :write => Model {
      ..self,
      is_written: true,
      is_sent_back: false,
      times_written: @times_written + 1,
    }
    :accept => Model { ..self, is_accepted: true }
    :send_back => Model { ..self, is_written: false, is_sent_back: true, days_left: 7 }
    :tester_disputes | :designer_disputes => Model { ..self, in_dispute: true, was_disputed: true }
    :tester_wins => Model {
      is_present: true,
      is_written: @is_written or @is_sent_back,
      is_accepted: @is_accepted,
      was_disputed: true,
      times_written: @times_written,
    }
    :designer_wins => Model { ..self, is_refunded: true }
    :four_days => Model { ..self, days_left: @days_left - 4 }
    :accept_older | :send_back_older | :power_cut => self
  }

  lapses = next.days_left <= 0 and not next.in_dispute and (next.is_absent or not next.is_written)
  Model { ..next, is_refunded: next.is_refunded or lapses }
}

// Returns the reply's status, if the step is a request.
fn Club.play(self, seat: Str, step: Step, version: Int) -> Int? {
  reply = match step {
    :present => attend(@hal, seat)
    :absent => attend(@hal, seat, false)
    :write => submit(@tom, seat)
    :accept => confirm(@admin, seat, version)
    :send_back => reject(@admin, seat, version)
    :accept_older => confirm(@admin, seat, version - 1)
    :send_back_older => reject(@admin, seat, version - 1)
    :tester_disputes => dispute(@tom, seat)
    :designer_disputes => dispute(@dee, seat)
    :tester_wins => rule_for("tester", @admin, seat)
    :designer_wins => rule_for("designer", @admin, seat)
    :four_days => {
      pass(day * 4)
      return none
    }
    :power_cut => {
      power_loss()
      start([])
      return none
    }
  }

  Int(reply.status())
}

type Steps = List<Step> where it.size <= 24

test "the server agrees with a plain model of a seat" (steps: Steps) {
  set_time_limit(5m)
  with_club(usual => {
    var club = usual, model = Model {}
    seat = club.played_seat()
    for step in steps {
      if club.play(seat, step, model.times_written) is some(status) {
        expect status == if model.allows(step) { 200 } else { 409 }
      }

      if model.allows(step) { model = model.after(step) }
      if step == :four_days { club = club.logged_in_again() }  // Tokens last for 30 days.

      dee_has = if model.is_paid() { (4, 0) } else if model.is_refunded { (5, 0) } else { (4, 1) }
      expect balance(club.dee) == dee_has
      expect balance(club.tom) == (if model.is_paid() { 6 } else { 5 }, 0)
    }
  })
}

fn Club.logged_in_again(self) -> Club {
  Club {
    ..self,
    admin: log_in("admin"),
    dee: log_in("dee"),
    hal: log_in("hal"),
    tom: log_in("tom"),
  }
}
