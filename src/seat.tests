// The exact edges of a seat's deadlines, which a running server can't be timed to hit.

const starts: Moment = Moment.epoch()
const tom: Actor = Actor { id: "tom" }

fn open_seat() -> Seat {
  terms = Terms { designer: "dee", host: "hal", prototype: "game", revision: 1, starts }
  Seat { session: "friday", terms }
}

fn taken_seat() -> Seat { open_seat().after(tom, :book, starts - 1ms) }

expect open_seat().after(tom, :book, starts) fails :started
expect taken_seat().after(tom, :leave, starts) fails :started
expect taken_seat().after(tom, :submit_feedback("Fun."), starts - 1ms) fails :not_started

test "at its deadline a seat can only expire, whether or not the job has got to it" {
  (seat, deadline) = (taken_seat(), starts + 168h)
  expect seat.after(tom, :submit_feedback("Fun."), deadline - 1ms).expiry() is none
  expect seat.after(tom, :expire, deadline - 1ms) fails :not_due
  expect seat.after(tom, :submit_feedback("Fun."), deadline) fails :too_late
  expect seat.after(tom, :expire, deadline).refund == :no_feedback
}
