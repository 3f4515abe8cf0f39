// Who sees a session's place, among members whom only an older build could leave unwelcomed.
import ./state { booked_unwelcomed, sample, sample_terms }

test "a tester or a designer who was never welcomed sees the place of only their own session" {
  (sam, terms) = (Actor { id: "sam" }, sample_terms())
  expect not may_see_place(sample(), sam, "friday", terms)
  expect may_see_place(sample(), sam, "monday", Terms { ..terms, designer: "sam" })
  expect may_see_place(booked_unwelcomed(), sam, "friday", terms)
  expect not may_see_place(booked_unwelcomed(), sam, "monday", terms)
}
