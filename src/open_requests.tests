type Seconds = Int where 0 <= it <= 60

test "a round begins within 30 s of each ending, and lasts as long as a body may take" (
  gaps: List<Seconds>,
) {
  var rounds = RoundTable {}, now = Clock.monotonic()
  var last_change: MonotonicTime? = none
  for gap in gaps {
    var number = rounds.number_at("ann", now)
    before = number
    rounds.begin("ann", now)
    expect rounds.number_at("ann", now + 29s) > before
    for second in 0..=gap {
      if second > 0 { now = now + 1s }
      if rounds.number_at("ann", now) != number {
        expect rounds.number_at("ann", now) == number + 1
        if last_change is some(then) { expect now - then >= 25s }
        (number, last_change) = (number + 1, now)
      }
    }

    expect rounds.number_at("bo", now) == 0
  }
}
