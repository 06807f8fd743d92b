import ./helpers { loaded }
import ./lines { px }
import ./routes { Route }

// The first storm is thick from 390 to 702. The laundry takes 50 stones, and the tank allows 44.
fn advice_at(x: Int, load: Int) -> Advice {
  advise(Route.commute.course(0), loaded(:red, x * px, load))
}

expect advice_at(380, 0) == :find_hail
expect advice_at(400, 49) == :linger
expect advice_at(400, 50) == :carry_on
expect advice_at(900, 49) == :brace
expect advice_at(1400, 45) == :rock
expect advice_at(1400, 44) == :carry_on
expect advice_at(9000, 100) == :carry_on
