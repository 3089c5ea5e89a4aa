// Builds histories for the tests from one letter for each order.
//   s  a full sample      x  a clogged sample     r  a clogged repeat
//   ?  an unconfirmed sample                      -  a skipped sample
//   a  a short sample that was accepted
//   b  an unread blank    c  a clean blank        f  a failed blank
//   k  a clogged blank    !  an unconfirmed blank _  a skipped blank
import ./design { Conditions }
import ./orders { Order }

pub const fresh_ebb = Conditions { tide: :ebb, salinity: 2 }

pub fn order_of(letter: u8, cartridge: Str = "used", water: Conditions = fresh_ebb) -> Order {
  Order {
    purpose: match letter {
      'b' | 'c' | 'f' | 'k' | '!' | '_' => :blank
      'r' => :repeat
      else => :sample
    },
    cartridge,
    volume_ml: 1000,
    water,
    ordered_at: Moment.epoch(),
    outcome: match letter {
      '?' | '!' => :unconfirmed
      '-' | '_' => :skipped
      'x' | 'r' | 'k' | 'a' => :ran(999)
      else => :ran(1000)
    },
    verdict: match letter {
      'c' => :clean
      'f' => :failed
      else => none
    },
    is_accepted: letter == 'a',
  }
}

pub fn history_of(letters: Str) -> List<Order> { letters.bytes.map(letter => order_of(letter)) }
