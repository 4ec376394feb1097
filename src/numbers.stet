// The two kinds of phone number. They're separate types, so one can't be sent in place of the
// other.
import format
import server/store

// E.164, as in +14155550123. No other spelling is taken, since one phone that had two spellings
// would count as two callers.
pub fn is_phone_number(text: Str) -> Bool {
  digits = text.strip_prefix("+") else return false
  2 <= digits.size <= 15 and digits[0] != '0' and digits.bytes.all(byte => byte.is_digit())
}

// A number from the pool, which anyone may see.
pub type StandIn = Text where is_phone_number(it), "must look like +14155550123"

// A rider's or a driver's own number. It can't be printed, logged or put in an error.
pub type RealNumber { text: Text } where is_phone_number(text), "must look like +14155550123"
pub RealNumber is format.Confidential, store.Row

pub fn RealNumber.parse(text: Str) -> RealNumber? {
  if is_phone_number(text) { RealNumber { text } } else { none }
}

pub fn RealNumber.of_stand_in(stand_in: StandIn) -> RealNumber { RealNumber { text: stand_in } }

pub fn RealNumber.is_same_as(self, stand_in: StandIn) -> Bool { @text == stand_in }

// The store's key for this caller and a stand-in. This and `pair_key` are the only ways to get a
// real number's text, so package.stet lets only src/state call them.
pub fn RealNumber.key_with(self, stand_in: StandIn) -> (Text, Text) { (@text, stand_in) }

// Two pairs are the same two people, in either order.
pub spec fn is_same_pair(a: RealNumber, b: RealNumber, c: RealNumber, d: RealNumber) -> Bool {
  (a == c and b == d) or (a == d and b == c)
}

// The store's key for two people, which is the same in either order.
pub fn RealNumber.pair_key(self, other: RealNumber) -> (Text, Text) {
  if @text < other.text { (@text, other.text) } else { (other.text, @text) }
}
