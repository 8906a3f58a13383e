// The terms that the claims on plans are stated in. Like those in rules.stet, they're never
// compiled, and they call none of the code that they judge.

import ./conditions { Value }
import ./definitions { Knockout }
import ./rules

pub spec fn sets_off(value: Value, knockout: Knockout) -> Bool {
  knockout.when is some(when) and rules.meets(value, when)
}
