// Laws that take several calls to state. Nothing runs these functions.

import ./transport { Transport }

// **Block size.** The edge of a block can cut a steady stretch anywhere. Nothing is due at the cut,
// and the two parts leave the transport just where the whole would have.
pub fn cutting_a_stretch_changes_nothing(start: Transport, first: Int, second: Int) -> Bool {
  require first > 0 and 0 < second <= start.steady_samples() - first

  claim result
  claim never panics

  var whole = copy start, parts = copy start
  whole.advance(first + second)
  parts.advance(first)

  is_nothing_due = parts.is_rolling() == start.is_rolling()
    and parts.is_punched_in() == start.is_punched_in()
    and parts.motion is not :starting_pass
    and parts.click() is none

  parts.advance(second)
  is_nothing_due and parts == whole
}
