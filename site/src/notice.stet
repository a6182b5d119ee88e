// The reason for something that was over in an instant, kept until the player has had time to read
// about it in the advice.

// This is three seconds.
const lasting_steps = 180

pub type Notice<Reason> { pub readonly reason: Reason? = none, steps_left: Int = 0 }

pub fn Notice.new() -> Notice<Reason> { Notice {} }

pub fn Notice.post(edit self, take reason: Reason) {
  (@reason, @steps_left) = (reason, lasting_steps)
}

pub fn Notice.clear(edit self) { @reason = none }

pub fn Notice.step(edit self) {
  if @steps_left > 0 { @steps_left -= 1 } else { @clear() }
}
