// How much work a search may still do. It's counted rather than timed, so that a room gets the same
// answer on any machine. cost.stet says how many steps each job takes.

pub type Budget { steps_left: Int }

pub fn Budget.new(steps: Int) -> Budget { Budget { steps_left: steps } }

pub fn Budget.add(edit self, steps: Int) { @steps_left += steps }

// A job that's begun is finished, so this may leave a debt, which later steps have to pay off.
pub inline fn Budget.spend(edit self, steps: Int) { @steps_left -= steps }

pub inline fn Budget.is_spent(self) -> Bool { @steps_left < 0 }
