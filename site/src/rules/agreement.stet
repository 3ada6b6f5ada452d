// The parts of the agreement that bargaining could change. The defaults are the terms in force.

pub type Days = Int where 0 <= it <= 3650

pub data Terms {
  // How many days at the start of each personal leave count as service.
  personal_leave_days: Days = 30,
  // How many days at the start of each layoff count as service.
  layoff_days: Days = 90,
  // Someone who resigned keeps their earlier service if they were away no longer than this.
  return_days: Days = 0,
}

pub const in_force = Terms {}
