// The parts of the agreement that bargaining could change. The defaults are the terms in force.
import ./jobs { Cents, Job }

pub type Days = Int where 0 <= it <= 3650
pub type Percent = Int where 0 <= it <= 100

pub data Terms {
  // How many days at the start of each personal leave count as service.
  personal_leave_days: Days = 30,
  // How many days at the start of each layoff count as service.
  layoff_days: Days = 90,
  // Someone who resigned keeps their earlier service if they were away no longer than this.
  return_days: Days = 0,
  // How much more than the post that was lost a new one may pay.
  largest_raise: Cents = 0,
  // How much of their old rate someone keeps in a post that pays less.
  protected_pay: Percent = 0,
  is_vacancy_first: Bool = false,
  is_own_department_only: Bool = false,
}

pub const in_force = Terms {}

// What someone who loses one job is paid in another. A part of a cent goes to the worker.
pub fn Terms.pay(self, lost: Job, taken: Job) -> Int {
  claim result >= taken.rate and result * 100 >= lost.rate * @protected_pay
  claim result == taken.rate or (result - 1) * 100 < lost.rate * @protected_pay

  max(taken.rate, (lost.rate * @protected_pay).ceil_div(100))
}

expect in_force.pay(:welder, :cleaner) == 2150
expect Terms { protected_pay: 85 }.pay(:welder, :cleaner) == 2899
expect Terms { protected_pay: 85 }.pay(:welder, :storekeeper) == 2980
