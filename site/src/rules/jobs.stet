// The depot's jobs: what each one pays, and what it takes to do it.

// An hourly rate of pay.
pub type Cents = Int where 0 <= it <= 100_000

pub table Shift | label: Str {
  days          | "Days"
  evenings      | "Evenings"
  nights        | "Nights"
}

pub table Skill | label: Str {
  high_voltage  | "High-voltage license"
  diesel        | "Diesel certificate"
  welding       | "Welding ticket"
  bus_license   | "Bus license"
  forklift      | "Forklift permit"
  inventory     | "Inventory training"
}

pub type Department = garage | stores | yard

// The best paid come first.
pub table Job | label: Str    | rate: Cents | department: Department | needs: [Skill] {
  electrician | "Electrician" | 3840        | :garage                | [:high_voltage]
  mechanic    | "Mechanic"    | 3620        | :garage                | [:diesel, :bus_license]
  welder      | "Welder"      | 3410        | :garage                | [:welding]
  storekeeper | "Storekeeper" | 2980        | :stores                | [:inventory, :forklift]
  tire_fitter | "Tire fitter" | 2790        | :garage                | [:forklift]
  yard_driver | "Yard driver" | 2710        | :yard                  | [:bus_license]
  parts_clerk | "Parts clerk" | 2560        | :stores                | [:inventory]
  cleaner     | "Cleaner"     | 2150        | :yard                  | []
}

// A job on a shift. Several posts may share one.
pub data Slot { job: Job, shift: Shift }

// Where someone who has lost their post ends up: in a job and shift, or in none.
pub type Outcome = Slot?
pub const layoff: Outcome = none
