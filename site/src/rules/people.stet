// The made-up people of the Tern Bay bus depot, as the union has them on file.
import ./calendar { day }
import ./depot { Limits }
import ./jobs { Shift, Skill, Slot }
import ./service { Break, Reason }

pub table Member | full_name: Str  | lot: Int | hired: Str   | skills: [Skill] {
  walt           | "Walt Brennan"  | 12       | "1996-05-13" | [:high_voltage, :diesel, :bus_license]
  ines           | "Ines Duarte"   | 77       | "2016-10-03" | [:high_voltage, :forklift, :inventory]
  rosa           | "Rosa Medina"   | 5        | "1999-08-16" | [:diesel, :bus_license, :welding]
  hank           | "Hank Sorley"   | 58       | "2006-02-06" | [:diesel, :bus_license, :forklift]
  yusuf          | "Yusuf Demir"   | 23       | "2017-04-10" | [:diesel, :bus_license, :welding, :forklift]
  tomas          | "Tomas Varga"   | 90       | "2019-11-18" | [:diesel, :bus_license]
  gus            | "Gus Lindqvist" | 34       | "2003-07-07" | [:welding, :forklift]
  dana           | "Dana Okafor"   | 41       | "2013-09-09" | [:diesel, :welding, :bus_license, :forklift, :inventory]
  marek          | "Marek Nowak"   | 66       | "2013-11-25" | [:welding, :forklift, :inventory]
  lena           | "Lena Fischer"  | 19       | "2018-03-12" | [:welding, :bus_license]
  priya          | "Priya Raman"   | 83       | "2015-06-15" | [:inventory, :forklift]
  omar           | "Omar Haddad"   | 8        | "2008-01-21" | [:inventory, :forklift, :bus_license]
  cal            | "Cal Whitaker"  | 47       | "2009-10-05" | [:forklift, :bus_license]
  bea            | "Bea Santos"    | 29       | "2021-08-02" | [:forklift, :inventory]
  june           | "June Abara"    | 71       | "2005-04-18" | [:bus_license, :inventory]
  noor           | "Noor Aziz"     | 15       | "2014-01-07" | [:bus_license]
  theo           | "Theo Marsh"    | 52       | "2019-06-03" | [:bus_license, :forklift]
  sam            | "Sam Keller"    | 38       | "2019-09-16" | [:bus_license]
  mei            | "Mei Tanaka"    | 95       | "2022-05-09" | [:inventory]
  abe            | "Abe Coleman"   | 61       | "2010-12-06" | []
  kit            | "Kit Lowry"     | 3        | "2024-02-12" | []
  zoe            | "Zoe Petrov"    | 44       | "2023-07-17" | [:forklift]
  eli            | "Eli Navarro"   | 26       | "2025-10-06" | []
  ravi           | "Ravi Menon"    | 88       | "2025-10-06" | []
}

pub fn Member.first_name(self) -> Text { @full_name.cut(' ').0 }

// Every post in the depot, and who holds it.
pub const staffing: List<(Slot, Member?)> = [
  (Slot { job: :electrician, shift: :days }, :walt),
  (Slot { job: :electrician, shift: :evenings }, :ines),
  (Slot { job: :electrician, shift: :nights }, none),
  (Slot { job: :mechanic, shift: :days }, :rosa),
  (Slot { job: :mechanic, shift: :days }, :hank),
  (Slot { job: :mechanic, shift: :evenings }, :yusuf),
  (Slot { job: :mechanic, shift: :nights }, :tomas),
  (Slot { job: :welder, shift: :days }, :gus),
  (Slot { job: :welder, shift: :days }, :dana),
  (Slot { job: :welder, shift: :evenings }, :marek),
  (Slot { job: :welder, shift: :nights }, :lena),
  (Slot { job: :storekeeper, shift: :days }, :priya),
  (Slot { job: :storekeeper, shift: :evenings }, :omar),
  (Slot { job: :tire_fitter, shift: :days }, :cal),
  (Slot { job: :tire_fitter, shift: :evenings }, :bea),
  (Slot { job: :tire_fitter, shift: :nights }, none),
  (Slot { job: :yard_driver, shift: :days }, :june),
  (Slot { job: :yard_driver, shift: :days }, :noor),
  (Slot { job: :yard_driver, shift: :evenings }, :theo),
  (Slot { job: :yard_driver, shift: :nights }, :sam),
  (Slot { job: :parts_clerk, shift: :days }, :mei),
  (Slot { job: :parts_clerk, shift: :evenings }, none),
  (Slot { job: :cleaner, shift: :days }, :abe),
  (Slot { job: :cleaner, shift: :days }, :kit),
  (Slot { job: :cleaner, shift: :evenings }, :zoe),
  (Slot { job: :cleaner, shift: :nights }, :eli),
  (Slot { job: :cleaner, shift: :nights }, :ravi),
]

pub fn breaks_on_file(member: Member) -> List<Break> {
  match member {
    :dana => [
      away(:parental, "2016-05-02", "2016-10-28"),
      away(:personal, "2021-02-01", "2021-06-30"),
    ]
    :omar => [away(:military, "2010-03-01", "2011-02-28")]
    :cal => [away(:resigned, "2016-09-01", "2017-05-14")]
    :theo => [away(:layoff, "2020-04-06", "2021-01-10")]
    else => []
  }
}

// A break whose dates are written in the source.
pub fn away(reason: Reason, first: Str, last: Str) -> Break {
  Break { reason, first: day(first), last: day(last) }
}

pub table limits_on_file(member: Member) -> Limits {
  :dana                            => Limits { shifts: [:days, :evenings], lowest_pay: 2500 }
  :rosa or :priya or :noor or :kit => Limits { shifts: [:days, :evenings] }
  :gus or :mei                     => Limits { shifts: [:days] }
  else                             => Limits { shifts: Shift.all }
}
