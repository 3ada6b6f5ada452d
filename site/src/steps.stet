// The screens of the guide. They're named in the query string, so any static host can serve them.

pub table Step | label: Str | heading: Str      | lead: Str {
  service      | "Service"  | "Count your days" | "Seniority decides whose post you can take, and one day can settle it. Check what the union has on file, and correct anything that's wrong."
}

// The steps that a member goes through in order. The rest are for reference.
pub const guide: List<Step> = [:service]
