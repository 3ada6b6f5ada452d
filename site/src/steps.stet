// The screens of the guide. They're named in the query string, so any static host can serve them.

pub table Step | label: Str         | heading: Str {
  welcome      | "Welcome"          | ""
  service      | "Service"          | "Count your days"
  limits       | "Limits"           | "Say what you'd take"
  options      | "Options"          | "Follow each option"
  committee    | "Committee"        | "Take it to the committee"
  roster       | "Roster"           | "The seniority list"
  round        | "Round"            | "Settle a round of cuts"
  agreement    | "Agreement"        | "The agreement"
  received     | "A member's sheet" | "A member's sheet"
}

// The steps that a member goes through in order. The rest stand by themselves.
pub const guide: List<Step> = [:service, :limits, :options, :committee]

pub fn Step.lead(self) -> Str {
  match self {
    :welcome => ""
    :service => "Seniority decides whose post you can take, and one day can settle it. Check what the union has on file, and correct anything that's wrong."
    :limits => "You can only take a post that you're qualified for, and nobody can make you take one that you don't want."
    :options => "Pick an option to see who it displaces, and where they go. Drag the options into the order that you'd want them."
    :committee => "This is the sheet that the bargaining committee gets. It can try the clauses on the table, and see what each would change."
    :roster => "Everyone at the depot, with their days of seniority at the cut. Your own line follows your answers."
    :round => "When several posts go at once, members take turns by seniority. Tick the cuts and add members' sheets to see where everyone ends up."
    :agreement => "Between Tern Bay Transit and Local 418. Every figure and chain in this guide follows these six articles."
    :received => "These are the answers that a member sent, as they were when the link was made. Reading them doesn't change your own."
  }
}
