import ./rules/agreement { Terms }
import ./rules/choices { choices_for }
import ./rules/people { Member }
import ./rules/roster { case_on_file }

test "the ending that's told names whoever has no post at the end" (member: Member, terms: Terms) {
  for chain in choices_for(case_on_file(member), terms) {
    posts = chain.posts_after(chain.moves())
    missing = Member.all.filter(it => not posts.any(post => post.holder?.lot == it.lot))
    told = (how_it_ends(chain), beats(chain).last()?.headline else "")
    if missing == [member] {
      expect told == ("{member.first_name()} is laid off", "You're laid off.")
    } else if missing is [only] {
      expect told == ("{only.first_name()} is laid off", "{only.first_name()} is laid off.")
    } else {
      expect missing.is_empty() and told == ("Ends in a vacancy", "Nobody is laid off.")
    }
  }
}
