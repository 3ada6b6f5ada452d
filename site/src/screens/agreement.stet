// The made-up agreement, in full. Its figures come from the terms that the rules use.
import ../rules/agreement { in_force }

pub view AgreementScreen() {
  <article class="panel">
    <Article number={1} title="Seniority">
      <li>
        "Seniority is the number of calendar days from the day a member was first hired, up to and including the day before the cut, less any days lost under article 2."
      </li>
    </Article>
    <Article number={2} title="Breaks in service">
      <li>
        "Parental, medical and military leave count in full, unless the member later resigns."
      </li>
      <li>
        "The first {in_force.personal_leave_days} days of each personal leave count, and the rest are lost."
      </li>
      <li>"The first {in_force.layoff_days} days of each layoff count, and the rest are lost."</li>
      <li>
        "A member who resigns loses the time away and all the service before it, including any parental, medical and military leave."
      </li>
      <li>
        "A break includes its first and last days. Unbroken time away for one reason is one break."
      </li>
    </Article>
    <Article number={3} title="Who is senior">
      <li>"The member with more days is senior."</li>
      <li>"If the days are equal, the member who was first hired earlier is senior."</li>
      <li>
        "If those dates are equal too, the member who drew the lower lot at hiring is senior."
      </li>
    </Article>
    <Article number={4} title="Bumping">
      <li>
        "A member whose post is abolished may fill a vacancy, or take the post of a junior member."
      </li>
      <li>"The member must already hold every qualification that the job needs."</li>
      <li>
        "The job may pay no more than the one that was lost. The member is paid the new job's rate."
      </li>
      <li>
        "Within a job and shift, a vacancy is taken first. If there's none, the most junior member is the one displaced."
      </li>
      <li>"A member may refuse any shift or rate of pay, and may choose to be laid off."</li>
    </Article>
    <Article number={5} title="The chain">
      <li>
        "A displaced member has the same rights in turn, until someone fills a vacancy or is laid off."
      </li>
      <li>
        "Of the posts that they would accept, a displaced member is taken to want the job with the highest rate. Among those, they prefer their own shift, then a vacancy, and then the post of the most junior member."
      </li>
      <li>
        "Between vacancies that this doesn't tell apart, the earlier shift comes first: days, evenings, nights."
      </li>
    </Article>
    <Article number={6} title="A round of cuts">
      <li>
        "Of those who have lost a post, by a cut or a bump, and haven't had a turn, the most senior goes next."
      </li>
      <li>"The member chooses under article 4, from the depot as it stands at that turn."</li>
      <li>
        "A member whose sheet is in the round goes by its shifts, lowest pay and ranking, whether they were cut or bumped. They take their highest row that's open, which may be the layoff. Unranked posts come just above the layoff, in article 5's order."
      </li>
      <li>"Anyone else goes by the file and article 5."</li>
    </Article>
  </article>
}

view Article(number: Int, title: Str, children: view()) {
  <section>
    <h2><small>"Article {number}"</small>" {title}"</h2>
    <ol>children()</ol>
  </section>
}
