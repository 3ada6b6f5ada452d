// Every post in the depot, for the committee to tick.
import ../rules/depot { Post }
import ../rules/jobs { Job }
import ../words
import ./entered

pub view CutList(posts: [Post]) {
  <section class="panel screen-only">
    <h2>"The cuts"</h2>
    for job in Job.all {
      <div class="job">
        <h3>{job.label}</h3>
        <div class="posts">
          for at, post in posts if post.slot.job == job key at {
            <label class.cut={post.is_cut}>
              <input
                type="checkbox"
                aria-label={words.post_name(post)}
                checked={post.is_cut}
                on.change={entered.set_cut(at, checked)}
              />
              <span>{post.holder?.name else "Vacant"}" "<small>{post.slot.shift.name}</small></span>
            </label>
          }
        </div>
      </div>
    }
  </section>
}
