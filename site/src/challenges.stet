// The challenges, with a medal for an edge on each surface, and then those that take a handful.
import icons { Icon }
import ./feats { Feat, edges_wanted }
import ./game
import ./goals { Goal, winning_launch }
import ./launch { Surface }
import ./saving
import ./scoring

pub view Challenges() {
  <ol class="challenges" aria-label="Challenges">
    for goal in Goal.all { <Challenge goal={goal}/> }
    <FinalChallenge/>
  </ol>
  <ol class="challenges feats" aria-label="Challenges for a handful">
    for feat in Feat.all { <HandfulChallenge feat={feat}/> }
  </ol>
}

view Challenge(goal: Goal) {
  live is_met = goal.is_met(saving.journal)

  <li class.met={@is_met}>
    <Tick is_met={@is_met}/>
    <div>
      <strong>{goal.title}</strong>
      if not @is_met and goal.progress(saving.journal) is some(progress) {
        <span class="badge">{progress}</span>
      }
      <small>{goal.hint}</small>
    </div>
  </li>
}

view HandfulChallenge(feat: Feat) {
  live is_won = scoring.book.is_won(feat, scoring.handfuls)
  live is_counting = scoring.handfuls.any(handful => scoring.book.awaits(feat, handful))

  <li class.met={@is_won}>
    <Tick is_met={@is_won}/>
    <div>
      <strong>{feat.title}</strong>
      if not @is_won and @is_counting {
        <span class="badge">"Counting…"</span>
      } else if not @is_won and feat == :safe_edge {
        <span class="badge">"{scoring.book.most_edges(scoring.handfuls)}/{edges_wanted}"</span>
      }
      <small>{feat.hint}</small>
    </div>
  </li>
}

view FinalChallenge() {
  live medal_count =
    Surface.all.count(surface => winning_launch(saving.journal, surface) is not none)

  <li class="final" class.met={@medal_count > 0}>
    <Tick is_met={@medal_count > 0}/>
    <div>
      <strong>"Land it on its edge"</strong>
      <small>
        match @medal_count {
          0 => "Zoom in on a white sliver."
          1 | 2 => "Now try another surface."
          else => "All three. That wasn't luck."
        }
      </small>
    </div>
    for surface in Surface.all { <Medal surface={surface}/> }
  </li>
}

view Medal(surface: Surface) {
  if winning_launch(saving.journal, surface) is some(launch) {
    <button
      class="plain medal won"
      aria-label="Set up your edge on {surface.name}"
      data-tip="Set it up again: {launch.describe()}"
      on.click={
        game.choose_surface(surface)
        game.aim_exactly(launch)
      }
    >
      {surface.title}
    </button>
  } else {
    <span class="medal" role="img" aria-label="No edge on {surface.name} yet">{surface.title}</span>
  }
}

view Tick(is_met: Bool) {
  <span class="mark" role="img" aria-label={if is_met { "Done" } else { "To do" }}>
    <Icon name={if is_met { icons.circle_check } else { icons.circle }}/>
  </span>
}
