// Lists the challenges: those that take single tosses, and then those that take a handful.
import icons { Icon }
import ./aiming
import ./counting
import ./game
import ./handful_challenges { HandfulChallenge, edges_wanted }
import ./launch { Surface }
import ./saving
import ./toss_challenges { TossChallenge, winning_launch }

pub view Challenges() {
  <ol class="challenges" aria-label="Challenges">
    for challenge in TossChallenge.all { <TossCard challenge={challenge}/> }
  </ol>
  <ol class="challenges handful-challenges" aria-label="Challenges for a handful">
    for challenge in HandfulChallenge.all { <HandfulCard challenge={challenge}/> }
  </ol>
}

view TossCard(challenge: TossChallenge) {
  live is_met = challenge.is_met(saving.journal)
  live progress: Text? = if @is_met { none } else { challenge.progress(saving.journal) }

  <Card
    class.final={challenge == :edge}
    title={challenge.title}
    hint={challenge.hint(saving.journal)}
    is_met={@is_met}
    progress={@progress}
  >
    if challenge == :edge {
      for surface in Surface.all { <Medal surface={surface}/> }
    }
  </Card>
}

view HandfulCard(challenge: HandfulChallenge) {
  live is_met = counting.counted.is_met(challenge, saving.handfuls)
  live progress: Text? = if @is_met {
    none
  } else if saving.handfuls.any(handful => counting.counted.awaits(challenge, handful)) {
    "Counting…"
  } else if challenge == :safe_edge {
    "{counting.counted.most_edges(saving.handfuls)}/{edges_wanted}"
  } else {
    none
  }

  <Card title={challenge.title} hint={challenge.hint} is_met={@is_met} progress={@progress}/>
}

view Card(title: Str, hint: Str, is_met: Bool, progress: Text?, children: view(), ...li) {
  <li class.met={is_met} ...>
    <span class="mark" role="img" aria-label={if is_met { "Done" } else { "To do" }}>
      <Icon name={if is_met { icons.circle_check } else { icons.circle }}/>
    </span>
    <div>
      <strong>{title}</strong>
      if progress is some(text) { <span class="badge">{text}</span> }
      <small>{hint}</small>
    </div>
    children()
  </li>
}

view Medal(surface: Surface) {
  if winning_launch(saving.journal, surface) is some(launch) {
    <button
      class="plain medal won"
      aria-label="Set up your edge on {surface.name}"
      data-tip="Set it up again: {launch.describe()}"
      on.click={
        game.choose_surface(surface)
        aiming.aim_exactly(launch)
      }
    >
      {surface.title}
    </button>
  } else {
    <span class="medal" role="img" aria-label="No edge on {surface.name} yet">{surface.title}</span>
  }
}
