// The challenges, and a toast when one is met.
import widgets/toasts
import ../game
import ../game/looking_back
import ../rules/challenges { Challenge }

live progress = Challenge.all.map(it => it.progress(game.cliff, game.colony.book, game.residents))
live met = Challenge.all.filter(it => @progress[Int(it)] >= it.goal)

// Those that were met when the page opened, or have been cheered since. Only a new colony forgets
// them, so mending a spoiled ledge doesn't bring a second toast.
var cheered = Set.of(@met)

task cheer {
  run while not looking_back.is_active
  restart on @met, game.colony.year

  if game.colony.year == 0 { @cheered.clear() }
  for challenge in @met {
    if @cheered.has(challenge) { continue }
    @cheered.add(challenge)
    toasts.show("{challenge.title}: {challenge.goal} {challenge.counted}!", kind: :success)
  }
}

pub view ChallengeList() {
  <ul class="challenges">
    for challenge in Challenge.all {
      reached = min(@progress[Int(challenge)], challenge.goal)
      <li class.met={reached == challenge.goal}>
        <h4>{challenge.title}</h4>
        <small>"{reached} of {challenge.goal} {challenge.counted}"</small>
        <progress aria-label={challenge.title} max={challenge.goal} value={reached}></progress>
      </li>
    }
  </ul>
}
