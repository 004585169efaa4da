import icons { Icon }
import ../rules/mixture { Mixture }
import ../words

pub view NothingToProject(mixture: Mixture, on.reset) {
  <div class="empty" id="nothing">
    <Icon name={icons.fish_off}/>
    if mixture.trips == 0 {
      <h2>"Nobody has fished this way"</h2>
      <p>"No trip matches all that you've picked, so there's no catch to run forward."</p>
    } else {
      <h2>"The nets came up empty"</h2>
      <p>
        "The boats spent {words.count(mixture.days, "day")} at sea this way, and landed nothing. "
        "No allowance would run out, and all that remains would go uncaught."
      </p>
    }
    <button on.click={on.reset()}>"Go back to the whole fleet"</button>
  </div>
}
