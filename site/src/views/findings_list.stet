import icons { Icon }
import ../checks/finding { Finding }
import ../navigation

// Pressing a finding goes to where it's mended.
pub view FindingsList(findings: [Finding]) {
  <ul class="findings">
    for at, found in findings key at {
      <li class={found.weight.name}>
        match found.weight {
          :problem => <span role="img" aria-label="Problem"><Icon name={icons.circle_alert}/></span>
          :advice => <span role="img" aria-label="Advice"><Icon name={icons.lightbulb}/></span>
        }
        if found.step != navigation.step or (found.step == :authors and found.author is not none) {
          <button class="plain" on.click={navigation.go_to_finding(found)}>{found.message}</button>
        } else {
          <div>{found.message}</div>
        }
      </li>
    }
  </ul>
}
