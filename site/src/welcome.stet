// The first screen, for someone who isn't in a team.
import icons { Icon }

pub view WaitingForTeam() {
  <h1>"Welcome"</h1>
  <div class="empty">
    <Icon name={icons.hourglass}/>
    <p>"Ask whoever runs the register to add you to your office or department."</p>
    <p>"Your pages will appear here as soon as they have."</p>
  </div>
}

// Staff can read the register without being in a team.
pub view SetUpSteps() {
  <hgroup>
    <h1>"Running the register"</h1>
    <p>"You aren't in a team, so you have no pages or facts of your own."</p>
  </hgroup>
  <ol class="list steps">
    <li>
      <Icon name={icons.clock}/>
      <div>
        <b>"Have an admin set the time zone"</b>
        <small>"It's under Settings, and decides when a new value comes into force."</small>
      </div>
    </li>
    <li>
      <Icon name={icons.users}/>
      <div>
        <b>"Invite people"</b> <small>"They can also create accounts for themselves."</small>
      </div>
      <a class="button" href="/people">"Go to People"</a>
    </li>
    <li>
      <Icon name={icons.landmark}/>
      <div>
        <b>"Put them in offices and departments"</b>
        <small>
          "Offices then add their facts, and editors register the pages that repeat them."
        </small>
      </div>
      <a class="button primary" href="/teams">"Go to Teams"</a>
    </li>
  </ol>
}
