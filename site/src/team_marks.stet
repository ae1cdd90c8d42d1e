// What's shown beside a team, or a person, that mail wouldn't reach.
import ../../src/people { Person }

pub view NobodyToTell() { <span class="badge warning nobody">"Nobody to tell"</span> }

pub view AccountBadges(person: Person) {
  if person.is_invited { <span class="badge">"Invited"</span> }
  if person.is_disabled { <span class="badge danger">"Disabled"</span> }
}
