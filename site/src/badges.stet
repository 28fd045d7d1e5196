// A note's level and a referral's status, as badges. A level has an icon as well as a color.
import icons { Icon }
import ../../share/advice { Level }
import ../../src/quotes { Status }
import ../../src/referrals { Ruling }

pub view LevelBadge(level: Level) {
  <span class="level level-{level.name}">
    match level {
      :decline => <Icon name={icons.ban}/>
      :refer => <Icon name={icons.flag}/>
      :act => <Icon name={icons.clipboard_check}/>
      :inform => <Icon name={icons.lightbulb}/>
    }
    {level.label}
  </span>
}

pub view StatusBadge(status: Status) {
  match status {
    :not_referred => <span class="badge warning">"Not referred"</span>
    :waiting => <span class="badge primary">"Waiting"</span>
    :approved => <span class="badge success">"Approved"</span>
    :declined => <span class="badge danger">"Declined"</span>
    :more_needed => <span class="badge warning">"More needed"</span>
    :out_of_date => <span class="badge warning">"Out of date"</span>
  }
}

// An approval is of a copy, which its quote may no longer match, so this mustn't pass for a status.
pub view RulingBadge(ruling: Ruling?) {
  <span class="badge">
    match ruling {
      none => "Not decided"
      some(:approve) => "Copy approved"
      some(:decline) => "Copy declined"
      some(:ask_for_more) => "Asked for more"
    }
  </span>
}
