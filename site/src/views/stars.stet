// The stars that a hearing earned, and the best so far.
import icons { Icon }
import ../rules/disputes { Dispute }
import ../rules/hearing { Hearing }
import ../rules/honors { Honor, honor_label }

pub view Honors(hearing: Hearing) {
  <ul class="honors">
    for honor in Honor.all {
      is_earned = honor.is_earned(hearing.dispute, hearing.transcript)

      <li class.earned={is_earned}>
        <span role="img" aria-label={if is_earned { "Earned" } else { "Missed" }}>
          <Icon name={icons.star}/>
        </span>
        {honor_label(hearing.dispute, honor)}
      </li>
    }
  </ul>
}

// What each star is for. An empty star here would look like one that had been lost.
pub view HonorsOnOffer(dispute: Dispute) {
  <ul class="honors" aria-label="Stars">
    for honor in Honor.all { <li>{honor_label(dispute, honor)}</li> }
  </ul>
}

pub view Stars(count: Int) {
  <span class="stars" role="img" aria-label="{count} of {Honor.all.size} stars">
    for star in 0..Honor.all.size {
      <span class.earned={star < count}><Icon name={icons.star}/></span>
    }
  </span>
}
