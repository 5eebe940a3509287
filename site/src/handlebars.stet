// The bell, and the buttons beside it that steer.
import icons { Icon }
import ./remarks
import ./session

pub view Handlebars() {
  <div class="handlebars">
    <p role="status" class="note">{remarks.text}</p>
    // This is never seen. It measures the lie's call, so that the view can leave room beforehand.
    <span class="call-space" data-call={session.call}></span>
    <button disabled={not session.can_go_smaller} on.click={session.go_smaller()}>
      <Icon name={icons.minimize_2}/>"Smaller things"
    </button>
    <button class="bell" class.is-heard={session.would_be_heard} on.click={session.ring()}>
      <Icon name={icons.bell_ring}/>"Ring"
    </button>
    <button disabled={session.is_all_corrected} on.click={session.follow_rumor()}>
      <Icon name={icons.maximize_2}/>"Follow the rumor"
    </button>
    <button on.click={session.chase_lie()}><Icon name={icons.bike}/>"Chase the lie"</button>
  </div>
}
