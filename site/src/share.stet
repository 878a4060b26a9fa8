// A link to the road that was just walked, with the same villagers, errands and signs.
import browser
import ./challenge
import ./route { Route }

type Copying = not_yet | copied | refused(link: Text)

pub view Share(route: Route, to_beat: Int?) {
  var copying = Copying.not_yet

  fn copy_link() {
    link = "{window.location.origin}{window.location.pathname}{challenge.query(route, to_beat)}"
    @copying = if await Clipboard.write(link) { :copied } else { :refused(link) }
  }

  <div class="share">
    <button on.click={await copy_link()}>"Challenge a friend to this road"</button>
    <p role="status">
      match @copying {
        :not_yet => {}
        :copied => "The link is copied. They’ll get the very same errands."
        :refused(link) => "This browser wouldn’t copy it. Send them {link}"
      }
    </p>
  </div>
}
