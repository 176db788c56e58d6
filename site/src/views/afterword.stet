// What there is to do once a saga is sung: play again, pass it on, and see the names still to earn.
import browser
import ../game
import ../honors
import ../rules/saga { Name }
import ../trail

// The clipboard is behind a port so that a test can have it refuse.
pub port Copier {
  put(text: Str) within forever -> copied | refused
}

pub data BrowserCopier {}

pub BrowserCopier is Copier {
  fn put(self, text: Str) -> Copier.put {
    if await Clipboard.write(text) { :copied } else { :refused }
  }
}

pub view Verdict() {
  if honors.is_new_best(game.trip) {
    <p class="verdict new">"A new best for this morning"</p>
  } else if honors.records.best.get(game.trip.desert.morning) is some(entry) {
    crumbs = entry.crumbs.with_noun("crumb", "crumbs")
    <p class="verdict">"The best for this morning is {crumbs} and {entry.spare} s to spare."</p>
  }
}

pub view Buttons() {
  var notice = ""
  var uncopied: Text? = none

  fn share() {
    link = "{window.location.origin}{window.location.pathname}?saga={trail.of(game.trip)}"
    is_copied = await Copier.put(link) is :copied
    @notice = if is_copied { "The link is copied." } else { "This browser wouldn't copy it." }
    @uncopied = if is_copied { none } else { link }
  }

  <div class="row">
    <button class="primary" on.click={game.start_over()}>"Send out another ant"</button>
    <button on.click={await share()}>"Copy a link to this saga"</button>
  </div>
  <p role="status">{@notice}</p>
  if @uncopied is some(link) {
    <label>"Copy it from here" <input readonly value={link}/></label>
  }
}

pub view Names() {
  live count = Name.all.count(name => honors.names.has(name))

  <section class="names">
    <h2>"Names earned: {@count} of {Name.all.size}"</h2>
    <ul>
      for name in Name.all key name.name {
        <li class.earned={honors.names.has(name)}>
          <strong>
            if honors.names.has(name) { {name.title} } else { "not yet sung" }
          </strong>
          <span>{name.how}</span>
        </li>
      }
    </ul>
  </section>
}
