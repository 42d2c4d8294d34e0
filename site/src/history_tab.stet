// What has happened to a language, newest first.
import avatar { Avatar }
import locale
import widgets/relative_time { RelativeTime }
import ../../share/board { LanguageId }
import ../../src/history { Happening }

pub view HistoryTab(language_id: LanguageId) {
  var cursor = ""
  live loaded = Server.history.page(language_id, @cursor)

  page = @loaded else return

  <div class="stack">
    if page.entries.is_empty() { <p class="empty">"Nothing has happened yet."</p> }
    <ul class="list history">
      for entry in page.entries {
        <li>
          <Avatar name={entry.who}/>
          <div>
            <p><b>{entry.who}</b>" {describe(entry.what)}"</p>
            <small><RelativeTime at={entry.at} is_past={true}/></small>
          </div>
        </li>
      }
    </ul>
    <div class="row">
      if not @cursor.is_empty() { <button on.click={@cursor = ""}>"Newest"</button> }
      if page.next is some(next) { <button on.click={@cursor = next}>"Older"</button> }
    </div>
  </div>
}

fn describe(what: Happening) -> Text {
  match what {
    :marked_ready(screens) => "marked {locale.list(screens)} ready"
    :marked_not_ready(screens) => "marked {locale.list(screens)} not ready"
    :chose_fallback(language) => "made {language} the fallback"
    :appointed(person) => "appointed {person} as a lead"
    :released(person) => "removed {person} as a lead"
    :renamed(from, to) => "renamed {from} to {to}"
    :prepared(screen) => "marked the new wording of {screen} ready"
    :unprepared(screen) => "marked the new wording of {screen} not ready"
    :called_off(screen) => "called off the new wording of {screen}"
    :shipped(ready, out_of_date) => {
      outcomes = [outcome(ready, "now ready"), outcome(out_of_date, "out of date")]
      "shipped new wording. {outcomes.filter_map(it => it).join(". ")}"
    }
  }
}

fn outcome(screens: [Text], standing: Str) -> Text? {
  if screens.is_empty() { return none }
  "{locale.list(screens)} {if screens.size == 1 { "is" } else { "are" }} {standing}"
}
