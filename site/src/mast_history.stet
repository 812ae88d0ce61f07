// What has happened on a mast, newest first.
import widgets/relative_time { RelativeTime }
import ../../share/direction { isolated }
import ../../src/history

pub view MastHistory(mast_id: Text) {
  var cursor = ""
  live loaded = Server.history.of_mast(mast_id, @cursor)

  <section class="history">
    <h2>"History"</h2>
    if @loaded is some(page) {
      if page.entries.is_empty() { <p class="muted">"Nothing has happened here yet."</p> }
      <ul class="list">
        for entry in page.entries {
          <li>
            <p><strong>{isolated(entry.person)}</strong> " {entry.deed}"</p>
            <RelativeTime class="muted" at={entry.at} is_past={true}/>
          </li>
        }
      </ul>
      <div class="row">
        if not @cursor.is_empty() { <button on.click={@cursor = ""}>"Newest"</button> }
        if page.next is some(next) {
          <button class="end" on.click={@cursor = next}>"Older"</button>
        }
      </div>
    }
  </section>
}
