// A pattern's history, with the conversation between its designer and the editors.
import avatar { Avatar }
import widgets/relative_time { RelativeTime }
import ../../share/notation { sizes }
import ../../src/events { Rewording }
import ../../src/history { Event, ShownEntry }
import ./changes { Change }

pub view HistoryPanel(id: Text) {
  var from = ""
  live page = Server.history.page(id, @from)

  <form
    class="comment"
    on.submit={
      await Server.history.comment(id, form)
      form.reset()
      @from = ""
    }
  >
    <div>
      <label>"Comment" <textarea name="text"></textarea></label>
      <small class="muted">
        "The designer can read this, and so can the editors once they have the pattern."
      </small>
    </div>
    <div><button>"Add the comment"</button></div>
  </form>
  if @page is some(page) {
    if page.entries.is_empty() {
      <p class="empty">"Decisions, corrections and comments will be listed here."</p>
    }
    <ol class="history">
      for entry in page.entries { <HistoryEntry entry={entry}/> }
    </ol>
    <div class="row">
      if not @from.is_empty() { <button on.click={@from = ""}>"Newest"</button> }
      if page.older is some(older) { <button on.click={@from = older}>"Older"</button> }
    </div>
  }
}

view HistoryEntry(entry: ShownEntry) {
  <li>
    <Avatar name={entry.author}/>
    <div>
      // The mark comes first, and outside the name's paragraph, so that no name can move it.
      <div class="byline">
        if entry.is_by_designer { <span class="badge">"Designer"</span> }
        <p class="deed"><strong>{entry.author}</strong>" {deed(entry.event)}"</p>
      </div>
      match entry.event {
        :commented(text) => <blockquote>{text}</blockquote>
        :decided(decided) if not decided.note.is_empty() => <blockquote>{decided.note}</blockquote>
        :corrected(correction) if not correction.canceled.is_empty() => <p class="warning">
          "That canceled the approval of {sizes(correction.canceled)}."
        </p>
        :changed_details(change) => <div class="stack details-change">
          <Detail label="Title" change={change.title}/>
          <Detail label="Issue" change={change.issue}/>
          <Detail label="Description" change={change.description}/>
        </div>
        else => {}
      }
    </div>
    <RelativeTime at={entry.at} is_past={true} class="muted"/>
  </li>
}

view Detail(label: Str, change: Rewording?) {
  if change is some(it) { <Change heading={label} was={it.was} now={it.now}/> }
}

fn deed(event: Event) -> Text {
  match event {
    :sent => "sent it to the editors"
    :taken_back => "took it back as a draft"
    :commented(_) => "commented"
    :changed_details(_) => "changed the details"
    :decided(decided) => "{decided.verdict.name} size {decided.size_name}"
    :corrected(correction) => {
      var deeds = List<Text>()
      if not correction.changed.is_empty() { deeds.push("changed {sizes(correction.changed)}") }
      if not correction.removed.is_empty() { deeds.push("removed {sizes(correction.removed)}") }
      deeds.join(", and ")
    }
  }
}
