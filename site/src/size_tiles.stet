// A tile for each size, which says how it stands and leads to its own screen.
import icons { Icon }
import ../../share/status { Status }
import ../../share/tally { Tally }
import ../../src/sheets { Sheet }
import ./shape { Shape }

// `current` is the id of the size that's open, if one is.
pub view SizeTiles(sheet: Sheet, tallies: List<Tally>, current: Int? = none) {
  live approved = sheet.sizes.count(size => size.status is :approved)

  <nav class="tiles" aria-label="Sizes">
    <a
      class="tile all"
      href="/patterns/{sheet.id}"
      aria-label="All sizes"
      aria-current={if current is none { "page" }}
    >
      <strong>"All sizes"</strong>
      <small>"{@approved} of {sheet.sizes.size} approved"</small>
    </a>
    for size in sheet.sizes {
      tally = tallies.first_where(it => it.size.id == size.id) else continue
      <a
        class="tile"
        href="/patterns/{sheet.id}/sizes/{size.id}"
        aria-label="Size {size.name}: {size.status.label}"
        aria-current={if current == size.id { "page" }}
      >
        <strong>{size.name}</strong>
        <Shape tally={tally} all_sizes={tallies}/>
        <small>{summary(tally)}</small>
        <StatusBadge status={size.status}/>
      </a>
    }
  </nav>
}

fn summary(tally: Tally) -> Text {
  if tally.failure is some(failure) { return "Fails at {failure.place.label()}" }
  "{tally.size.cast_on} → {tally.counts.last() else tally.size.cast_on} sts"
}

pub view StatusBadge(status: Status) {
  <span class="badge {status.tone}"><StatusIcon status={status}/>{status.label}</span>
}

// Each status has a shape as well as a color.
pub view StatusIcon(status: Status) {
  match status {
    :approved => <Icon name={icons.check}/>
    :waiting => <Icon name={icons.eye}/>
    :corrected => <Icon name={icons.refresh_cw}/>
    :returned => <Icon name={icons.undo_2}/>
    :miscounted => <Icon name={icons.triangle_alert}/>
    :adds_up => <Icon name={icons.equal}/>
    :empty => <Icon name={icons.circle_dashed}/>
  }
}
