// What a row, or the end of a repeat, leaves in one size.
import ../../share/failures
import ../../share/tally { Cell }

pub view CountCell(cell: Cell) {
  match cell {
    :worked(takes, makes) => <span class="count">
      if makes > takes { <small class="change">"+{makes - takes} "</small> }
      if makes < takes { <small class="change">"−{takes - makes} "</small> }
      "{makes}"
    </span>
    :failed(available, fault) => <strong
      class="count failed"
      data-tip={if fault is :miscounted(needed) { "Uses {needed} of {available}" }}
    >
      {failures.in_brief(fault, available)}
    </strong>
    :skipped => <span class="count unknown" data-tip="This size doesn't work this row">"skip"</span>
    :not_reached => <span class="count unknown" data-tip="An earlier row fails">"?"</span>
  }
}
