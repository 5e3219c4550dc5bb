// How a size stands, and how a whole pattern does.

pub type Verdict = approved | returned

// An editor's verdict stands until the size's instructions change, and is then outdated.
pub type Standing = unreviewed | stands(Verdict) | outdated

pub type Counted = no_rows | has_mistake | adds_up

pub table Status | label: Str    | tone: Literal {
  approved       | "Approved"    | "success"
  waiting        | "To review"   | "primary"
  corrected      | "Corrected"   | "primary"
  returned       | "Returned"    | "warning"
  miscounted     | "Count fails" | "danger"
  adds_up        | "Adds up"     | "neutral"
  empty          | "No rows"     | "neutral"
}

pub table of_decided(verdict: Verdict) -> Status {
  :approved => :approved
  :returned => :returned
}

// For a size on which no verdict stands. `is_corrected` says that one did.
pub table of_undecided(counted: Counted, is_sent: Bool, is_corrected: Bool) -> Status {
  :no_rows     | _     | _     => :empty
  :has_mistake | _     | _     => :miscounted
  :adds_up     | false | _     => :adds_up
  :adds_up     | true  | true  => :corrected
  :adds_up     | true  | false => :waiting
}

pub fn Status.needs_editor(self) -> Bool { self is :waiting | :corrected }

pub table Stage | label: Str      | tone: Literal {
  with_editors  | "With editors"  | "primary"
  with_designer | "With designer" | "warning"
  draft         | "Draft"         | "neutral"
  ready         | "Ready"         | "success"
}

pub fn stage_of(statuses: [Status], is_sent: Bool) -> Stage {
  claim (result is :ready) == (is_sent and every status in statuses { status is :approved })

  if not is_sent { return :draft }
  if statuses.all(status => status is :approved) { return :ready }
  if statuses.any(status => status.needs_editor()) { :with_editors } else { :with_designer }
}
