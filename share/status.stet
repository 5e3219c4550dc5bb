// How a size stands, and how a whole pattern does.

pub type Verdict = approved | returned

// An editor's verdict stands until the size's instructions change, and is then outdated.
pub type Standing = unreviewed | stands(Verdict) | outdated

pub type Counted = no_rows | has_mistake | adds_up

pub table Status | label: Str    | tone: Literal {
  approved       | "Approved"    | "success"
  waiting        | "To review"   | "primary"
  corrected      | "Corrected"   | "primary"
  returned       | "Returned"    | "warning"
  miscounted     | "Count fails" | "danger"
  adds_up        | "Adds up"     | "neutral"
  empty          | "No rows"     | "neutral"
}

pub table status_of(standing: Standing, counted: Counted, is_sent: Bool) -> Status {
  :stands(:approved) | _            | _     => :approved
  :stands(:returned) | _            | _     => :returned
  _                  | :no_rows     | _     => :empty
  _                  | :has_mistake | _     => :miscounted
  _                  | _            | false => :adds_up
  :outdated          | _            | _     => :corrected
  :unreviewed        | _            | _     => :waiting
}

pub fn Status.needs_editor(self) -> Bool { self is :waiting | :corrected }

pub table Stage | label: Str      | tone: Literal {
  with_editors  | "With editors"  | "primary"
  with_designer | "With designer" | "warning"
  draft         | "Draft"         | "neutral"
  ready         | "Ready"         | "success"
}

pub fn stage_of(statuses: [Status], is_sent: Bool) -> Stage {
  claim (result is :ready) == (is_sent and every status in statuses { status is :approved })

  if not is_sent { return :draft }
  if statuses.all(status => status is :approved) { return :ready }
  if statuses.any(status => status.needs_editor()) { :with_editors } else { :with_designer }
}
