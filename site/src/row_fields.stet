// The fields that build one row: a line for each stitch, and a column for each size.
import editing { Draft }
import icons { Icon }
import extra/sortable { Sortable }
import ../../share/design { GarmentSize, Part, Row, Step }
import ../../share/instructions { Count }
import ../../share/notation
import ../../share/stitches { Stitch }
import ../../share/working { Attempt }
import ./count_fields { CountFields, OptionalCountFields, StatedFields }
import ./layout { Field }
import ./row_totals { Totals, left_by }

// `available` is what each size has on the needle before this row, where that's known.
// `later_failures` says which time through its repeat it fails in each size, if that isn't the
// first.
pub view RowFields(
  edit row: Draft<Row>,
  sizes: List<GarmentSize>,
  available: List<Int?>,
  later_failures: List<Int?>,
) {
  live ids = @row.parts.map(part => part.id.value() else 0)

  fn add_part(steps: List<Step>, times: List<Count>? = none, until: List<Count>? = none) {
    @row.parts.add().set(Part { id: Random.below(1 << 40), steps, times, until })
  }

  <div class="builder">
    <div class="line heading">
      <span class="lead">"Worked in size"</span>
      for position, size in sizes {
        <label class="slot">
          <span>{size.name}</span>
          <input
            type="checkbox"
            aria-label="Worked in {size.name}"
            checked={edit @row.is_worked[position]}
          />
        </label>
      }
    </div>
    <Sortable
      items={@ids}
      id={id => id}
      name={id => "instruction {(@ids.find(id) else 0) + 1}"}
      label="Instructions"
      by_handle_only
      on.move={
        moved = @row.parts.remove(value.from.index)
        @row.parts.insert(value.to.index, moved)
      }
    >
      view row(id) {
        i = @ids.find(id) else return
        <PartFields
          part={edit @row.parts[i]}
          number={i + 1}
          sizes={sizes}
          on.remove={@row.parts.retain(part => part.id.value() != id)}
        />
      }
    </Sortable>
    <div class="row adders">
      <Adder on.click={add_part([Step { stitch: :k, counts: unused(@row.value(), available) }])}>
        "Plain stitches"
      </Adder>
      <Adder on.click={add_part([in_every_size(:m1, 1, sizes)])}>"Increase"</Adder>
      <Adder on.click={add_part([in_every_size(:k2tog, 1, sizes)])}>"Decrease"</Adder>
      <Adder
        on.click={
          rib: List<Step> = [in_every_size(:k, 2, sizes), in_every_size(:p, 2, sizes)]
          add_part(rib, times: List.filled(sizes.size, 2))
        }
      >
        "Repeat"
      </Adder>
      <Adder on.click={add_part([in_every_size(:k, 1, sizes)], until: List.filled(sizes.size, 0))}>
        "To end"
      </Adder>
    </div>
    <Totals row={@row.value()} available={available} later_failures={later_failures}/>
    <StatedFields
      stated={edit @row.stated}
      sizes={sizes}
      counted={left_by(@row.value(), available)}
    />
  </div>
  if @row.value() is some(built) { <p class="notation preview">{notation.row_text(built)}</p> }
  <Field label="Note for the knitter" value={edit @row.note}/>
}

fn in_every_size(stitch: Stitch, count: Count, sizes: [GarmentSize]) -> Step {
  Step { stitch, counts: List.filled(sizes.size, count) }
}

// A suggestion for plain stitches that finish the row in each size, or 0 where none would.
pub fn unused(row: Row?, available: [Int?]) -> List<Count> {
  List.filled_by(available.size, position => {
    count = available[position] else return 0
    Count.of(count - (attempt_at(row, available, position)?.takes else 0)) else 0
  })
}

fn attempt_at(row: Row?, available: [Int?], position: Size) -> Attempt? {
  working.attempt_if_known(try row?.line_at(position), available[position])
}

view Adder(children: view(), ...button) {
  <button type="button" class="small" ...><Icon name={icons.plus}/>children()</button>
}

view PartFields(edit part: Draft<Part>, number: Int, sizes: List<GarmentSize>, on.remove) {
  live is_open = @part.until.is_on()
  live is_repeat = @part.times.is_on() or @is_open

  // So k16 becomes "k to end", and a repeat keeps its stitches.
  fn open() {
    if not @is_repeat { @part.steps[0].counts.set(List.filled(sizes.size, 1)) }
    @part.times.switch(false)
    @part.until.set(List.filled(sizes.size, 0))
  }

  fn close() {
    @part.until.switch(false)
    if @part.steps.size > 1 { @part.times.set(List.filled(sizes.size, 2)) }
  }

  <div class="part" class.repeat={@is_repeat}>
    for i, _ in @part.steps key i {
      name: Text = if @is_repeat { "{number}.{i + 1}" } else { "{number}" }
      <div class="line">
        <div class="lead">
          <select aria-label="Stitch {name}" value={edit @part.steps[i].stitch}>
            for stitch in Stitch.all {
              <option value={stitch.name}>"{stitch.name} · {stitch.meaning}"</option>
            }
          </select>
        </div>
        <CountFields counts={edit @part.steps[i].counts} name="stitch {name}" sizes={sizes}/>
        <Remover
          aria-label="Remove stitch {name}"
          on.click={if @part.steps.size == 1 { on.remove() } else { _ = @part.steps.remove(i) }}
        />
        if i == 0 {
          <button
            type="button"
            class="ghost icon"
            aria-label="Work instruction {number} to end"
            aria-pressed={if @is_open { "true" } else { "false" }}
            data-tip="Work to the end, or to the last few stitches"
            on.click={if @is_open { close() } else { open() }}
          >
            <Icon name={icons.arrow_right_to_line}/>
          </button>
        }
      </div>
    }
    if @is_repeat {
      <div class="line">
        <div class="lead row">
          <Adder
            aria-label="Add a stitch to repeat {number}"
            on.click={@part.steps.add().set(in_every_size(:k, 1, sizes))}
          >
            "Stitch"
          </Adder>
          <strong class="end">
            if @is_open { "To last" } else { "Times" }
          </strong>
        </div>
        if @is_open {
          <OptionalCountFields counts={edit @part.until} name="left after {number}" sizes={sizes}/>
        } else {
          <OptionalCountFields counts={edit @part.times} name="repeat {number}" sizes={sizes}/>
        }
        <Remover aria-label="Remove repeat {number}" on.click={on.remove()}/>
      </div>
    }
    if @is_open {
      <small class="muted">"It's worked until that many stitches are left. 0 is to the end."</small>
    }
  </div>
}

view Remover(...button) {
  <button type="button" class="ghost icon" ...><Icon name={icons.x}/></button>
}
