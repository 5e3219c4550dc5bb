// Fields for a number in each size, which the forms for a row and for a repeat are built from.
import editing { Draft }
import icons { Icon }
import ../../share/design { GarmentSize }
import ../../share/instructions { Count }

pub view CountFields(edit counts: Draft<List<Count>>, name: Str, sizes: List<GarmentSize>) {
  for position, size in sizes {
    // allow(old-index): the form starts again if the sizes move.
    <CountField count={edit @counts[position]} label="Size {size.name}, {name}"/>
  }
  <Spreader name={name} counts={@counts.map(it => it.value())} on.spread={@counts.set(value)}/>
}

// Only draw this while the numbers are switched on. It can't pass them to `CountFields`, since a
// view edits a draft of exactly one type.
pub view OptionalCountFields(
  edit counts: Draft<List<Count>?>,
  name: Str,
  sizes: List<GarmentSize>,
) {
  for position, size in sizes {
    // allow(old-index): the form starts again if the sizes move.
    <CountField count={edit @counts[position]} label="Size {size.name}, {name}"/>
  }
  <Spreader name={name} counts={@counts.map(it => it.value())} on.spread={@counts.set(value)}/>
}

// A stated count starts as `counted`, which is what the app makes it, or 0 where that's unknown.
pub view StatedFields(
  edit stated: Draft<List<Count>?>,
  sizes: List<GarmentSize>,
  counted: List<Int?>,
) {
  <div class="line">
    <label class="lead">
      <input
        type="checkbox"
        checked={edit @stated}
        on.change={
          if checked {
            @stated.set(counted.map(count => Count.of(count else 0) else 0))
          }
        }
      />
      "State the count"
    </label>
    if @stated.is_on() {
      <OptionalCountFields counts={edit @stated} name="stated count" sizes={sizes}/>
    }
  </div>
}

view CountField(edit count: Draft<Count>, label: Str) {
  <div class="slot">
    <input aria-label={label} inputmode="numeric" value={edit @count} required/>
  </div>
}

view Spreader(name: Str, counts: List<Count?>, on.spread: List<Count>) {
  <button
    type="button"
    class="ghost icon"
    aria-label="Same in every size for {name}"
    data-tip="Use the first number in every size"
    on.click={if counts[0] is some(first) { on.spread(List.filled(counts.size, first)) }}
  >
    <Icon name={icons.equal}/>
  </button>
}
