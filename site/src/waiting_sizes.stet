// What an editor can do on "All sizes" about the sizes that are waiting for them.
import icons { Icon }
import widgets/toasts
import ../../share/notation
import ../../share/standings
import ../../src/sheets { Sheet }
import ./warning { all_sizes_watch }

pub view ReviewButtons(sheet: Sheet, watch: all_sizes_watch) {
  live waiting = standings.counted(sheet.sizes, sheet.reviews)

  fn approve(press: PointerEvent) {
    names = await watch.decide(@waiting, press)
    toasts.show("Approved {notation.sizes(names)}.", kind: :success)
  }

  if sheet.sizes.first_where(it => it.status.needs_editor()) is some(size) {
    <div class="row">
      if not @waiting.is_empty() {
        <button on.click={await approve(event)}>
          <Icon name={icons.check_check}/>"Approve {@waiting.size.with_noun("size", "sizes")}"
        </button>
      }
      <a class="button primary" href="/patterns/{sheet.id}/sizes/{size.id}">
        "Review size {size.name}"
      </a>
    </div>
  }
}
