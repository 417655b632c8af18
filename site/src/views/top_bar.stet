import icons { Icon }
import widgets/dialog
import ../work

pub view TopBar() {
  <header>
    <span class="name">
      <img src="/icon.svg" alt="" width="28" height="28"/><span>"Mixed Date Untangler"</span>
    </span>
    if work.is_open {
      <div class="tools">
        <button on.click={start_over()}><Icon name={icons.file_plus}/>"New sheet"</button>
      </div>
    }
  </header>
}

action start_over() {
  skip if running

  detail = "What you've said about it, and any answers that you've given, will be forgotten."
  if await dialog.confirm("Put this sheet away?", detail: detail, accept: "Put it away") {
    work.close()
  }
}
