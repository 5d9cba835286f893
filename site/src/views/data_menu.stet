// Staff lists, backups, and replacing the whole directory.
import browser
import icons { Icon }
import json
import router
import uploads
import widgets/dialog
import widgets/menus { Popover }
import widgets/toasts
import ../editing/refusals { explain }
import ../lists/download { staff_list }
import ../reports/dates
import ../rules/directory { Directory }
import ../sample
import ../state/calendar
import ../state/forms
import ../state/store

pub view DataMenu() {
  <Popover
    class="icon ghost"
    aria-label="Your data"
    data-tip="Your data"
    popup_label="Staff lists and backups"
  >
    view label() { <Icon name={icons.database}/> }
    <div class="stack data-menu">
      <p class="muted">"The directory is kept only in this browser."</p>
      <button on.click={download_list()}>
        <Icon name={icons.file_down}/>"Download this day's staff list"
      </button>
      <button on.click={begin_import()}><Icon name={icons.file_up}/>"Bring in a staff list"</button>
      <button on.click={download_backup()}><Icon name={icons.download}/>"Download a backup"</button>
      if store.unread_text is not none {
        <button on.click={download_unread()}>
          <Icon name={icons.download}/>"Download the unreadable data"
        </button>
      }
      <uploads.FileButton
        accept=".json"
        multiple={false}
        on.files={for file in value { restore(file) }}
      >
        <Icon name={icons.upload}/>"Restore a backup"
      </uploads.FileButton>
      <button on.click={replace_all(sample.company(calendar.today), "the sample company")}>
        <Icon name={icons.sparkles}/>"Load the sample company"
      </button>
      <button on.click={replace_all(Directory(), "an empty directory")}>
        <Icon name={icons.eraser}/>"Clear everything"
      </button>
    </div>
  </Popover>
}

// Says so while what's showing isn't the person's own data.
pub view SampleNotice() {
  if not store.is_sample { return }
  <p class="sample-notice" class.danger={store.is_unreadable}>
    if store.is_unreadable {
      "What this browser had saved can't be read. "
      <button class="link" on.click={download_unread()}>"Download the unreadable data"</button>
      ". "
    }
    "This is a sample company. Drag the timeline, or change anything. "
    <button class="link" on.click={replace_all(Directory(), "an empty directory")}>
      "Start your own"
    </button>
  </p>
}

fn download_list() {
  menus.close_popover()
  name = "staff-{dates.date_of(calendar.day)}.csv"
  Files.download(File([staff_list(store.staff, calendar.day)], name))
}

fn begin_import() {
  menus.close_popover()
  forms.begin_import()
}

fn download_backup() {
  menus.close_popover()
  Files.download(File([json.encode(store.staff)], "staff-{dates.date_of(calendar.today)}.json"))
}

fn download_unread() {
  menus.close_popover()
  text = store.unread_text else return
  Files.download(File([text], "staff-unreadable-{dates.date_of(calendar.today)}.txt"))
}

action restore(file: File) {
  queue if running

  text = await Files.read_text(file) else ""
  match json.try_decode<Directory>(text) {
    some(staff) => replace_all(staff, "the backup")
    none =>
      toasts.show("That file isn't a backup, or it breaks the directory's rules.", kind: :error)
  }
}

action replace_all(staff: Directory, what: Text) {
  skip if running

  menus.close_popover()
  question = "Replace everything with {what}?"
  detail = "You can undo this until you reload or close the page."
  if not store.is_sample
      and not await dialog.confirm(
        question,
        detail: detail,
        accept: "Replace",
        is_destructive: true,
      ) {
    return
  }

  store.replace_with(staff) catch refusal {
    return toasts.show(explain(refusal, store.ledger), kind: :error)
  }

  calendar.go_to(calendar.today)
  router.replace("?view=chart")
}
