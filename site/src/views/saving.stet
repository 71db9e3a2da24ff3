// Warnings about what the browser has saved.
import browser
import router
import widgets/dialog
import ../pressroom

pub view SavingAlerts() {
  task guard_unsaved {
    run while pressroom.is_unsaved

    await router.ask_before_leaving("Keep this tab open, since some changes aren't saved. Go on?")
  }

  if pressroom.is_unsaved {
    <p class="alert danger">
      "The latest changes aren't saved, since this browser's storage is full or turned off. Print the records that you need before you close this tab."
    </p>
  }
  if pressroom.is_unreadable or pressroom.has_set_aside {
    <div class="alert danger" role="alert">
      if pressroom.is_unreadable {
        <p>"The saved record couldn't be read, so these are the sample jobs."</p>
      } else {
        <p>"A saved record couldn't be used, and has been set aside."</p>
      }
      <button class="small" on.click={download_unused()}>"Download"</button>
      if not pressroom.is_unreadable {
        <button class="small" on.click={ask_to_discard()}>"Discard"</button>
      }
    </div>
  }
}

fn download_unused() {
  for text in pressroom.unused_records() { Files.download(File([text], "press-record.json")) }
}

action ask_to_discard() {
  skip if running

  detail = "This erases it from this browser. The jobs that you see are kept."
  if await dialog.confirm(
    "Discard what was set aside?",
    detail,
    accept: "Erase it",
    is_destructive: true,
  ) {
    pressroom.discard_set_aside()
  }
}
