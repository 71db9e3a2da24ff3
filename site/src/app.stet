import calls { CallError }
import icons { Icon }
import widgets/dialog
import widgets/toasts
import widgets/tooltips
import ./pressroom
import ./safekeeping
import ./views/clock { ShopClock }
import ./views/job_screen { JobScreen }
import ./views/saving { SavingAlerts }
import ./views/sidebar { Sidebar }
import ./wording { job_index }

claim before pressroom.start_over(_) { dialog.confirm returned true }
claim before safekeeping.erase_set_aside(_) { dialog.confirm returned true }

// No other code saves anything, so none can go around those confirmations or the journal's rules.
claim never uses Storage.set except [
  pressroom.record,
  pressroom.adjust,
  pressroom.correct,
  pressroom.add_job,
  pressroom.rewrite_ticket,
  pressroom.advance_clock,
  pressroom.start_over,
  pressroom.keep_first_visit,
  safekeeping.move_to_safe_area,
  safekeeping.erase_set_aside,
]

view Pressroom(job: Int? = none) at "/" {
  // This is chosen once, so that a wash-up doesn't take the operator to another job.
  var usual_job: Size =
    pressroom.shop.job_on_press() else pressroom.shop.jobs.find_where(it => it.is_open()) else 0
  live chosen = if job is some(number) { job_index(number) } else { @usual_job }

  <div class="room">
    <header class="top-bar">
      <span class="name"><Icon name={icons.crosshair}/>"Press Pass and Drying Record"</span>
      <ShopClock/>
    </header>
    <Sidebar chosen={@chosen}/>
    <main>
      <SavingAlerts/>
      if @chosen is some(index) and pressroom.shop.jobs.get(index) is some(found) {
        <JobScreen key={index} id={index} job={found}/>
      } else if pressroom.shop.jobs.is_empty() {
        <div class="empty">
          <h1>"The shop has no jobs"</h1><p>"Press New job to write the first ticket."</p>
        </div>
      } else {
        <div class="empty"><h1>"There's no such job"</h1><p>"Choose one from the list."</p></div>
      }
    </main>
    <dialog.ConfirmDialog/>
    <toasts.ToastList/>
    <tooltips.Tooltips/>
  </div>
}

view NotFound(error: CallError) at else {
  <main class="flow"><h1>{error.message}</h1><a href="/">"Back to the press"</a></main>
}
