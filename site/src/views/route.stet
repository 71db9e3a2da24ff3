// A job's passes in order, each with the sheet as it will come off.
import ../rules/job { Job }
import ./artwork { Artwork }

pub view Route(job: Job) {
  live piles = job.piles.filter(pile => pile.has_sheets())

  <ol class="route" aria-label="Passes">
    for index, pass in job.ticket.passes key index {
      printed = @piles.count(pile => pile.passes_done > index)
      is_on_press = job.run?.pass == index
      <li
        class.on-press={is_on_press}
        class.to-come={printed == 0 and not is_on_press}
        data-tip={pass.label()}
      >
        <svg viewBox="0 0 100 70" role="img" aria-label={pass.label()}>
          <Artwork ticket={job.ticket} side={pass.side} passes_done={index + 1}/>
        </svg>
        <b>"{index + 1} {pass.side.name}"</b>
        <small>{progress(printed, @piles.size, is_on_press)}</small>
      </li>
    }
  </ol>
}

fn progress(printed: Int, piles: Int, is_on_press: Bool) -> Text {
  if is_on_press { return "on press" }
  if printed == 0 { return "to come" }
  if printed == piles { "printed" } else { "{printed} of {piles} piles" }
}
