// A card for each pile, with the three things that it waits for between passes.
import icons { Icon }
import locale
import ../pressroom
import ../rules/job { Job }
import ../rules/pile { Pile, pile_name }
import ../wording { countdown }
import ./entry_form { record_at_once }
import ./pile_dialogs { PileDialog, PileTopic }

pub view Piles(id: Size, job: Job) {
  <section class="piles" aria-label="Piles">
    for index, pile in job.piles key index {
      <PileCard id={id} job={job} index={index} pile={pile}/>
    }
    if job.piles.is_empty() {
      <p class="empty">"Piles appear here once paper has been issued."</p>
    }
  </section>
}

view PileCard(id: Size, job: Job, index: Size, pile: Pile) {
  var topic: PileTopic? = none
  live name = pile_name(index)
  live is_live = job.is_open() and pile.has_sheets()
  live is_in_feeder = job.feeder() == index
  live is_ready = @is_live and not @is_in_feeder and pile.is_ready(pressroom.now)

  <article class="pile panel" aria-label="Pile {@name}" tabindex="-1">
    <header>
      <Stack pile={pile}/>
      <h3>"Pile {@name}"</h3>
      <span class="badge" class.success={@is_ready} class.primary={@is_in_feeder}>
        {standing(job, index, pressroom.now)}
      </span>
      <p class="counts">
        "{pile.good().with_commas()} good · {pile.held.with_commas()} held · {pile.spoiled.with_commas()} spoiled"
      </p>
      if pile.came_from is some(source) { <p class="origin">"From pile {pile_name(source)}"</p> }
    </header>
    if @is_live {
      <ul class="gates">
        if not @is_in_feeder and not pile.is_white() {
          <TimerGate pile={pile}/>
          <RubGate pile={pile} name={@name} on.rub={record_at_once(id, :rub(index, value))}/>
        }
        if pile.held > 0 or not (@is_in_feeder or pile.is_white()) {
          <SortGate pile={pile} name={@name} on.sort={@topic = :sort}/>
        }
      </ul>
      <PileButtons job={job} index={index} pile={pile} on.choose={@topic = value}/>
    }
  </article>
  if @topic is some(topic) {
    <PileDialog id={id} job={job} index={index} pile={pile} topic={topic} on.close={@topic = none}/>
  }
}

view PileButtons(job: Job, index: Size, pile: Pile, on.choose: PileTopic) {
  live name = pile_name(index)
  live is_in_feeder = job.feeder() == index

  <footer>
    if not @is_in_feeder {
      <button
        class="small ghost"
        aria-label="Hold sheets in pile {@name}"
        on.click={on.choose(:hold)}
      >
        "Hold sheets"
      </button>
    }
    <button
      class="small ghost"
      aria-label="Write off sheets from pile {@name}"
      on.click={on.choose(:write_off)}
    >
      "Write off sheets"
    </button>
    if not @is_in_feeder and pile.is_white() {
      <button
        class="small ghost"
        aria-label="Return to stock from pile {@name}"
        on.click={on.choose(:return_to_stock)}
      >
        "Return to stock"
      </button>
    }
    if not @is_in_feeder and pile.passes_done < job.ticket.passes.size {
      <button
        class="small ghost"
        aria-label="Gripper and guide edges of pile {@name}"
        on.click={on.choose(:turn)}
      >
        <Icon name={icons.flip_horizontal_2}/>"Gripper and guide"
      </button>
    }
  </footer>
}

fn standing(job: Job, index: Size, now: Moment) -> Text {
  pile = job.piles[index]
  if pile.is_returned { return "Returned to stock" }
  if not pile.has_sheets() { return "Used up" }
  if not job.is_open() { return "Closed" }
  if job.feeder() == index { return "In the feeder" }
  if pile.is_white() and pile.held > 0 { return "Waiting to be sorted" }
  if not pile.is_ready(now) {
    return "{if pile.is_drying(now) { "Drying" } else { "Waiting" }} after pass {pile.passes_done}"
  }

  if pile.passes_done == job.ticket.passes.size { return "Ready for finishing" }
  "Ready for pass {pile.passes_done + 1}"
}

view Gate(name: Str, is_met: Bool, state: Str, children: view()) {
  <li class.met={is_met}>
    <span class="mark">
      <Icon name={if is_met { icons.circle_check } else { icons.circle_dashed }}/>
    </span>
    <span class="gate"><b>{name}</b>" {state}"</span>
    children()
  </li>
}

view TimerGate(pile: Pile) {
  end = pile.dry_at else return
  start = pile.timer_started_at else return

  if pile.is_drying(pressroom.now) {
    <Gate name="Timer" is_met={false} state="{countdown(end - pressroom.now)} left">
      <progress
        aria-label="Drying"
        max={(end - start).seconds()}
        value={(pressroom.now - start).seconds()}
      ></progress>
    </Gate>
  } else {
    <Gate name="Timer" is_met={true} state="ended {locale.moment_time(end)}"/>
  }
}

view RubGate(pile: Pile, name: Str, on.rub: Bool) {
  if pile.is_rub_due(pressroom.now) {
    <Gate name="Rub check" is_met={false} state="due">
      <button class="small" aria-label="Clean rub on pile {name}" on.click={on.rub(true)}>
        "Clean"
      </button>
      <button class="small" aria-label="Smeared rub on pile {name}" on.click={on.rub(false)}>
        "Smeared"
      </button>
    </Gate>
  } else {
    state = match pile.rub {
      :passed => "passed"
      :smeared => "smeared, so try again later"
      :untried => "when the timer ends"
    }
    <Gate name="Rub check" is_met={pile.rub == :passed} state={state}/>
  }
}

view SortGate(pile: Pile, name: Str, on.sort) {
  if pile.held > 0 {
    <Gate name="Held" is_met={false} state="{pile.held.with_commas()} to sort">
      <button class="small" aria-label="Sort held sheets in pile {name}" on.click={on.sort()}>
        "Sort"
      </button>
    </Gate>
  } else {
    <Gate
      name="Held"
      is_met={true}
      state={if pile.unchecked > 0 { "none so far" } else { "none" }}
    />
  }
}

// The pile on its skid, from the side. It sinks below the dashed outline as sheets are spoiled.
view Stack(pile: Pile) {
  sheet_height = if pile.issued == 0 { 0.0 } else { 34.0 / F64(pile.issued) }
  good = sheet_height * F64(pile.good())
  held = sheet_height * F64(pile.held)

  <svg viewBox="0 0 44 42" aria-hidden="true">
    <rect class="as-issued" x="4" y="2" width="36" height="34"/>
    <rect class="good" x="4" y={36.0 - good} width="36" height={good}/>
    for line in 1..11 if F64(line * 3) < good {
      <line x1="4" x2="40" y1={36 - line * 3} y2={36 - line * 3}/>
    }
    <rect class="held" x="4" y={36.0 - good - held} width="39" height={held}/>
    <path class="skid" d="M1 36h42v6h-6v-3h-12v3h-6v-3h-12v3h-6z"/>
  </svg>
}
