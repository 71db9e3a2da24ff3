// The docket's steps before printing starts.
import ../pressroom
import ../rules/ink { Places, Units }
import ../rules/job { Job }
import ../rules/lay { handling_for }
import ../rules/pile { pile_name }
import ../rules/readings { on_target }
import ../rules/ticket { Pass }
import ./entry_form { EntryForm }
import ./turning { TurningDialog }

const when_to_zero = "Zero the counter after the make-ready, before you print."

pub view PlatesStep(id: Size, pass: Pass) {
  live places = pressroom.shop.units.places_for(pass.ink, pass.second_ink)

  <ul class="plates">
    for line in plate_instructions(pressroom.shop.units, @places) { <li>{line}</li> }
    <li>"Check the plates against the signed proof of the {pass.side.name}."</li>
  </ul>
  <EntryForm id={id} template={:hang_plates_in(@places)} button="The plates are hung"/>
}

fn plate_instructions(units: Units, places: Places) -> List<Text> {
  var lines = List<Text>()
  for unit, wanted in places.both() {
    work = match (units.both()[unit], wanted) {
      (none, none) => "not used."
      (some(_), none) => "not used. Keep it off impression."
      (none, some(ink)) => "ink up with {ink.label}, and hang its plate."
      (some(loaded), some(ink)) if loaded == ink => "{ink.label} is already in. Hang its plate."
      (some(loaded), some(ink)) =>
        "wash out {loaded.label}, ink up with {ink.label}, and hang its plate."
    }

    lines.push("Unit {unit + 1}: {work}")
  }

  lines
}

// The piles that are waiting for this pass, each with a button or the reason that it has none.
pub view PileChoice(id: Size, job: Job, pass: Size) {
  var chosen: Size? = none

  <div class="row pile-choice">
    for index, pile in job.piles if pile.awaits(pass) key index {
      if pile.obstacle(pressroom.now) is some(obstacle) {
        <p class="muted">"Pile {pile_name(index)} has to wait. {obstacle.message}"</p>
      } else {
        handling = handling_for(job.ticket, pass, pile.is_turned)
        verb = if handling.turn is none { "Load" } else { "Turn and load" }
        <button class="primary" on.click={@chosen = index}>"{verb} pile {pile_name(index)}"</button>
      }
    }
    if not job.passes_awaited().has(pass) and job.unchecked() == 0 {
      <p>"No sheets are left for this pass. Issue more paper, or wash up."</p>
    }
  </div>
  if @chosen is some(pile) and pile < job.piles.size {
    <TurningDialog id={id} job={job} pile={pile} on.close={@chosen = none}/>
  }
}

pub view RegisterStep(id: Size) {
  <p>"Run a few sheets, and measure the mark that's furthest out. The sheets used are spoiled."</p>
  <p>{when_to_zero}</p>
  <EntryForm id={id} template={:check_register(0, 0)} button="Record the register"/>
}

pub view ColorStep(id: Size, pass: Pass) {
  <p>"Read each solid on the color bar. Printing starts once they're all within tolerance."</p>
  <p>{when_to_zero}</p>
  <EntryForm id={id} template={:read_inks(on_target(pass.inks()), 0)} button="Record the readings"/>
}
