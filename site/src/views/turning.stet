// The diagram that the operator sees before a pile is turned and loaded.
import widgets/dialog
import ../pressroom
import ../rules/job { Job }
import ../rules/lay { Handling, Lay, handling_for }
import ../rules/pile { pile_name }
import ../rules/ticket { Ticket }
import ./artwork { Artwork }
import ./entry_form { EntryForm }
import ./previews { PutBackWarning }

pub view TurningDialog(id: Size, job: Job, pile: Size, on.close) {
  // This stays as it was when the dialog opened, even if another tab prints the pile.
  var pass = job.piles[pile].passes_done
  live name = pile_name(pile)
  live is_turned = job.piles[pile].is_turned or job.piles[pile].passes_done > @pass
  live handling = handling_for(job.ticket, @pass, @is_turned)
  live can_load = job.can_load(pile, pressroom.now)
  live title = "Pile {@name}, before pass {@pass + 1}"

  <dialog.Dialog class="roomy" aria-label={@title} on.close={on.close()}>
    <h2>{@title}</h2>
    // Only a load records a turn, so a pile that was turned sooner would be turned again.
    if @handling.turn is not none and not @can_load {
      <p class="alert warning">"Don't turn the pile until you load it."</p>
    }
    <div class="diagram" class.single={@is_turned}>
      if not @is_turned {
        <Plan
          caption={if @pass == 0 { "As it was issued" } else { "As it was last fed" }}
          ticket={job.ticket}
          pass={@pass}
          lay={@handling.before}
        />
        <Movement handling={@handling}/>
      }
      <Plan
        caption={if @is_turned { "As it lies and goes in" } else { "As it goes in now" }}
        ticket={job.ticket}
        pass={@pass}
        lay={@handling.after}
      />
    </div>
    <ol class="instructions">
      for line in instructions(@handling, @is_turned) { <li>{line}</li> }
    </ol>
    if @can_load {
      <EntryForm
        id={id}
        template={:load(pile)}
        button={if @handling.turn is none { "It's loaded" } else { "It's turned and loaded" }}
        on.recorded={on.close()}
      >
        view preview(_) { <PutBackWarning job={job} operation={:load(pile)}/> }
        <button type="button" on.click={on.close()}>"Not yet"</button>
      </EntryForm>
    } else {
      if job.piles[pile].obstacle(pressroom.now) is some(obstacle) {
        <p class="alert warning">"Leave it where it is for now. {obstacle.message}"</p>
      }
      <footer><button on.click={on.close()}>"Close"</button></footer>
    }
  </dialog.Dialog>
}

fn instructions(handling: Handling, is_turned: Bool) -> List<Text> {
  (face, guide) = (handling.after.face_up.name, handling.after.guide_edge.name)
  match handling.turn {
    none if is_turned => [
      "The pile is already turned the right way. Keep its {face} face up.",
      if handling.after.is_gripper_edge_leading {
        "Put the gripper edge toward the grippers."
      } else {
        "Keep the old gripper edge at the tail."
      },
      "Set the side guide on the {guide} side.",
    ]
    none => [
      "Don't turn the pile. Keep its {face} face up.",
      "Put the gripper edge toward the grippers.",
      "Set the side guide on the {guide} side.",
    ]
    some(:sideways) => [
      "Turn the pile side to side, like a page, so that its {face} is face up.",
      "Keep the same gripper edge toward the grippers.",
      "Move the side guide to the {guide} side, where the guide edge now is.",
    ]
    some(:tumble) => [
      "Tumble the pile end over end, so that its {face} is face up.",
      "The old gripper edge is now the tail. Check that the new one is trimmed square.",
      "Leave the side guide on the {guide} side.",
    ]
  }
}

// The sheet from above, with the press's grippers and its side guide.
view Plan(caption: Str, ticket: Ticket, pass: Size, lay: Lay) {
  live is_left = lay.guide_edge == :operator
  live gripper_place = if lay.is_gripper_edge_leading { "leading" } else { "trailing" }

  <figure>
    <figcaption><b>{caption}</b>", {lay.face_up.name} up"</figcaption>
    <svg
      viewBox="0 0 260 208"
      role="img"
      aria-label="Gripper edge {@gripper_place}, guide edge on the {lay.guide_edge.name} side"
    >
      <text class="press-label" x="130" y="11">"↑ into the press ↑"</text>
      <g transform="translate(40 46) scale(1.8)">
        <rect class="paper" width="100" height="70"/>
        <Artwork ticket={ticket} side={lay.face_up} passes_done={pass}/>
        <Edges lay={lay}/>
      </g>
      <rect class="steel" x="30" y="18" width="200" height="7"/>
      for x in [48, 70, 180, 202] {
        <rect class="steel" x={x} y="24" width="10" height="19" rx="2"/>
      }
      <rect
        class="steel side-guide"
        x={if @is_left { 25 } else { 224 }}
        y="54"
        width="11"
        height="26"
        rx="2"
      />
      if lay.is_gripper_edge_leading {
        <text class="gripper-label" x="130" y="38">"Gripper edge"</text>
      } else {
        <text class="gripper-label" x="130" y="188">"Old gripper edge"</text>
      }
      <text
        class="guide-label"
        transform="translate({if @is_left { 31 } else { 237 }} 124) rotate(-90)"
      >
        "Guide edge"
      </text>
      <text class="press-label" x="38" y="204">"operator side"</text>
      <text class="press-label" x="230" y="204">"gear side"</text>
    </svg>
  </figure>
}

// The two edges and the corner between them, on a sheet of 100 by 70.
view Edges(lay: Lay) {
  x = if lay.guide_edge == :operator { 0 } else { 100 }
  y = if lay.is_gripper_edge_leading { 0 } else { 70 }

  <line class="gripper-edge" x1="0" x2="100" y1={y} y2={y}/>
  <line class="guide-edge" x1={x} x2={x} y1="0" y2="70"/>
  <circle class="corner" cx={x} cy={y} r="3"/>
}

// A small sheet that acts out the turn.
view Movement(handling: Handling) {
  <div class="movement">
    <svg viewBox="-6 -6 112 82" aria-hidden="true" data-turn={handling.turn}>
      <rect class="paper" width="100" height="70"/>
      <Edges lay={handling.before}/>
    </svg>
    <b>{handling.turn?.label else "No turn"}</b>
  </div>
}
