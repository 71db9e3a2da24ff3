// The numbered docket for one pass.
import icons { Icon }
import locale
import ../docket_steps { Step, current_step, lines_of_step }
import ../pressroom
import ../record { Line }
import ../rules/job { Job }
import ../rules/run { Run }
import ./between_passes { BetweenPasses }
import ./correction { CorrectButton }
import ./inks { InkChip }
import ./other_jobs { OtherJobs }
import ./printing { BreakOff, PrintingStep, WashUpStep }
import ./setup { ColorStep, PileChoice, PlatesStep, RegisterStep }

const most_lines_shown = 3

pub view Docket(id: Size, job: Job, lines: List<Line>, on.correct: Line) {
  live current = current_step(job)

  <section class="docket panel" aria-label="Docket" tabindex="-1">
    if job.run is some(run) and job.pass_on_press() is some(pass) {
      <header>
        <h2>"Pass {run.pass + 1} of {job.ticket.passes.size}, {pass.side.name}"</h2>
        for unit, ink in pass.inks() key unit { <InkChip ink={ink}/> }
        if @current != :wash_up and job.obstacle_to_wash_up() is none {
          <BreakOff id={id} job={job}/>
        }
      </header>
    } else {
      <div class="off-press stack">
        <BetweenPasses id={id} job={job}/><OtherJobs id={id} job={job}/>
      </div>
    }
    if job.run is not none or (job.is_open() and not job.passes_awaited().is_empty()) {
      <ol>
        for step in Step.all {
          <DocketStep
            step={step}
            current={@current}
            lines={lines_of_step(pressroom.journal, lines, step)}
            on.correct={on.correct(value)}
          >
            if job.run is some(run) { <Work id={id} job={job} run={run} step={step}/> }
          </DocketStep>
        }
      </ol>
    }
    if job.run is not none { <OtherJobs id={id} job={job}/> }
  </section>
}

view DocketStep(step: Step, current: Step?, lines: List<Line>, on.correct: Line, children: view()) {
  live is_done = current is some(reached) and Int(step) < Int(reached)

  <li class="step" class.done={@is_done} aria-current={if current == step { "step" }}>
    <span class="numeral">"{Int(step) + 1}"</span>
    <h3>{step.title}</h3>
    if current == step {
      <div class="work stack">
        children()
        <div class="log" role="log">
          for line in lines[max(0, lines.size - most_lines_shown)..] {
            <Logged line={line} on.correct={on.correct(line)}/>
          }
        </div>
      </div>
    } else if @is_done and lines.last() is some(line) {
      <Logged line={line} on.correct={on.correct(line)}/>
    } else {
      <p class="muted">{step.purpose}</p>
    }
  </li>
}

view Logged(line: Line, on.correct) {
  <p class="logged" class.fault={line.is_fault}>
    <Icon name={if line.is_fault { icons.x } else { icons.check }}/>
    <span>{line.text_with_outcome()}</span>
    <time>{locale.moment_time(pressroom.journal.entries[line.entry].at)}</time>
    <CorrectButton line={line} on.click={on.correct()}/>
  </p>
}

view Work(id: Size, job: Job, run: Run, step: Step) {
  pass = job.ticket.passes[run.pass]

  match step {
    :plates => <PlatesStep id={id} pass={pass}/>
    :paper => <PileChoice id={id} job={job} pass={run.pass}/>
    :register => <RegisterStep id={id}/>
    :color => <ColorStep id={id} pass={pass}/>
    :printing => <PrintingStep id={id} job={job} run={run}/>
    :wash_up => <WashUpStep id={id}/>
  }
}
