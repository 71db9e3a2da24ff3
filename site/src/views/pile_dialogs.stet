// The dialogs that a pile's card opens.
import ../draft { Draft, write_off_template }
import ../rules/job { Job }
import ../rules/pile { Pile, pile_name }
import ../wording { sheets }
import ./entry_form { EntryDialog }
import ./previews { ReturnPreview }
import ./turning { TurningDialog }

pub type PileTopic = sort | hold | write_off | return_to_stock | turn

pub view PileDialog(id: Size, job: Job, index: Size, pile: Pile, topic: PileTopic, on.close) {
  live name = pile_name(index)

  match topic {
    :sort => <EntryDialog
      id={id}
      template={:sort(index, 0, 0)}
      title="Sort pile {@name}"
      button="Record the sort"
      on.close={on.close()}
    >
      "It has {sheets(pile.held)} on hold. Any that you don't count here stay held."
    </EntryDialog>
    :hold => <EntryDialog
      id={id}
      template={:hold(index, 0, "")}
      title="Hold sheets"
      button="Hold them"
      on.close={on.close()}
    >
      "These come out of the good sheets in pile {@name}, which then waits until they're sorted."
    </EntryDialog>
    :write_off => <EntryDialog
      id={id}
      template={write_off_template(index, job.feeder())}
      title="Write off sheets"
      button="Write them off"
      on.close={on.close()}
    >
      if job.feeder() == index {
        "Unprinted ones come out of the {sheets(pile.unprinted)} of pile {@name} left in the feeder. "
        "Printed ones come out of the {pile.cleared.with_commas()} that a pull has counted and that are still good."
      } else {
        "These come out of the good sheets in pile {@name}."
      }
    </EntryDialog>
    :return_to_stock => <EntryDialog
      id={id}
      template={:return_to_stock(index, 0)}
      title="Return to stock"
      button="Record the return"
      start={Draft { returned: pile.cleared }}
      on.close={on.close()}
    >
      "Pile {@name} has {sheets(pile.cleared)} to return. Those that go back come off the paper issued."
      if pile.held > 0 { " Its held sheets can't go back until they're sorted." }
      if pile.spoiled > 0 { " Its spoiled sheets stay on the job." }
      view preview(draft) {
        <ReturnPreview job={job} pile={index} returned={draft.returned}/>
      }
    </EntryDialog>
    :turn => <TurningDialog id={id} job={job} pile={index} on.close={on.close()}/>
  }
}
