// How a pile lies, seen from above by someone at the feeder, and how it has to be turned.
import ./ticket { Side, Ticket, Turn }

pub type PressSide = operator | gear

// Where the two edges are that the grippers and the side guide touched on a pass.
pub data Lay { face_up: Side, is_gripper_edge_leading: Bool, guide_edge: PressSide }

// The front is always guided on the operator's side.
pub fn printing_lay(side: Side, turn: Turn) -> Lay {
  guide_edge: PressSide = if side == :back and turn == :sideways { :gear } else { :operator }
  Lay { face_up: side, is_gripper_edge_leading: true, guide_edge }
}

pub fn Lay.turned(self, turn: Turn) -> Lay {
  face_up: Side = if @face_up == :front { :back } else { :front }
  match turn {
    :sideways => Lay {
      ..self,
      face_up,
      guide_edge: if @guide_edge == :gear { :operator } else { :gear },
    }
    :tumble => Lay { ..self, face_up, is_gripper_edge_leading: not @is_gripper_edge_leading }
  }
}

// Sheets vary in size, so the two sides line up only if the guide touches the same edge each time.
claim every side: Side {
  every turn: Turn {
    turned = printing_lay(side, turn).turned(turn)
    turned.guide_edge == printing_lay(turned.face_up, turn).guide_edge
  }
}

// What has to be done with a pile between the pass before and this one.
pub data Handling { before: Lay, turn: Turn?, after: Lay }

pub fn handling_for(ticket: Ticket, pass: Size, is_turned: Bool) -> Handling {
  claim result.after.face_up == ticket.passes[pass].side

  // A pile is turned exactly when the side changes, in the way that the ticket says, and never
  // twice.
  spec changes_side = pass > 0 and ticket.passes[pass - 1].side != ticket.passes[pass].side
  claim result.turn == if changes_side and not is_turned { some(ticket.turn) } else { none }
  claim result.after.guide_edge == printing_lay(ticket.passes[pass].side, ticket.turn).guide_edge
  claim if is_turned {
    result.before == result.after
  } else {
    result.before.is_gripper_edge_leading
  }

  claim result.after.is_gripper_edge_leading == (not changes_side or ticket.turn != :tumble)

  before = printing_lay(ticket.passes[max(pass, 1) - 1].side, ticket.turn)
  if before.face_up == ticket.passes[pass].side {
    return Handling { before, turn: none, after: before }
  }

  after = before.turned(ticket.turn)
  if is_turned { return Handling { before: after, turn: none, after } }
  Handling { before, turn: ticket.turn, after }
}
